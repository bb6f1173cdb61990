// Which nodes aren't kept, stored so that a window of them can be read all at once.
import ./picture { Side }

pub const window_side = 24

type Offset = Int where 0 <= it < window_side
type Length = Int where 1 <= it <= window_side

// A window around a node, which is at `x` and `y` in it. It's cut short only by a small lattice.
pub data Pattern {
  left: Size,
  top: Size,
  width: Length,
  height: Length,
  x: Offset,
  y: Offset,
  touches: Edges,
  free: [u32; window_side],  // in each row, a bit for each node but that one which isn't kept
}

// Some of a lattice's edges.
pub data Edges { left: Bool, right: Bool, top: Bool, bottom: Bool }

// A strip of 32 columns starts at every eighth one, and has a word for each row.
pub type FreeNodes { pub readonly columns: Side, rows: Side, strips: List<u32> }

// Every node starts out free.
pub fn FreeNodes.new(columns: Side, rows: Side) -> FreeNodes {
  var strips = List<u32>()
  for start in 0..columns by 8 {
    strips.grow_by(rows, u32((1 << min(columns - start, 32)) - 1))
    strips.grow_by(max(window_side - rows, 0), 0)
  }

  FreeNodes { columns, rows, strips }
}

pub fn FreeNodes.set(edit self, node: Size, is_free: Bool) {
  (x, y) = (node % @columns, node / @columns)
  for strip in max(x / 8 - 3, 0)..=x / 8 {
    bit = u32(1) << (x - 8 * strip)
    edit word = @strips[strip * max(@rows, window_side) + y]
    word = if is_free { word | bit } else { word & ~bit }
  }
}

pub inline fn FreeNodes.around(self, node: Size) -> Pattern {
  (x, y) = (node % @columns, node / @columns)
  (width, height) = (min(window_side, @columns), min(window_side, @rows))
  left = (x - width / 2).clamp(0, @columns - width)
  top = (y - height / 2).clamp(0, @rows - height)

  words = @strips[left / 8 * max(@rows, window_side) + top..][..window_side]
  (own_row, own_bit) = (u32(y - top), u32(1) << (x - left))
  var free = [u32(0); window_side]
  for k in 0..window_side {
    row = (words[k] >> (left % 8)) & ((1 << window_side) - 1)
    free[k] = if u32(k) == own_row { row & ~own_bit } else { row }
  }

  touches = Edges {
    left: left == 0,
    right: left + width == @columns,
    top: top == 0,
    bottom: top + height == @rows,
  }

  Pattern { left, top, width, height, x: x - left, y: y - top, touches, free }
}

// Whether all of the node's neighbors are kept.
pub inline fn Pattern.is_fenced(self) -> Bool {
  above = if @y > 0 { @free[@y - 1] } else { 0 }
  below = if @y + 1 < window_side { @free[@y + 1] } else { 0 }
  (((@free[@y] <<% 1) | (@free[@y] >> 1) | above | below) >> @x) & 1 == 0
}
