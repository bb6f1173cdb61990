// The places where a pixel may be kept: every `spacing` pixels across and down, and along the right
// and bottom edges. Each place is a node, and nodes are numbered row by row.
//
// A wider spacing makes positions cheaper to store, and colors quicker to spread.
import cpu/simd512
import ./picture { Side }
import ./vectors { Vector, lanes, load, store, vector_by }

pub data Lattice { width: Side, height: Side, spacing: Side }

// One direction of a lattice. `size` is in pixels.
pub data Axis { size: Side, spacing: Side }

// A pixel lies from node `before` to node `after`, and `toward_after` runs from 0 to 1 between
// them.
pub data Span { before: Size, after: Size, toward_after: F32 }

pub fn Lattice.across(self) -> Axis { Axis { size: @width, spacing: @spacing } }
pub fn Lattice.down(self) -> Axis { Axis { size: @height, spacing: @spacing } }
pub fn Lattice.columns(self) -> Side { @across().node_count() }
pub fn Lattice.rows(self) -> Side { @down().node_count() }
pub fn Lattice.node_count(self) -> Size { @columns() * @rows() }

// Returns the x and y of a node's pixel.
pub fn Lattice.pixel_of(self, node: Size) -> (Size, Size) {
  (@across().pixel_of(node % @columns()), @down().pixel_of(node / @columns()))
}

pub fn Axis.node_count(self) -> Side { (@size - 1).ceil_div(@spacing) + 1 }
pub fn Axis.pixel_of(self, node: Size) -> Size { min(node * @spacing, @size - 1) }

pub fn Axis.spans(self) -> List<Span> { List.filled_by(@size, pixel => @span_of(pixel)) }

fn Axis.span_of(self, pixel: Size) -> Span {
  before = pixel / @spacing
  after = min(before + 1, @node_count() - 1)
  gap = max(@pixel_of(after) - @pixel_of(before), 1)
  Span { before, after, toward_after: F32(pixel % @spacing) / F32(gap) }
}

// How many rows of pixels are worth giving to a core. A band starts on a row of nodes.
pub fn Lattice.band_height(self) -> Size { 96.round_up(@spacing) }

// The red, green and blue of every node, in a list each.
pub type Planes = List<List<F32>>

// Turns nodes into pixels. A pixel between nodes gets their weighted average.
pub type Enlarger {
  lattice: Lattice,
  colors: read Planes,
  shares: List<F32>,  // for each sample of a row, its span's `toward_after`
}

pub fn Enlarger.new(lattice: Lattice, colors: read Planes) -> Enlarger {
  from colors

  var shares = List.filled(3 * lattice.width + lanes, F32(0))
  for x, span in lattice.across().spans() { shares.chunk(x, 3).fill(span.toward_after) }
  Enlarger { lattice, colors, shares }
}

// Calls `visit` with each row of pixels from `top`, which is on a row of nodes, up to `bottom`.
pub inline fn Enlarger.each_row(self, top: Size, bottom: Size, visit: fn(Size, edit [u8])) {
  require top % @lattice.spacing == 0

  var upper = List.filled(@shares.size, F32(0)), lower = List.filled(@shares.size, F32(0))
  var row = List.filled(3 * @lattice.width, u8(0))
  @widen(top / @lattice.spacing, edit lower)
  for y in top..bottom {
    span = @lattice.down().span_of(y)
    if y % @lattice.spacing == 0 {
      swap(edit upper, edit lower)
      @widen(span.after, edit lower)
    }

    blend_rows(upper[..row.size], lower[..row.size], span.toward_after, edit row)
    visit(y, edit row)
  }
}

// Each vector has five pixels. Whatever it writes past its span is overwritten by the next one.
simd fn Enlarger.widen(self, y: Size, edit out: [F32]) {
  (columns, span_size, size) = (@lattice.columns(), 3 * @lattice.spacing, 3 * @lattice.width)
  (reds, greens) = (@colors[0].chunk(y, columns), @colors[1].chunk(y, columns))
  blues = @colors[2].chunk(y, columns)
  var from = in_turn(reds[0], greens[0], blues[0])
  for x in 0..columns {
    after = min(x + 1, columns - 1)
    to = in_turn(reds[after], greens[after], blues[after])
    var at = x * span_size
    while at < min((x + 1) * span_size, size) {
      shares = load(@shares, at)
      store(edit out, at, vector_by(k => blend(from[k], to[k], shares[k])))
      at += 15
    }

    from = to
  }
}

inline fn in_turn(red: F32, green: F32, blue: F32) -> Vector {
  vector_by(k => if k % 3 == 0 { red } else if k % 3 == 1 { green } else { blue })
}

simd fn blend_rows(upper: [F32], lower: [F32], toward_lower: F32, edit out: [u8]) {
  require upper.size == out.size, lower.size == out.size

  simd512.enable()
  for i in 0..out.size {
    out[i] = u8((blend(upper[i], lower[i], toward_lower) + 0.5).to_int_clamped(0, 255))
  }
}

fn blend(from: F32, to: F32, share: F32) -> F32 { from + share * (to - from) }
