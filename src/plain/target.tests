// The original picture as a lattice sees it, so that the search never has to visit single pixels.
//
// Each node colors a tent of pixels around it. So the squared error of a picture that's enlarged
// from node values `v` is exactly `v·weigh(v) - 2 v·sums + a constant`, apart from rounding, where
// `sums` adds up the original under each tent, and `weigh` accounts for how the tents overlap.
import ./lattice { Axis, Lattice }
import ../picture { Picture }

// Red, green and blue, before rounding. It may be a color, or a change to one.
pub type Tone = [F32; 3]

pub inline fn tone_by(value_of: fn(Size) -> F32) -> Tone { [value_of(0), value_of(1), value_of(2)] }

// `source` may be longer than the row.
pub inline fn add_scaled(edit row: [F32], source: [F32], scale: F32) {
  added = source[..row.size]
  for x in 0..row.size { row[x] += scale * added[x] }
}

// For each node of an axis, its tent's product with the tent before it, itself and the one after.
pub data Overlaps { before: List<F32>, own: List<F32>, after: List<F32> }

pub data Target { lattice: Lattice, across: Overlaps, down: Overlaps, sums: List<List<F32>> }

pub fn Target.of(original: Picture, lattice: Lattice) -> Target {
  columns = lattice.columns()
  var tall_sums = List.filled(lattice.rows() * 3 * original.width, F32(0))
  for y, span in lattice.down().spans() {
    row = original.row(y)
    add_samples(row, 1.0 - span.toward_after, edit tall_sums.chunk(span.before, row.size))
    add_samples(row, span.toward_after, edit tall_sums.chunk(span.after, row.size))
  }

  spans = lattice.across().spans()
  sums = List.filled_by(3, channel => {
    var nodes = List.filled(lattice.node_count(), F32(0))
    for row in 0..lattice.rows() {
      for x, span in spans {
        sum = tall_sums[3 * (row * original.width + x) + channel]
        nodes[row * columns + span.before] += (1.0 - span.toward_after) * sum
        nodes[row * columns + span.after] += span.toward_after * sum
      }
    }

    nodes
  })

  Target { lattice, across: overlaps(lattice.across()), down: overlaps(lattice.down()), sums }
}

simd fn add_samples(samples: [u8], weight: F32, edit sums: [F32]) {
  require samples.size == sums.size

  for i in 0..sums.size { sums[i] += weight * F32(samples[i]) }
}

fn overlaps(axis: Axis) -> Overlaps {
  blank = List.filled(axis.node_count(), F32(0))
  var found = Overlaps { before: blank, own: blank, after: blank }
  for span in axis.spans() {
    (near, far) = (1.0 - span.toward_after, span.toward_after)
    found.own[span.before] += near * near
    found.own[span.after] += far * far
    found.after[span.before] += near * far
    found.before[span.after] += near * far
  }

  found
}

// A rectangle of nodes. Its values are kept in rows of `stride`, inside a border of zeros.
pub data Window { left: Size, top: Size, columns: Size, rows: Size }

// The stride is odd, so that a node's neighbors are all at indexes of the other parity.
pub fn Window.stride(self) -> Size { (@columns + 1) | 1 }
pub fn Window.row_start(self, y: Int) -> Size { (y + 1) * @stride() + 1 }
pub fn Window.blank(self) -> List<F32> { List.filled((@rows + 2) * @stride() + 2, F32(0)) }

// Returns, for each node of the window, the sum under its tent of the picture that `values` makes.
pub simd fn Target.weigh_window(self, window: Window, values: [F32]) -> List<F32> {
  columns = window.columns
  before = @across.before[window.left..][..columns]
  own = @across.own[window.left..][..columns]
  after = @across.after[window.left..][..columns]
  var wide = window.blank(), weighed = window.blank()
  for y in 0..window.rows {
    at = window.row_start(y)
    (left, middle) = (values[at - 1..][..columns], values[at..][..columns])
    right = values[at + 1..][..columns]
    edit out = wide[at..][..columns]
    for x in 0..columns {
      out[x] = before[x] * left[x] + own[x] * middle[x] + after[x] * right[x]
    }
  }

  for y in 0..window.rows {
    row = window.top + y
    (to_above, to_own, to_below) = (@down.before[row], @down.own[row], @down.after[row])
    above = wide[window.row_start(y - 1)..][..columns]
    middle = wide[window.row_start(y)..][..columns]
    below = wide[window.row_start(y + 1)..][..columns]
    edit out = weighed[window.row_start(y)..][..columns]
    for x in 0..columns {
      out[x] = to_above * above[x] + to_own * middle[x] + to_below * below[x]
    }
  }

  weighed
}

// The same, for the whole lattice and with no border.
pub fn Target.weigh(self, values: [F32]) -> List<F32> {
  whole = Window { left: 0, top: 0, columns: @lattice.columns(), rows: @lattice.rows() }
  var bordered = whole.blank(), weighed = List<F32>()
  for y in 0..whole.rows {
    bordered[whole.row_start(y)..][..whole.columns].copy_from(values.chunk(y, whole.columns))
  }

  bordered = @weigh_window(whole, bordered)
  for y in 0..whole.rows {
    weighed.extend(bordered[whole.row_start(y)..][..whole.columns])
  }

  weighed
}

// Returns half of how fast the error grows with each node's value. It's large where the picture is
// badly restored.
pub fn Target.slopes(self, channel: Size, values: [F32]) -> List<F32> {
  var slopes = @weigh(values)
  for node, sum in @sums[channel] { slopes[node] -= sum }
  slopes
}

// Returns the original's average color around each node.
pub fn Target.averages(self) -> List<Tone> {
  areas = @weigh(List.filled(@lattice.node_count(), F32(1)))
  List.filled_by(areas.size, node => tone_by(channel => @sums[channel][node] / areas[node]))
}
