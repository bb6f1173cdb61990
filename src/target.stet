// The original picture as a lattice sees it, so that the search never has to visit single pixels.
//
// Each node colors a tent of pixels around it. So the squared error of a picture that's enlarged
// from node values `v` is exactly `v·weigh(v) - 2 v·sums + a constant`, apart from rounding, where
// `sums` adds up the original under each tent, and `weigh` accounts for how the tents overlap.
import cpu/simd512
import ./background { Background }
import ./free_nodes { window_side }
import ./lattice { Axis, Lattice, Planes, Span }

// Red, green and blue, before rounding. It may be a color, or a change to one.
pub type Tone = [F32; 3]

pub inline fn tone_by(value_of: fn(Size) -> F32) -> Tone { [value_of(0), value_of(1), value_of(2)] }

// `source` may be longer than the row.
pub inline fn add_scaled(edit row: [F32], source: [F32], scale: F32) {
  added = source[..row.size]
  for x in 0..row.size { row[x] += scale * added[x] }
}

// For each node of an axis, its tent's product with the tent before it, itself and the one after.
// An axis that's shorter than a window is padded with zeros.
pub data Overlaps { before: List<F32>, own: List<F32>, after: List<F32> }

pub data Target { lattice: Lattice, across: Overlaps, down: Overlaps, sums: Planes }

pub fn Target.of(background: Background, lattice: Lattice) -> Target {
  (columns, spans) = (lattice.columns(), lattice.across().spans())
  var sums = List.filled(3, List<F32>())
  for edit plane in sums { plane.reserve(lattice.node_count()) }

  // These add up each column of samples under the tents of one row of nodes, and of the next.
  var own = List.filled(3 * lattice.width, F32(0)), next = List.filled(3 * lattice.width, F32(0))
  for y, span in lattice.down().spans() {
    add_samples(background.row(y), span.toward_after, edit own, edit next)
    if (y + 1) % lattice.spacing != 0 and y + 1 < lattice.height { continue }
    add_row(own, spans, columns, edit sums)
    swap(edit own, edit next)
    next.fill(0.0)
  }

  if sums[0].size < lattice.node_count() { add_row(own, spans, columns, edit sums) }
  Target { lattice, across: overlaps(lattice.across()), down: overlaps(lattice.down()), sums }
}

simd fn add_samples(samples: [u8], toward_next: F32, edit own: [F32], edit next: [F32]) {
  require own.size == samples.size, next.size == samples.size

  simd512.enable()
  for i in 0..samples.size {
    own[i] += (1.0 - toward_next) * F32(samples[i])
    next[i] += toward_next * F32(samples[i])
  }
}

// Adds a row of nodes to the sums, given the totals of its columns of samples.
fn add_row(totals: [F32], spans: [Span], columns: Size, edit sums: Planes) {
  end = sums[0].size + columns
  var own = [F32(0); 3], next = [F32(0); 3]
  for x, span in spans {
    total = totals.chunk(x, 3)
    own = tone_by(channel => own[channel] + (1.0 - span.toward_after) * total[channel])
    next = tone_by(channel => next[channel] + span.toward_after * total[channel])
    if x + 1 < spans.size and spans[x + 1].before == span.before { continue }
    for channel in 0..3 { sums[channel].push(own[channel]) }
    (own, next) = (next, [0.0; 3])
  }

  if sums[0].size < end {
    for channel in 0..3 { sums[channel].push(own[channel]) }
  }
}

fn overlaps(axis: Axis) -> Overlaps {
  blank = List.filled(max(axis.node_count(), window_side), F32(0))
  var found = Overlaps { before: blank, own: blank, after: blank }
  for span in axis.spans() {
    (near, far) = (1.0 - span.toward_after, span.toward_after)
    found.own[span.before] += near * near
    found.own[span.after] += far * far
    found.after[span.before] += near * far
    found.before[span.after] += near * far
  }

  found
}

// Returns, for each node, the sum under its tent of the picture that `values` makes.
pub simd fn Target.weigh(self, values: [F32]) -> List<F32> {
  var weighed = List<F32>()
  weighed.reserve(values.size + window_side)
  @each_weighed_row(values, (_, edit row) => weighed.extend(row))
  weighed
}

// Returns half of how fast the error grows with each node's value. It's large where the picture is
// badly restored.
pub simd fn Target.slopes(self, channel: Size, values: [F32]) -> List<F32> {
  var slopes = List<F32>()
  slopes.reserve(values.size + window_side)
  @each_weighed_row(values, (y, edit row) => {
    sums = @sums[channel].chunk(y, row.size)
    for x in 0..row.size { row[x] -= sums[x] }
    slopes.extend(row)
  })

  slopes
}

inline fn Target.each_weighed_row(self, values: [F32], visit: fn(Size, edit [F32])) {
  simd512.enable()
  (columns, rows) = (@lattice.columns(), @lattice.rows())
  blank = List.filled(columns, F32(0))
  var above = copy blank, middle = copy blank, below = copy blank
  @across.weigh(values[..columns], edit middle)
  for y in 0..rows {
    if y + 1 < rows {
      @across.weigh(values.chunk(y + 1, columns), edit below)
    } else {
      below.fill(0.0)
    }

    (to_above, to_own, to_below) = (@down.before[y], @down.own[y], @down.after[y])
    edit out = above[..columns]
    (own, next) = (middle[..columns], below[..columns])
    for x in 0..columns {
      out[x] = to_above * out[x] + to_own * own[x] + to_below * next[x]
    }

    visit(y, edit above)
    swap(edit above, edit middle)
    swap(edit middle, edit below)
  }
}

inline fn Overlaps.weigh(self, row: [F32], edit out: [F32]) {
  require row.size > 0, out.size == row.size

  last = row.size - 1
  if last == 0 {
    out[0] = @own[0] * row[0]
    return
  }

  (before, own, after) = (@before[..row.size], @own[..row.size], @after[..row.size])
  out[0] = own[0] * row[0] + after[0] * row[1]
  for x in 1..last {
    out[x] = before[x] * row[x - 1] + own[x] * row[x] + after[x] * row[x + 1]
  }

  out[last] = before[last] * row[last - 1] + own[last] * row[last]
}

// Returns the original's average color around each node.
pub fn Target.averages(self) -> List<Tone> {
  areas = @weigh(List.filled(@lattice.node_count(), F32(1)))
  List.filled_by(areas.size, node => tone_by(channel => @sums[channel][node] / areas[node]))
}
