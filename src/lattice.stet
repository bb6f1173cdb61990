// The places where a pixel may be kept: every `spacing` pixels across and down, and along the right
// and bottom edges. Each place is a node, and nodes are numbered row by row.
//
// A wider spacing makes positions cheaper to store, and colors quicker to spread.
import cpu/simd512
import ./picture { Side }
import ./vectors { Vector, lanes, load, store, vector_by }

pub data Lattice { width: Side, height: Side, spacing: Side }

// One direction of a lattice. `size` is in pixels.
pub data Axis { size: Side, spacing: Side }

// A pixel lies from node `before` to node `after`, and `toward_after` runs from 0 to 1 between
// them.
pub data Span { before: Size, after: Size, toward_after: F32 }

pub fn Lattice.across(self) -> Axis { Axis { size: @width, spacing: @spacing } }
pub fn Lattice.down(self) -> Axis { Axis { size: @height, spacing: @spacing } }
pub fn Lattice.columns(self) -> Side { @across().node_count() }
pub fn Lattice.rows(self) -> Side { @down().node_count() }
pub fn Lattice.node_count(self) -> Size { @columns() * @rows() }

// Returns the x and y of a node's pixel.
pub fn Lattice.pixel_of(self, node: Size) -> (Size, Size) {
  (@across().pixel_of(node % @columns()), @down().pixel_of(node / @columns()))
}

pub fn Axis.node_count(self) -> Side { (@size - 1).ceil_div(@spacing) + 1 }
pub fn Axis.pixel_of(self, node: Size) -> Size { min(node * @spacing, @size - 1) }

pub fn Axis.spans(self) -> List<Span> { List.filled_by(@size, pixel => @span_of(pixel)) }

fn Axis.span_of(self, pixel: Size) -> Span {
  before = pixel / @spacing
  after = min(before + 1, @node_count() - 1)
  gap = max(@pixel_of(after) - @pixel_of(before), 1)
  Span { before, after, toward_after: F32(pixel % @spacing) / F32(gap) }
}

// How many rows of pixels are worth giving to a core. A band starts on a row of nodes.
pub fn Lattice.band_height(self) -> Size { 96.round_up(@spacing) }

// The red, green and blue of every node, in a list each.
pub type Planes = List<List<F32>>

// Sample `i` of row `y` of the picture that these nodes make. A pixel between nodes gets their
// weighted average.
pub spec fn enlarged(lattice: Lattice, colors: Planes, y: Size, i: Size) -> u8 {
  require y < lattice.height, i < 3 * lattice.width

  span = lattice.down().span_of(y)
  (upper, lower) =
    (widened(lattice, colors, span.before, i), widened(lattice, colors, span.after, i))
  rounded(blend(upper, lower, span.toward_after))
}

// The same for a row of nodes, before rounding.
spec fn widened(lattice: Lattice, colors: Planes, row: Int, i: Size) -> F32 {
  require i < 3 * lattice.width

  span = lattice.across().span_of(i / 3)
  start = row * lattice.columns()
  (left, right) =
    (value_at(colors, i % 3, start + span.before), value_at(colors, i % 3, start + span.after))
  blend(left, right, span.toward_after)
}

spec fn value_at(colors: Planes, channel: Int, node: Int) -> F32 {
  if 0 <= channel < colors.size and 0 <= node < colors[channel].size {
    colors[channel][node]
  } else {
    0.0
  }
}

// Turns nodes into pixels. Each band of rows can go to another core.
pub type Enlarger {
  pub readonly lattice: Lattice,
  pub readonly colors: read Planes,
  shares: List<F32>,  // for each sample of a row, its span's `toward_after`
}
  claim @shares.size == 3 * @lattice.width + lanes
  claim every i in 0..3 * @lattice.width {
    identical(@shares[i], @lattice.across().span_of(i / 3).toward_after)
  }

pub fn Enlarger.new(lattice: Lattice, colors: read Planes) -> Enlarger {
  from colors
  claim result.lattice == lattice and identical(result.colors, colors)

  var shares = List.filled(3 * lattice.width + lanes, F32(0))
  for x, span in lattice.across().spans() { shares.chunk(x, 3).fill(span.toward_after) }

  Enlarger { lattice, colors, shares }
}

// Makes rows of pixels, going down. It keeps the two rows of nodes that the latest one lay between.
pub type Band {
  pub readonly enlarger: read Enlarger,
  before: Size,
  upper: List<F32>,
  lower: List<F32>,
}
  claim holds_row(@upper, @enlarger, @before)
  claim holds_row(@lower, @enlarger, min(@before + 1, @enlarger.lattice.rows() - 1))

spec fn holds_row(values: [F32], enlarger: Enlarger, row: Int) -> Bool {
  values.size == 3 * enlarger.lattice.width + lanes and every i in 0..3 * enlarger.lattice.width {
    identical(values[i], widened(enlarger.lattice, enlarger.colors, row, i))
  }
}

pub fn Band.new(enlarger: read Enlarger, top: Size) -> Band {
  from enlarger
  claim identical(result.enlarger, enlarger)

  span = enlarger.lattice.down().span_of(top)
  var upper = List.filled(enlarger.shares.size, F32(0)), lower = List.filled(upper.size, F32(0))
  enlarger.widen(span.before, edit upper)
  enlarger.widen(span.after, edit lower)
  Band { enlarger, before: span.before, upper, lower }
}

// `y` is the band's top, or the row after the last one that it filled.
pub fn Band.fill_row(edit self, y: Size, edit row: [u8]) {
  require y < @enlarger.lattice.height, row.size == 3 * @enlarger.lattice.width
  claim identical(@enlarger, old @enlarger)
  claim every i in 0..row.size {
    row[i] == enlarged(@enlarger.lattice, @enlarger.colors, y, i)
  }

  span = @enlarger.lattice.down().span_of(y)
  if span.before != @before {
    if span.before != @before + 1 { panic("a band's rows are filled in order") }
    swap(edit @upper, edit @lower)
    @enlarger.widen(span.after, edit @lower)
    @before = span.before
  }

  blend_rows(@upper[..row.size], @lower[..row.size], span.toward_after, edit row)
}

// Each vector has five pixels. Whatever it writes past its span is overwritten by the next one.
simd fn Enlarger.widen(self, y: Size, edit out: [F32]) {
  proved require out.size == @shares.size
  claim holds_row(out, self, y)

  (columns, span_size, size) = (@lattice.columns(), 3 * @lattice.spacing, 3 * @lattice.width)
  (reds, greens) = (@colors[0].chunk(y, columns), @colors[1].chunk(y, columns))
  blues = @colors[2].chunk(y, columns)
  var from = in_turn(reds[0], greens[0], blues[0])
  for x in 0..columns {
    // The spans so far are right, since a vector never reaches back.
    invariant every i in 0..min(x * span_size, size) {
      identical(out[i], widened(@lattice, @colors, y, i))
    }

    invariant every k in 0..lanes {
      identical(from[k], value_at(@colors, k % 3, y * columns + min(x, columns - 1)))
    }

    after = min(x + 1, columns - 1)
    to = in_turn(reds[after], greens[after], blues[after])
    prove every k in 0..lanes {
      identical(to[k], value_at(@colors, k % 3, y * columns + after))
    }

    var at = x * span_size
    while at < min((x + 1) * span_size, size) {
      invariant at % 3 == 0 and at >= x * span_size
      invariant every i in 0..min(at, min((x + 1) * span_size, size)) {
        identical(out[i], widened(@lattice, @colors, y, i))
      }

      shares = load(@shares, at)
      store(edit out, at, vector_by(k => blend(from[k], to[k], shares[k])))
      prove every i in at..min(at + 15, min((x + 1) * span_size, size)) {
        identical(out[i], widened(@lattice, @colors, y, i))
      } by {
        prove (i / 3) / @lattice.spacing == x
        prove identical(out[i], blend(from[i - at], to[i - at], @shares[i]))
      }

      at += 15
    }

    from = to
  }
}

inline fn in_turn(red: F32, green: F32, blue: F32) -> Vector {
  vector_by(k => if k % 3 == 0 { red } else if k % 3 == 1 { green } else { blue })
}

simd fn blend_rows(upper: [F32], lower: [F32], toward_lower: F32, edit out: [u8]) {
  require upper.size == out.size, lower.size == out.size
  claim every i in 0..out.size { out[i] == rounded(blend(upper[i], lower[i], toward_lower)) }

  simd512.enable()
  for i in 0..out.size { out[i] = rounded(blend(upper[i], lower[i], toward_lower)) }
}

fn blend(from: F32, to: F32, share: F32) -> F32 { from + share * (to - from) }
inline fn rounded(value: F32) -> u8 { u8((value + 0.5).to_int_clamped(0, 255)) }
