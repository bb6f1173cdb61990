// The places where a pixel may be kept: every `spacing` pixels across and down, and along the right
// and bottom edges. Each place is a node, and nodes are numbered row by row.
//
// A wider spacing makes positions cheaper to store, and colors quicker to spread.
import ../picture { Picture, Side }

pub data Lattice { width: Side, height: Side, spacing: Side }

// One direction of a lattice. `size` is in pixels.
pub data Axis { size: Side, spacing: Side }

// A pixel lies from node `before` to node `after`, and `toward_after` runs from 0 to 1 between
// them.
pub data Span { before: Size, after: Size, toward_after: F32 }

pub fn Lattice.across(self) -> Axis { Axis { size: @width, spacing: @spacing } }
pub fn Lattice.down(self) -> Axis { Axis { size: @height, spacing: @spacing } }
pub fn Lattice.columns(self) -> Side { @across().node_count() }
pub fn Lattice.rows(self) -> Side { @down().node_count() }
pub fn Lattice.node_count(self) -> Size { @columns() * @rows() }

// Returns the x and y of a node's pixel.
pub fn Lattice.pixel_of(self, node: Size) -> (Size, Size) {
  (@across().pixel_of(node % @columns()), @down().pixel_of(node / @columns()))
}

pub fn Axis.node_count(self) -> Side { (@size - 1).ceil_div(@spacing) + 1 }
pub fn Axis.pixel_of(self, node: Size) -> Size { min(node * @spacing, @size - 1) }

// Returns the span of each pixel.
pub fn Axis.spans(self) -> List<Span> {
  List.filled_by(@size, pixel => {
    before = pixel / @spacing
    after = min(before + 1, @node_count() - 1)
    gap = max(@pixel_of(after) - @pixel_of(before), 1)
    Span { before, after, toward_after: F32(pixel % @spacing) / F32(gap) }
  })
}

// Returns the whole picture, given the red, green and blue of each node. A pixel between nodes gets
// their weighted average.
pub fn Lattice.enlarge(self, channels: [List<F32>]) -> Picture {
  require channels.size == 3

  spans = @across().spans()
  var samples = List.filled(3 * @width * @height, u8(0))
  var upper = List.filled(3 * @width, F32(0)), lower = List.filled(3 * @width, F32(0))
  @widen_row(channels, 0, spans, edit lower)
  for y, span in @down().spans() {
    if y % @spacing == 0 {
      swap(edit upper, edit lower)
      @widen_row(channels, span.after, spans, edit lower)
    }

    blend_rows(upper, lower, span.toward_after, edit samples.chunk(y, 3 * @width))
  }

  Picture { width: @width, height: @height, samples }
}

fn Lattice.widen_row(self, channels: [List<F32>], row: Size, spans: [Span], edit out: [F32]) {
  for channel, values in channels {
    nodes = values.chunk(row, @columns())
    for x, span in spans {
      out[3 * x + channel] = blend(nodes[span.before], nodes[span.after], span.toward_after)
    }
  }
}

simd fn blend_rows(upper: [F32], lower: [F32], toward_lower: F32, edit out: [u8]) {
  require upper.size == out.size, lower.size == out.size

  for i in 0..out.size {
    out[i] = u8((blend(upper[i], lower[i], toward_lower) + 0.5).to_int_clamped(0, 255))
  }
}

fn blend(from: F32, to: F32, share: F32) -> F32 { from + share * (to - from) }
