// Pixels that are drawn in exact colors, on top of the restored picture. A file has one layer of
// inked pixels, and one of essential pixels.
import ./picture { Color }

// The pixels of a row from `start` up to `end`, in one color.
pub data Stroke { start: u16, end: u16, color: Color }

// Each row's strokes. With no pixels, there are no rows either.
pub type Layer { pub readonly rows: List<List<Stroke>> }
  claim every row in @rows { is_in_order(row) }

// Whether the strokes go from left to right, and none is empty or overlaps another.
pub spec fn is_in_order(strokes: [Stroke]) -> Bool {
  (every stroke in strokes { stroke.start < stroke.end })
    and every i in 1..strokes.size { strokes[i - 1].end <= strokes[i].start }
}

pub fn Layer.empty() -> Layer { Layer { rows: [] } }

pub fn Layer.of(take rows: List<List<Stroke>>) -> Layer {
  proved require every row in rows { is_in_order(row) }

  if rows.all(row => row.is_empty()) { Layer.empty() } else { Layer { rows } }
}

// Adds a stroke on the right of a row, as part of the last one if it carries that on.
pub inline fn add(edit row: List<Stroke>, stroke: Stroke) {
  require (row.last()?.end else 0) <= stroke.start < stroke.end
  claim if is_in_order(old row) { is_in_order(row) }

  if row.last() is some(last) and last.end == stroke.start and last.color == stroke.color {
    row[row.size - 1].end = stroke.end
  } else {
    row.push(stroke)
  }
}

pub fn Layer.is_empty(self) -> Bool { @rows.is_empty() }

pub fn Layer.row(self, y: Size) -> [Stroke] {
  if @is_empty() { [] } else { @rows[y] }
}

pub fn Layer.pixel_count(self) -> Size {
  @rows.sum(row => row.sum(stroke => Int(stroke.end - stroke.start)))
}

// Returns each color once, in reading order.
pub fn Layer.colors(self) -> List<Color> {
  var colors = List<Color>()
  for row in @rows {
    for stroke in row { colors.push_unique(stroke.color) }
  }

  colors
}

// The same as `row`, for claims.
pub spec fn Layer.strokes(self, y: Int) -> [Stroke] {
  if 0 <= y < @rows.size { @rows[y] } else { [] }
}

// The color that these strokes leave on a pixel of their row.
pub spec fn drawn_at(strokes: [Stroke], x: Int) -> Color? {
  claim if result is some(color) {
    any stroke in strokes { stroke.start <= x < stroke.end and stroke.color == color }
  }

  last = try strokes.last()
  if last.start <= x < last.end { last.color } else { drawn_at(strokes[..strokes.size - 1], x) }
}
