// Which pixels are covered: the essential and inked ones, which hide what's restored under them.
import ./layer { Layer, Stroke }
import ./picture { Picture }

// Whether the pixel at this position is essential or inked.
pub spec fn is_covered(width: Int, marked: [Size], inked: Layer, at: Int) -> Bool {
  marked.has(at) or is_inked(width, inked.rows, at)
}

spec fn is_inked(width: Int, rows: [List<Stroke>], at: Int) -> Bool {
  any y, row in rows { is_stroked(row, at - y * width) }
}

spec fn is_stroked(strokes: [Stroke], x: Int) -> Bool {
  any stroke in strokes { stroke.start <= x < stroke.end }
}

// Returns whether each pixel is covered.
pub fn hidden_by(original: Picture, marked: [Size], inked: Layer) -> List<Bool> {
  claim result.size == original.width * original.height
  claim every at, is_hidden in result { is_hidden == is_covered(original.width, marked, inked, at) }

  var is_hidden = List.filled(original.pixel_count(), false)
  for position in marked { is_hidden[position] = true }

  for y, row in inked.rows {
    spec before = is_hidden
    for done, stroke in row {
      invariant is_hidden.size == before.size and every at, is_set in is_hidden {
        is_set == (before[at] or is_stroked(row[..done], at - y * original.width))
      }

      is_hidden.chunk(y, original.width)[stroke.start..stroke.end].fill(true)
    }
  }

  is_hidden
}
