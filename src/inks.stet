// The inks that the teacher names, and which pixels each of them takes.
import codec
import parallel
import ./inking { Inking, Stroke, ink_in, max_inks }
import ./picture { Color, Picture }

// Written as RRGGBB, or as RRGGBB,TOLERANCE.
pub data Ink { color: Color, tolerance: u8 }

pub type Inks = List<Ink>
  where it.size <= max_inks and has_no_repeats(it), "can name up to eight colors, each only once"

fn has_no_repeats(inks: [Ink]) -> Bool { Set.of(inks.map(ink => ink.color)).size == inks.size }

pub Ink is Shown {
  fn text(self) -> Text { "{codec.hex(@color)},{@tolerance}" }
}

pub Ink is FromText {
  misfit = "must be RRGGBB or RRGGBB,TOLERANCE, with a tolerance from 0 to 255"

  fn read(text: Str) -> Ink? {
    (digits, tolerance) = text.cut(',')
    [red, green, blue] = try codec.from_hex(digits) else return none
    Ink {
      color: [red, green, blue],
      tolerance: try u8.of(try (tolerance else "0").parse_digits(10)),
    }
  }
}

// An ink with no pixel within its tolerance, and the picture's nearest color to it.
pub data Absent { ink: Ink, nearest: Color }

pub fn Absent.message(self) -> Text {
  "the ink {@ink} takes no pixel, since the picture's nearest color is {codec.hex(@nearest)}, "
    + "at a distance of {@ink.distance_to(@nearest)}"
}

// The largest of two colors' differences in red, green and blue.
spec fn distance(one: Color, other: Color) -> Int {
  max(gap(one[0], other[0]), max(gap(one[1], other[1]), gap(one[2], other[2])))
}

spec fn gap(one: Int, other: Int) -> Int { max(one - other, other - one) }
spec fn reaches(ink: Ink, color: Color) -> Bool { distance(ink.color, color) <= ink.tolerance }

// Whether this ink is the nearest of those that reach a color, and the first of any that tie.
spec fn wins(inks: [Ink], index: Int, color: Color) -> Bool {
  0 <= index < inks.size and reaches(inks[index], color) and every other, rival in inks {
    if reaches(rival, color) {
      (distance(inks[index].color, color), index) <= (distance(rival.color, color), other)
    }
  }
}

// Whether a pixel of this color is to be drawn in this ink, or with none, left alone.
spec fn is_its_ink(inks: [Ink], color: Color, drawn: Color?) -> Bool {
  match drawn {
    some(shown) => any index, ink in inks { ink.color == shown and wins(inks, index, color) }
    none => every ink in inks { not reaches(ink, color) }
  }
}

// Whether these are just the pixels that the inks take, each in its own ink's color.
pub spec fn is_inking(inking: Inking, original: Picture, inks: [Ink], marked: [Size]) -> Bool {
  every y in 0..original.height { is_inked_row(inking.strokes(y), original, inks, marked, y) }
}

spec fn is_inked_row(
  row: [Stroke],
  original: Picture,
  inks: [Ink],
  marked: [Size],
  y: Int,
) -> Bool {
  every x in 0..original.width {
    if marked.has(y * original.width + x) {
      ink_in(row, x) is none
    } else {
      is_its_ink(inks, original.color_at(y * original.width + x), ink_in(row, x))
    }
  }
}

spec fn is_present(ink: Ink, original: Picture) -> Bool {
  any position in 0..original.width * original.height { reaches(ink, original.color_at(position)) }
}

// `marked` has the essential positions, which are never inked.
pub fn apply(original: Picture, inks: [Ink], marked: [Size]) -> Inking fails Absent {
  claim succeeds == every ink in inks { is_present(ink, original) }
  claim if succeeds { is_inking(result, original, inks, marked) }

  if inks.is_empty() { return Inking {} }
  for ink in inks { check_present(ink, original) }

  var is_marked = List.filled(original.pixel_count(), false)
  for position in marked { is_marked[position] = true }
  Inking.of(parallel.filled_by(original.height, y => inked_row(original, inks, is_marked, y)))
}

fn check_present(ink: Ink, original: Picture) fails Absent {
  claim succeeds == is_present(ink, original)

  var nearest = original.color(0)
  for position in 0..original.pixel_count() {
    color = original.color(position)
    if ink.distance_to(color) <= ink.tolerance { return }
    if ink.distance_to(color) < ink.distance_to(nearest) { nearest = color }
  }

  fail Absent { ink, nearest }
}

fn inked_row(original: Picture, inks: [Ink], is_marked: [Bool], y: Size) -> List<Stroke> {
  var strokes = List<Stroke>()
  for x in 0..original.width {
    position = y * original.width + x
    if is_marked[position] { continue }
    color = ink_for(inks, original.color(position)) else continue
    if strokes.last() is some(last) and last.end == x and last.color == color {
      strokes[strokes.size - 1].end += 1
    } else {
      strokes.push(Stroke { start: u16(x), end: u16(x + 1), color })
    }
  }

  strokes
}

inline fn ink_for(inks: [Ink], color: Color) -> Color? {
  claim is_its_ink(inks, color, result)

  var winner: Color? = none, least = 256
  for ink in inks {
    away = ink.distance_to(color)
    if away <= ink.tolerance and away < least { (winner, least) = (ink.color, away) }
  }

  winner
}

inline fn Ink.distance_to(self, color: Color) -> Int {
  claim result == distance(@color, color)

  var largest = 0
  for channel in 0..3 {
    largest = max(largest, (Int(@color[channel]) - color[channel]).abs())
  }

  largest
}
