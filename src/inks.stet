// The inks that the teacher names, and which pixels each of them takes.
import codec
import parallel
import ./cover { hidden_by }
import ./ink_code { max_inks }
import ./judge { Request, is_faithful }
import ./layer { Layer, Stroke, drawn_at }
import ./picture { Color, Picture }

// Written as RRGGBB, or as RRGGBB,TOLERANCE.
pub data Ink { color: Color, tolerance: u8 }

pub type Inks = List<Ink>
  where it.size <= max_inks and has_no_repeats(it), "can name up to eight colors, each only once"

fn has_no_repeats(inks: [Ink]) -> Bool { Set.of(inks.map(ink => ink.color)).size == inks.size }

pub Ink is Shown {
  fn text(self) -> Text { "{codec.hex(@color)},{@tolerance}" }
}

pub Ink is FromText {
  misfit = "must be RRGGBB or RRGGBB,TOLERANCE, with a tolerance from 0 to 255"

  fn read(text: Str) -> Ink? {
    (digits, tolerance) = text.cut(',')
    [red, green, blue] = try codec.from_hex(digits) else return none
    Ink {
      color: [red, green, blue],
      tolerance: try u8.of(try (tolerance else "0").parse_digits(10)),
    }
  }
}

// An ink with no pixel within its tolerance, and the picture's nearest color to it.
pub data Absent { ink: Ink, nearest: Color }

pub fn Absent.message(self) -> Text {
  "the ink {@ink} takes no pixel, since the picture's nearest color is {codec.hex(@nearest)}, "
    + "at a distance of {@ink.distance_to(@nearest)}"
}

// The largest of two colors' differences in red, green and blue.
spec fn distance(one: Color, other: Color) -> Int {
  max(gap(one[0], other[0]), max(gap(one[1], other[1]), gap(one[2], other[2])))
}

spec fn gap(one: Int, other: Int) -> Int { max(one - other, other - one) }
spec fn reaches(ink: Ink, color: Color) -> Bool { distance(ink.color, color) <= ink.tolerance }

// Whether this ink is the nearest of those that reach a color, and the first of any that tie.
spec fn wins(inks: [Ink], index: Int, color: Color) -> Bool {
  0 <= index < inks.size and reaches(inks[index], color) and every other, rival in inks {
    if reaches(rival, color) {
      (distance(inks[index].color, color), index) <= (distance(rival.color, color), other)
    }
  }
}

// Whether a pixel of this color is to be drawn in this ink, or with none, left alone.
spec fn is_its_ink(inks: [Ink], color: Color, drawn: Color?) -> Bool {
  match drawn {
    some(shown) => any index, ink in inks { ink.color == shown and wins(inks, index, color) }
    none => every ink in inks { not reaches(ink, color) }
  }
}

// Whether these are just the pixels that the inks take, each in its own ink's color.
pub spec fn is_inked_right(inked: Layer, original: Picture, inks: [Ink], marked: [Size]) -> Bool {
  every y in 0..original.height { is_inked_row(inked.strokes(y), original, inks, marked, y) }
}

spec fn is_inked_row(
  row: [Stroke],
  original: Picture,
  inks: [Ink],
  marked: [Size],
  y: Int,
) -> Bool {
  every x in 0..original.width {
    is_drawn_right(original, inks, marked, y * original.width + x, drawn_at(row, x))
  }
}

spec fn is_drawn_right(
  original: Picture,
  inks: [Ink],
  marked: [Size],
  position: Int,
  drawn: Color?,
) -> Bool {
  if marked.has(position) {
    drawn is none
  } else {
    is_its_ink(inks, original.color_at(position), drawn)
  }
}

// What the judge checks is enough: a pixel that's within any ink's tolerance, and isn't essential,
// is restored in the ink that wins it.
pub proof fn no_ink_is_lost(request: Request, inks: [Ink], restored: Picture, x: Size, y: Size) {
  require is_inked_right(request.inked, request.original, inks, request.marked)
  require is_faithful(restored, request), x < restored.width, y < restored.height

  spec position = y * restored.width + x
  spec (color, shown) = (request.original.color_at(position), restored.color_at(position))
  claim if not request.marked.has(position) and any ink in inks { reaches(ink, color) } {
    is_its_ink(inks, color, shown)
  }

  // A pixel that already has an ink's color is never spoiled, whatever other inks or marks there
  // are.
  claim if any ink in inks { ink.color == color } { shown == color }
}

spec fn is_present(ink: Ink, original: Picture) -> Bool {
  any position in 0..original.width * original.height { reaches(ink, original.color_at(position)) }
}

// Whether no pixel is nearer to the ink than the color that's given, and no earlier one is as near.
spec fn is_nearest(absent: Absent, original: Picture) -> Bool {
  any first in 0..original.width * original.height {
    original.color_at(first) == absent.nearest
      and is_first_nearest(absent.ink, original, first, original.width * original.height)
  }
}

spec fn is_first_nearest(ink: Ink, original: Picture, first: Int, end: Int) -> Bool {
  every other in 0..end {
    (distance(ink.color, original.color_at(first)), first)
      <= (distance(ink.color, original.color_at(other)), other)
  }
}

// `marked` has the essential positions, which are never inked.
pub fn apply(original: Picture, inks: [Ink], marked: [Size]) -> Layer fails Absent {
  claim succeeds == every ink in inks { is_present(ink, original) }
  claim if succeeds { is_inked_right(result, original, inks, marked) }
  claim if fails Absent(absent) {
    inks.has(absent.ink) and not is_present(absent.ink, original) and is_nearest(absent, original)
  }

  if inks.is_empty() { return Layer.empty() }
  for ink in inks { check_present(ink, original) }

  is_marked = hidden_by(original, marked, Layer.empty())
  Layer.of(parallel.filled_by(original.height, y => inked_row(original, inks, is_marked, y)))
}

fn check_present(ink: Ink, original: Picture) fails Absent {
  claim succeeds == is_present(ink, original)
  claim if fails Absent(absent) { absent.ink == ink and is_nearest(absent, original) }

  var nearest: Size = 0, least = ink.distance_to(original.color(0))
  for position in 0..original.pixel_count() {
    invariant least == distance(ink.color, original.color_at(nearest))
    invariant nearest < original.pixel_count()
      and is_first_nearest(ink, original, nearest, position)

    away = ink.distance_to(original.color(position))
    if away <= ink.tolerance { return }
    if away < least { (nearest, least) = (position, away) }
  }

  fail Absent { ink, nearest: original.color(nearest) }
}

fn inked_row(original: Picture, inks: [Ink], is_marked: [Bool], y: Size) -> List<Stroke> {
  claim layer.is_in_order(result)
  claim every x in 0..original.width {
    if is_marked[y * original.width + x] {
      drawn_at(result, x) is none
    } else {
      is_its_ink(inks, original.color_at(y * original.width + x), drawn_at(result, x))
    }
  }

  var strokes = List<Stroke>()
  for x in 0..original.width {
    invariant every stroke in strokes { stroke.start < stroke.end <= x }

    position = y * original.width + x
    if is_marked[position] { continue }
    color = ink_for(inks, original.color(position)) else continue
    layer.add(edit strokes, Stroke { start: u16(x), end: u16(x + 1), color })
  }

  strokes
}

inline fn ink_for(inks: [Ink], color: Color) -> Color? {
  claim is_its_ink(inks, color, result)

  var winner: Color? = none, least = 256
  spec var chosen = 0
  for index, ink in inks {
    invariant match winner {
      some(shown) => wins(inks[..index], chosen, color)
        and shown == inks[chosen].color
        and least == distance(shown, color)
      none => least == 256 and every earlier in inks[..index] { not reaches(earlier, color) }
    }

    away = ink.distance_to(color)
    if away <= ink.tolerance and away < least {
      (winner, least) = (ink.color, away)
      spec chosen = index
    }
  }

  winner
}

inline fn Ink.distance_to(self, color: Color) -> Int {
  claim result == distance(@color, color)

  var largest = 0
  for channel in 0..3 {
    largest = max(largest, (Int(@color[channel]) - color[channel]).abs())
  }

  largest
}
