import random
import ./layer_samples { Blot, blotted, covered_by, layer_of }
import ./picture_samples { noise }
import ./plain/background as plain

type Length = Int where 1 <= it <= 4

test "the background has no trace of a marked line" {
  var original = Picture.filled(4, 3, [200, 100, 0])
  for position in [0, 5, 10, 11] { original.paint(position, [0, 0, 0]) }
  background = Background.of(original, [0, 5, 10, 11])
  for y in 0..3 {
    expect background.row(y) == Picture.filled(4, 3, [200, 100, 0]).row(y)
  }
}

test "the background is the plain version's" (width: Length, height: Length, picks: u16, seed: u8) {
  var rng = random.new(seed)
  original = noise(width, height, edit rng)
  marked = List<Size>.filled_by(width * height, at => at).filter(at => (picks >> at) & 1 == 1)
  (background, expected) = (Background.of(original, marked), plain.background_of(original, marked))
  for y in 0..height { expect background.row(y) == expected.row(y) }
}

type Wide = Int where 1 <= it <= 40

test "the background has no trace of ink, however wide, and wherever it is" (
  width: Wide,
  height: Wide,
  blots: List<Blot>,
  shown: u16,
) {
  var inked = blotted(width, height, blots), original = Picture.filled(width, height, [200, 100, 0])
  inked[Int(shown) % inked.size] = none
  for position, ink in inked { original.paint(position, ink else continue) }
  background = Background.of(original, [], layer_of(width, inked))
  for y in 0..height {
    expect background.row(y) == Picture.filled(width, 1, [200, 100, 0]).samples
  }
}

test "the background under ink is the plain version's" (
  width: Wide,
  height: Wide,
  blots: List<Blot>,
  seed: u8,
) {
  var rng = random.new(seed)
  original = noise(width, height, edit rng)
  inked = blotted(width, height, blots)
  marked =
    List<Size>.filled_by(inked.size, at => at).filter(at => inked[at] is none and rng.below(9) == 0)
  background = Background.of(original, marked, layer_of(width, inked))
  expected = plain.background_of(original, marked, inked)
  for y in 0..height { expect background.row(y) == expected.row(y) }
}

test "nothing that marks hide has any effect on the background" (
  width: Wide,
  height: Wide,
  blots: List<Blot>,
  shown: u16,
  seed: u8,
) {
  var rng = random.new(seed)
  original = noise(width, height, edit rng)
  marked = covered_by(width, height, blots).filter(at => at != Int(shown) % (width * height))
  var relabeled = copy original
  for position in marked { relabeled.paint(position, [seed, 0, 255]) }

  (first, second) = (Background.of(original, marked), Background.of(relabeled, marked))
  for y in 0..height { expect first.row(y) == second.row(y) }
}

type Thickness = Int where 1 <= it <= 4

test "bars that touch a marked area don't reach across it" (
  thickness: Thickness,
  offset: Wide,
  paper: Color,
  pen: Color,
) {
  // The area is the 48 columns or rows in the middle, and the bars are on either side of it.
  (is_upright, is_after) = (each(false, true), each(false, true))
  var original = Picture.filled(64, 64, paper), marked = List<Size>(), far = List<Size>()
  for position in 0..64 * 64 {
    (x, y) = (position % 64, position / 64)
    (along, across) = if is_upright { (y, x) } else { (x, y) }
    depth = if is_after { 63 - along } else { along }
    if depth < 8 and (across + offset) % 16 < thickness { original.paint(position, pen) }
    if 8 <= depth < 56 { marked.push(position) }
    if depth >= 40 { far.push(position) }
  }

  background = Background.of(original, marked)
  for position in far {
    expect background.row(position / 64).chunk(position % 64, 3) == paper
  }
}
