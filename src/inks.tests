import random
import ./layer_samples { layer_of }
import ./picture_samples { noise }
import ./plain/inks as plain

fn gray(shade: u8, tolerance: u8) -> Ink { Ink { color: [shade; 3], tolerance } }

fn grays(shades: [u8]) -> Picture {
  Picture { width: shades.size, height: 1, samples: shades.flat_map(shade => [shade; 3].list()) }
}

fn inked_grays(shades: [u8?]) -> Layer {
  layer_of(shades.size, shades.map(shade => shade.map(sample => [sample; 3])))
}

test "inks are read from text" {
  expect Ink.read("14141e") == Ink { color: [20, 20, 30], tolerance: 0 }
  expect Ink.read("FaFBfe,255") == Ink { color: [250, 251, 254], tolerance: 255 }
  expect Ink.read(each("", "fff", "ffff", "fffffff", "ffffffff", "#ffffff", "0xffff", "fffffg"))
    is none
  expect Ink.read("ffffff" + each(",", ",256", ",-0", ",+1", ",1.0", ", 1", ",1,1", ",a", " "))
    is none
}

test "the nearest ink that reaches a pixel takes it, and a tie goes to the first" {
  (original, low, high) = (grays([4, 5, 14, 15, 16, 25, 26]), gray(10, 5), gray(20, 5))
  expect apply(original, [low, high], []) == inked_grays([none, 10, 10, 10, 20, 20, none])
  expect apply(original, [high, low], []) == inked_grays([none, 10, 10, 20, 20, 20, none])

  // A nearer ink that doesn't reach a pixel doesn't keep another from it.
  expect apply(grays([10, 11]), [gray(10, 0), gray(99, 255)], []) == inked_grays([10, 99])
}

test "an ink may lose all its pixels to another, or to essential ones" {
  expect apply(grays([7, 7]), [gray(9, 2), gray(7, 0)], [0]) == inked_grays([none, 7])
  expect apply(grays([7, 7]), [gray(7, 0)], [0, 1]).is_empty()
}

test "an ink with no pixel is refused with the first of the nearest colors" {
  absent = Absent { ink: gray(10, 2), nearest: [13; 3] }
  expect apply(grays([0, 13, 7, 255]), [gray(0, 0), gray(10, 2)], [1]) fails absent
}

type Length = Int where 1 <= it <= 9
type Dim = u8 where it <= 4

// The colors are close together, so that there are many ties and near misses.
test "the inked pixels are the plain version's" (
  width: Length,
  height: Length,
  named: List<(Dim, Dim, Dim, Dim)>,
  seed: u8,
) {
  var rng = random.new(seed)
  var original = noise(width, height, edit rng)
  for edit sample in original.samples { sample %= 5 }
  marked = List<Size>.filled_by(width * height, at => at).filter(_ => rng.below(5) == 0)
  inks = named.first_items(max_inks)
    .map(((red, green, blue, tolerance)) => Ink { color: [red, green, blue], tolerance })
  expected = plain.apply(original, inks, marked) catch absent {
    expect apply(original, inks, marked) fails absent
    return
  }

  expect apply(original, inks, marked) == layer_of(width, expected)
}
