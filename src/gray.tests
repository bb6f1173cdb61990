import random
import ./picture_samples { landscape, noise }
import ./plain/gray as plain
import ./plain/judge as plain_judge
import ./plain/search as plain_search
import ./search

test "a color's gray is its weighed average, with a half going up" {
  expect gray_of([0xff, 0, 0]) == [0x4c; 3] and gray_of([0xca, 0x4a, 0x4c]) == [0x71; 3]
  expect gray_of([0, 0, 250]) == [29; 3]  // This is 28.5.
  expect gray_of([0, 1, 8]) == [1; 3]     // This is 1.499.
}

test "a gray stays as it is" {
  for shade in 0..256 { expect gray_of([u8(shade); 3]) == [u8(shade); 3] }
}

type Length = Int where 1 <= it <= 20

test "the gray picture is the plain version's" (width: Length, height: Length, seed: u8) {
  var rng = random.new(seed)
  original = noise(width, height, edit rng)
  expect grayed(original) == plain.grayed(original)
}

test "the search finds a gray file, which is the plain search's for the gray picture" (
  width: Length,
  height: Length,
  dabs: List<(u16, Color)>,
  room: u8,
) {
  set_time_limit(120s)
  var original = landscape(width, height)
  for (at, color) in dabs { original.paint(Int(at) % (width * height), color) }

  budget = 17 + Int(room) % 50
  best = search.best_file(apply(Request { original, budget, marked: [] }), 1)
  expect best.file.size <= budget and best.sketch().palette.all(color => is_gray(color))

  request = plain_judge.Request { original: plain.grayed(original), budget, marked: [] }
  expected = plain_search.best_file(request, 1)
  expect best.file == expected.file and best.error == expected.error
}
