import random
import ./lattice { Lattice }
import ./layer_samples { dotted }
import ./picture_samples { noise }
import ./plain/judge as plain_judge
import ./sketch_file
import ./sketch_samples { Recipe }

fn expect_decoded_error(sketch: Sketch, seed: u8) {
  var rng = random.new(seed)
  (width, height) = (sketch.lattice.width, sketch.lattice.height)
  original = noise(width, height, edit rng)
  file = sketch_file.encode(sketch)
  restored = plain_judge.restored_from(file)
  expect sketch.restore() == restored
  expect Standing.of(Request { original, budget: file.size, marked: [] }, file)?.error
    == squared_error(restored.samples, original.samples)
}

test "the error is that of the file, as the plain decoder restores it" (recipe: Recipe, seed: u8) {
  expect_decoded_error(recipe.sketch(), seed)
}

test "it's the same over several bands of rows, at any spacing" {
  lattice = Lattice { width: 23, height: 301, spacing: each(1, 5, 6, 11, 22, 150, 8192) }
  sketch = Sketch {
    lattice,
    palette: [[0, 0, 0], [255, 255, 255], [250, 30, 7]],
    kept: List.filled_by(lattice.node_count(), node => if node % 7 < 3 {
      u8(node % 7)
    } else {
      none
    }),
    essentials: dotted(23, 301, 407, i => (17 * i + 20, [u8.wrap(i), 1, 2])),
  }

  expect_decoded_error(sketch, 1)
}

fn gray(shade: u8) -> Sketch {
  lattice = Lattice { width: 1, height: 1, spacing: 1 }
  Sketch { lattice, palette: [[shade; 3]], kept: [none] }
}

test "an offer is kept only if it fits, and the error falls" {
  file = sketch_file.encode(gray(14))
  request = Request { original: Picture.filled(1, 1, [10; 3]), budget: file.size, marked: [] }
  var standing = Standing.of(request, file) else panic("it fills the budget exactly")
  standing.offer(sketch_file.encode(gray(15)))
  standing.offer(sketch_file.encode(gray(6)))  // This one ties.

  // This one is perfect, but too large.
  standing.offer(sketch_file.encode(Sketch { ..gray(10), palette: [[10; 3], [0; 3]] }))
  expect standing.sketch == gray(14) and standing.file == file

  standing.offer(sketch_file.encode(gray(11)))
  expect standing.sketch == gray(11) and standing.error == 3 and standing.colors[0] == [11.0]
  expect Standing.of(Request { ..request, budget: file.size - 1 }, file) is none
}

const unsettled: [u8] = embed "../samples/unsettled.spx"

test "a file is sent in the first version, unless it needs the second to settle" {
  request = Request { original: Picture.filled(1, 1, [10; 3]), budget: 99, marked: [] }
  expect gray(14).version == :settling
  expect Standing.of(request, sketch_file.encode(gray(14)))?.file_to_send()
    == sketch_file.encode(Sketch { ..gray(14), version: :first })

  graph = Sketch { ..sketch_file.decode(unsettled), version: :settling }
  file = sketch_file.encode(graph)
  expect Standing.of(Request { original: graph.restore(), budget: 1000, marked: [] }, file)
      ?.file_to_send()
    == file
}
