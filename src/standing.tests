import random
import ./lattice { Lattice }
import ./plain/judge as plain_judge
import ./sketch { Essential }
import ./sketch_file
import ./sketch_samples { Recipe }

fn expect_decoded_error(sketch: Sketch, seed: u8) {
  var rng = random.new(seed)
  (width, height) = (sketch.lattice.width, sketch.lattice.height)
  original = Picture { width, height, samples: rng.bytes(3 * width * height) }
  restored = plain_judge.restored_from(sketch_file.encode(sketch))
  expect sketch.restore() == restored
  expect Standing.of(original, sketch).error == squared_error(restored.samples, original.samples)
}

test "the error is that of the file, as the plain decoder restores it" (recipe: Recipe, seed: u8) {
  expect_decoded_error(recipe.sketch(), seed)
}

test "it's the same over several bands of rows, at any spacing" {
  lattice = Lattice { width: 23, height: 301, spacing: each(1, 5, 6, 11, 22, 150, 8192) }
  sketch = Sketch {
    lattice,
    palette: [[0, 0, 0], [255, 255, 255], [250, 30, 7]],
    kept: List.filled_by(lattice.node_count(), node => if node % 7 < 3 {
      u8(node % 7)
    } else {
      none
    }),
    essentials: List.filled_by(407, i => Essential {
      position: 17 * i + 20,
      color: [u8.wrap(i), 1, 2],
    }),
  }

  expect_decoded_error(sketch, 1)
}

fn gray(shade: u8) -> Sketch {
  lattice = Lattice { width: 1, height: 1, spacing: 1 }
  Sketch { lattice, palette: [[shade; 3]], kept: [none], essentials: [] }
}

test "an offer is kept only if the error falls" {
  original = Picture.filled(1, 1, [10; 3])
  var standing = Standing.of(original, gray(14))
  standing.offer(gray(15))
  standing.offer(gray(6))  // This one ties.
  expect standing.sketch == gray(14)

  standing.offer(gray(11))
  expect standing.sketch == gray(11) and standing.error == 3 and standing.colors[0] == [11.0]
}
