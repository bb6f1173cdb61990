import ./sketch_samples { Recipe }

test "colors spread evenly between kept pixels" {
  // The nodes are at 0, 2, 4 and 5, so the last gap is a short one.
  sketch = Sketch {
    lattice: Lattice { width: 6, height: 1, spacing: 2 },
    palette: [[0, 240, 9], [120, 0, 9]],
    kept: [0, none, none, 1],
  }

  expect sketch.restore().samples
    == [0, 240, 9, 20, 200, 9, 40, 160, 9, 60, 120, 9, 80, 80, 9, 120, 0, 9]
}

test "with no kept pixels, the picture is the palette's first color" {
  sketch = Sketch {
    lattice: Lattice { width: 2, height: 2, spacing: 5 },
    palette: [[1, 2, 3], [4, 5, 6]],
    kept: [none, none, none, none],
  }

  expect sketch.restore() == Picture.filled(2, 2, [1, 2, 3])
}

test "kept, inked and essential pixels come out in their stored colors" (recipe: Recipe) {
  sketch = recipe.sketch()
  var expected = Map<Int, Color>()
  for node, shade in sketch.kept {
    (x, y) = sketch.lattice.pixel_of(node)
    if shade is some(index) {
      expected[y * sketch.lattice.width + x] = sketch.palette[index]
    }
  }

  for position, ink in recipe.inked() { expected[position] = ink else continue }
  for position, color in recipe.marked() { expected[position] = color else continue }

  restored = sketch.restore()
  for position, color in expected { expect restored.color(position) == color }
}

test "ink changes no pixel but its own" (recipe: Recipe) {
  inked = Recipe { ..recipe, version: :inked }
  (restored, bare) =
    (inked.sketch().restore(), Recipe { ..recipe, version: :settling }.sketch().restore())
  for position, ink in inked.inked() {
    if ink is none { expect restored.color(position) == bare.color(position) }
  }
}
