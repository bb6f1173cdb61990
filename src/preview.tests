import ./lattice { Lattice }
import ./layer { Layer, Stroke }
import ./plain/preview as plain
import ./plain/sketch_file as plain_file
import ./sketch_file
import ./sketch_samples { Recipe }

test "the left half is the restored picture" (recipe: Recipe) {
  restored = recipe.sketch().restore()
  preview = draw(recipe.sketch())
  expect preview.width == 2 * restored.width and preview.height == restored.height
  for y in 0..restored.height { expect preview.row(y).starts_with(restored.row(y)) }
}

test "the right half shows the kept and essential pixels, and nothing else" {
  sketch = Sketch {
    lattice: Lattice { width: 9, height: 5, spacing: 4 },
    palette: [[128, 128, 128], [70, 70, 90]],
    kept: [0, none, none, none, 1, none],
    essentials: Layer.of([[], [Stroke { start: 7, end: 8, color: [255, 0, 0] }], [], [], []]),
  }

  preview = draw(sketch)
  letters = List.filled_by(
    5,
    y => List
      .filled_by(9, x => match preview.color(18 * y + 9 + x) {
        [128, 128, 128] => "a"
        [70, 70, 90] => "b"
        [255, 0, 0] => "E"
        [184, 188, 200] => "."
        else => "?"
      })
      .join(""),
  )

  expect letters == ["aa.......", "aa.....E.", ".........", "...bbb...", "...bbb..."]
}

test "it's the plain version's preview" (recipe: Recipe) {
  expect draw(recipe.sketch()) == plain.draw(plain_file.decode(sketch_file.encode(recipe.sketch())))
}

test "ink is shown at its true size, over the dots, on a backdrop that doesn't hide it" {
  (ink, slate): (Color, Color) = ([184, 188, 200], [64, 104, 120])
  preview = draw(Sketch {
    lattice: Lattice { width: 5, height: 1, spacing: 4 },
    palette: [[0, 0, 0]],
    kept: [0, none],
    inked: Layer.of([[Stroke { start: 1, end: 3, color: ink }]]),
    version: :inked,
  })

  expect List.filled_by(5, x => preview.color(5 + x)) == [[0, 0, 0], ink, ink, slate, slate]
}
