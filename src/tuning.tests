import ./lattice { Lattice }
import ./picture { Color, Picture }
import ./target_samples { target_of }

fn ramp(colors: List<Color>) -> Sketch {
  Sketch {
    lattice: Lattice { width: 9, height: 1, spacing: 2 },
    palette: colors,
    kept: [0, none, none, none, 1],
  }
}

test "the colors that made a picture are found again, and an unused one is left alone" {
  wanted = ramp([[0, 240, 80], [240, 0, 80], [1, 2, 3]])
  target = target_of(wanted.restore(), wanted.lattice)
  var sketch = ramp([[90, 90, 90], [100, 100, 100], [1, 2, 3]])
  for _ in 0..5 {
    sketch = tune_palette(target, sketch, sketch.spread_colors())
  }

  expect sketch == wanted
}

test "a kept pixel's color gives way to its surroundings" {
  var original = Picture.filled(9, 1, [90, 90, 90])
  original.paint(0, [0, 0, 0])
  sketch = Sketch { ..ramp([[0, 0, 0]]), kept: [0, none, none, none, none] }
  target = target_of(original, sketch.lattice)
  expect tune_palette(target, sketch, sketch.spread_colors()).palette == [[80, 80, 80]]
}
