import ./lattice { Lattice }
import ./palette
import ./picture { squared_error }
import ./picture_samples { landscape }
import ./sketch_file
import ./target_samples { target_of }

const grid = Lattice { width: 24, height: 18, spacing: 2 }

fn empty(target: Target) -> Sketch {
  Sketch {
    lattice: grid,
    palette: palette.choose(target.averages(), 5),
    kept: List.filled(grid.node_count(), none),
  }
}

fn error_of(sketch: Sketch) -> Int {
  squared_error(sketch.restore().samples, landscape(24, 18).samples)
}

test "chosen pixels beat as many that are scattered at random" {
  target = target_of(landscape(24, 18), grid)
  var rng = random.new(1), scattered = empty(target)
  grown = grow(target, empty(target), 55, edit rng).sketch
  averages = target.averages()
  for node in rng.sample(List.filled_by(averages.size, node => node), grown.kept_count()) {
    scattered.kept[node] = palette.Swatches.of(scattered.palette).nearest(averages[node])
  }

  expect error_of(grown) < error_of(scattered)
}

test "trimming stops close under the budget, or when no pixel is left" {
  target = target_of(landscape(24, 18), grid)
  var rng = random.new(1)
  var draft = grow(target, empty(target), 60, edit rng)
  expect trim(edit draft, 45) == sketch_file.encode(draft.sketch)
  expect 43 <= sketch_file.encode(draft.sketch).size <= 45

  expect trim(edit draft, 0) is none
  expect draft.sketch.kept_count() == 0
}

test "trading moves needless pixels to badly restored places" {
  // All of these pixels are on the flat ground, where one would do.
  target = target_of(landscape(24, 18), grid)
  var rng = random.new(1), crowded = empty(target)
  for node in 8 * grid.columns()..grid.node_count() by 2 {
    crowded.kept[node] = palette.Swatches.of(crowded.palette).nearest([60.0, 150.0, 70.0])
  }

  budget = sketch_file.encode(crowded).size
  var draft = Draft.new(target, crowded, 100.0)
  trade(edit draft, budget, edit rng)
  expect trim(edit draft, budget) == sketch_file.encode(draft.sketch)
  expect draft.sketch.kept_nodes().any(node => node < 7 * grid.columns())
  expect error_of(draft.sketch) < error_of(crowded)
}
