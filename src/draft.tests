import random
import ./lattice { Lattice }
import ./picture { Picture, squared_error }

type Node = Int where 0 <= it < 40 * 9

// The lattice is wider than a window, and about a fifth of its nodes are kept.
fn scene(seed: u8) -> (Picture, Sketch) {
  var rng = random.new(seed)
  lattice = Lattice { width: 79, height: 16, spacing: 2 }
  sketch = Sketch {
    lattice,
    palette: [[0, 0, 0], [255, 255, 255], [250, 30, 30], [20, 60, 200]],
    kept: List.filled_by(lattice.node_count(), _ => {
      if rng.below(5) == 0 { u8(rng.below(4)) } else { none }
    }),
    essentials: [],
  }

  samples = List.filled_by(3 * 79 * 16, i => u8.wrap(i / 3 % 79 * 9 + i % 3 * 70))
  (Picture { width: 79, height: 16, samples }, sketch)
}

fn error_of(original: Picture, sketch: Sketch) -> Int {
  squared_error(sketch.restore().samples, original.samples)
}

// A change is typically 100,000 or more, and rounding each pixel to 8 bits blurs it a little.
fn is_close(estimate: F32, measured: Int) -> Bool {
  (estimate - F32(measured)).abs() <= 0.05 * F32(measured.abs()) + 15_000.0
}

test "an edit's change is close to what the decoder measures" (seed: u8, nodes: [Node; 3]) {
  (original, sketch) = scene(seed)
  target = Target.of(original, sketch.lattice)
  var draft = Draft.new(target, sketch, 0.0)
  for node in nodes {
    before = error_of(original, draft.sketch)
    wanted = if draft.sketch.kept[node] is none {
      draft.keeping(node)
    } else {
      draft.releasing(node)
    }

    draft.apply(wanted)
    expect is_close(wanted.change, error_of(original, draft.sketch) - before)
  }
}

test "a kept pixel gets the shade that's best for its surroundings" (seed: u8, node: Node) {
  (original, sketch) = scene(seed)
  target = Target.of(original, sketch.lattice)
  var draft = Draft.new(target, sketch, 0.0)
  chosen = draft.keeping(node).shade else panic("it's kept")
  errors = List.filled_by(4, shade => {
    var changed = copy sketch
    changed.kept[node] = u8(shade)
    error_of(original, changed)
  })

  expect errors.all(error => errors[chosen] <= error + 15_000)
}
