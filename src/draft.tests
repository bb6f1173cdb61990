import ./lattice { Lattice }
import ./picture { Picture, squared_error }
import ./picture_samples { noise }
import ./plain/draft as plain
import ./plain/sketch_file as plain_file
import ./plain/target as plain_target
import ./sketch_file
import ./target_samples { target_of }

type Node = Int where 0 <= it < 40 * 9

// The lattice is wider than a window, and about a fifth of its nodes are kept.
fn scene(seed: u8) -> (Picture, Sketch) {
  var rng = random.new(seed)
  lattice = Lattice { width: 79, height: 16, spacing: 2 }
  sketch = Sketch {
    lattice,
    palette: [[0, 0, 0], [255, 255, 255], [250, 30, 30], [20, 60, 200]],
    kept: List.filled_by(lattice.node_count(), _ => {
      if rng.below(5) == 0 { u8(rng.below(4)) } else { none }
    }),
  }

  samples = List.filled_by(3 * 79 * 16, i => u8.wrap(i / 3 % 79 * 9 + i % 3 * 70))
  (Picture { width: 79, height: 16, samples }, sketch)
}

fn error_of(original: Picture, sketch: Sketch) -> Int {
  squared_error(sketch.restore().samples, original.samples)
}

// A change is typically 100,000 or more, and rounding each pixel to 8 bits blurs it a little.
fn is_close(estimate: F32, measured: Int) -> Bool {
  (estimate - F32(measured)).abs() <= 0.05 * F32(measured.abs()) + 15_000.0
}

test "an edit's change is close to what the decoder measures" (seed: u8, nodes: [Node; 3]) {
  (original, sketch) = scene(seed)
  target = target_of(original, sketch.lattice)
  var draft = Draft.new(target, sketch, 0.0)
  for node in nodes {
    before = error_of(original, draft.sketch)
    wanted = if draft.sketch.kept[node] is none {
      draft.keeping(node)
    } else {
      draft.releasing(node)
    }

    draft.apply(wanted)
    expect is_close(wanted.change, error_of(original, draft.sketch) - before)
  }
}

test "a kept pixel gets the shade that's best for its surroundings" (seed: u8, node: Node) {
  (original, sketch) = scene(seed)
  target = target_of(original, sketch.lattice)
  var draft = Draft.new(target, sketch, 0.0)
  chosen = draft.keeping(node).shade else panic("it's kept")
  errors = List.filled_by(4, shade => {
    var changed = copy sketch
    changed.kept[node] = u8(shade)
    error_of(original, changed)
  })

  expect errors.all(error => errors[chosen] <= error + 15_000)
}

type Length = Int where 1 <= it <= 60
type Step = toggle(u16) | hold(u16)

fn expect_plain_edits(lattice: Lattice, one_in: Size, seed: u8, steps: [Step]) {
  var rng = random.new(seed)
  (width, height, node_count) = (lattice.width, lattice.height, lattice.node_count())
  original = noise(width, height, edit rng)
  sketch = Sketch {
    lattice,
    palette: List.filled_by(19, i => [u8(13 * i), u8(rng.below(256)), 100]),
    kept: List.filled_by(node_count, _ => if rng.below(one_in) == 0 {
      u8(rng.below(19))
    } else {
      none
    }),
  }

  plain_sketch = plain_file.decode(sketch_file.encode(sketch))
  (target, other) =
    (target_of(original, lattice), plain_target.Target.of(original, plain_sketch.lattice))
  var draft = Draft.new(target, sketch, 900.0), model = plain.Draft.new(other, plain_sketch, 900.0)
  for step in steps {
    (wanted, expected) = match step {
      :hold(at) => (draft.holding(Int(at) % node_count), model.holding(Int(at) % node_count))
      :toggle(at) if draft.sketch.kept[Int(at) % node_count] is none =>
        (draft.keeping(Int(at) % node_count), model.keeping(Int(at) % node_count))
      :toggle(at) => (draft.releasing(Int(at) % node_count), model.releasing(Int(at) % node_count))
    }

    expect wanted.shade == expected.shade and wanted.shift == expected.shift
    expect wanted.change == expected.change and draft.toll(wanted).cost == expected.cost
    draft.apply(wanted)
    model.apply(expected)
  }

  for node in 0..node_count { expect draft.badness(node) == model.badness(node) }
}

test "edits are exactly the plain version's" (
  width: Length,
  height: Length,
  is_spaced: Bool,
  one_in: Length,
  seed: u8,
  steps: List<Step>,
) {
  lattice = Lattice { width, height, spacing: if is_spaced { 3 } else { 1 } }
  expect_plain_edits(lattice, one_in, seed, steps.first_items(12))
}

test "they're the same at the edges and in the middle of a large lattice, sparse or crowded" {
  steps = List.filled_by(90, i => Step.toggle(u16(i % 60 * 37)))
  expect_plain_edits(Lattice { width: 92, height: 93, spacing: 2 }, each(2, 30), 1, steps)
}

test "a draw's fraction is the one that Rng.float gives" (seed: u8) {
  var first = random.new(seed), second = random.new(seed)
  for _ in 0..100 { expect fraction_of(first.next()) == F32(second.float()) }
}
