import ./lattice { Lattice }
import ./picture { Picture, white }
import ./sketch { Sketch }
import ./target_samples { target_of }

// The original is one row of black (#) and white (.), and `kept` marks pixels with b, w or a space.
fn nudged(original: Str, kept: Str) -> Text {
  samples = original.bytes.flat_map(pixel => List.filled(3, if pixel == '#' { u8(0) } else { 255 }))
  lattice = Lattice { width: original.size, height: 1, spacing: 1 }
  target = target_of(Picture { width: original.size, height: 1, samples }, lattice)
  var rng = random.new(1)
  sketch = Sketch {
    lattice,
    palette: [[0, 0, 0], white],
    kept: kept.bytes.map(mark => "bw".find(mark).map(shade => u8(shade))),
  }

  var draft = Draft.new(target, sketch, 0.0)
  nudge(edit draft, edit rng)
  draft.sketch.kept
    .map(shade => match shade {
      some(0) => "b"
      some(_) => "w"
      none => " "
    })
    .join("")
}

test "a pixel is nudged up to an edge" { expect nudged("####....", "  b w   ") == "   bw   " }

test "a pixel in the wrong color is given a better one" {
  expect nudged("####....", "   bw wb").count("b") == 1
}

test "a move that wouldn't lower the error is taken back" {
  expect nudged("####....", "   bw   ") == "   bw   "
}
