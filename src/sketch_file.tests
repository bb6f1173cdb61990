import ./layer_samples { Blot, blotted, dotted, layer_of }
import ./plain/sketch_file as plain
import ./sketch_samples { Recipe }

const volcano: [u8] = embed "../samples/volcano.spx"

fn sample() -> Sketch {
  Recipe {
    width: 13,
    height: 9,
    spacing: 1,
    first_color: [250, 240, 230],
    colors: [[200, 10, 10], [0, 90, 200]],
    kept: [(0, 0), (8, 1), (9, 1), (10, 2), (16, 0), (17, 1), (26, 2), (34, 0)],
    runs: [(20, 3, [0, 0, 0]), (33, 3, [0, 0, 0]), (45, 5, none), (100, 1, [0, 0, 0])],
  }.sketch()
}

test "a sketch reads back" (recipe: Recipe) {
  expect decode(encode(recipe.sketch())) == recipe.sketch()
}

test "essential pixels are written bit for bit as the plain version writes them" (
  recipe: Recipe,
  blots: List<Blot>,
) {
  marked = each(recipe.marked(), blotted(recipe.width, recipe.height, blots))
  file = encode(Sketch { ..recipe.sketch(), essentials: layer_of(recipe.width, marked) })
  read_plainly = plain.decode(file)
  expect plain.encode(read_plainly) == file
  expect read_plainly.essentials.map(pixel => (Int(pixel.position), pixel.color))
    == List.filled_by(marked.size, at => at).filter_map(at => marked[at].map(color => (at, color)))
}

test "a sketch with every color, on the widest picture, reads back" {
  sketch = Sketch {
    lattice: Lattice { width: 8192, height: 2, spacing: 7 },
    palette: List.filled_by(256, i => [u8(i), u8(255 - i), 7]),
    kept: List.filled_by(2 * 1172, node => if node % 5 < 3 { u8.wrap(node * 7) } else { none }),
    essentials: dotted(
      8192,
      2,
      400,
      i => (16_383 - 40 * (399 - i), [u8(i % 70), u8(i % 70 * 3), 0]),
    ),
  }

  expect decode(encode(sketch)) == sketch
}

test "a marked rectangle of one color takes only a few bytes" {
  var marked = sample()
  marked.essentials = dotted(13, 9, 70, i => (13 * (1 + i / 10) + i % 10, white))
  expect encode(marked).size <= encode(Sketch { ..marked, essentials: Layer.empty() }).size + 8
}

test "a file that's cut short, added to or changed in any bit is refused" {
  file = encode(sample())
  expect decode(file + [0]) fails :damaged
  for at in 0..file.size {
    expected: Problem = if at < header_size { :not_a_sketch } else { :damaged }
    expect decode(file[..at]) fails expected
    for bit in 0..8 {
      var changed = copy file
      changed[at] ^= u8(1) << bit

      // One bit turns version 2 into version 3, and then it's the checksum that shows the damage.
      problem: Problem = if changed.starts_with(['S', 'P', 3]) { :damaged } else { expected }
      expect decode(changed) fails problem
    }
  }
}

test "a real file is refused wherever it's cut short, or loses or repeats a byte" {
  for at in header_size..volcano.size {
    expect decode(volcano[..at]) fails :damaged
    expect decode(concat([volcano[..at], volcano[at + 1..]])) fails :damaged
    expect decode(concat([volcano[..=at], volcano[at..]])) fails :damaged
  }
}

// Random damage never gets past the checksum, so these files have the right one. The bytes that
// hold the width and the height are left alone, since a huge picture would only make this slow.
test "a forged file is refused, or can be restored" (recipe: Recipe, changes: List<(u8, u8)>) {
  file = encode(recipe.sketch())
  var body = copy file[header_size..file.size - checksum_size]
  for (at, byte) in changes { body[4 + Int(at) % (body.size - 4)] = byte }
  forged = sealed(recipe.version, body)
  sketch = decode(forged) catch :damaged {
    expect plain.decode(forged) fails :damaged
    return
  }

  expect sketch.restore().width == recipe.width
  expect sketch.restore() == plain.decode(forged).restore()
}

// If this fails, files that schools already have would look different, so the format needs a new
// version. test/versions.py checks the same file with the optimized build.
test "a file from version 1 still gives the same pixels" {
  expect crc.crc32(0, decode(volcano).restore().samples) == 0x62826b34
}

const unsettled: [u8] = embed "../samples/unsettled.spx"

test "a file that hasn't settled keeps its pixels in version 1, and gets others in version 2" {
  sketch = decode(unsettled)
  expect crc.crc32(0, sketch.restore().samples) == 0x685c70b3
  expect crc.crc32(0, decode(encode(Sketch { ..sketch, version: :settling })).restore().samples)
    == 0x5b7f2459
}

const inked: [u8] = embed "../samples/inked.spx"

test "a file from version 3 still gives the same pixels" {
  expect crc.crc32(0, decode(inked).restore().samples) == 0xdcd675e7
}

test "a later version's file is refused" {
  var file = copy volcano[..volcano.size - checksum_size]
  file[2] = each(0, 4, 255)
  file.put_be32(crc.crc32(0, file))
  expect decode(file) fails :not_a_sketch
}
