import random
import ./coder { Reader, Writer }
import ./layer_samples { Blot, blotted, layer_of }
import ./plain/coder as plain_coder
import ./plain/ink_code as plain

fn written(width: Side, height: Side, layer: Layer) -> List<u8> {
  var writer = Writer.new()
  expect code(edit writer, width, height, layer) == layer
  bytes = writer.finish()

  var reader = Reader.new(bytes)
  expect code(edit reader, width, height, Layer.empty()) == layer and reader.is_at_end()
  bytes
}

fn expect_plain_bytes(width: Side, pixels: [Color?]) {
  var writer = plain_coder.Writer.new()
  _ = plain.code(edit writer, width, pixels)
  expect written(width, pixels.size / width, layer_of(width, pixels)) == writer.finish()
}

type Width = Int where 1 <= it <= 100
type Height = Int where 1 <= it <= 12

test "ink is written as the plain version writes it, and reads back" (
  width: Width,
  height: Height,
  blots: List<Blot>,
) {
  expect_plain_bytes(width, blotted(width, height, blots))
}

test "so is a speckle of all eight inks" {
  var rng = random.new(1)
  dots = List<Blot>.filled_by(
    each(40, 900),
    i => (u8(rng.below(70)), u8(rng.below(20)), 0, 0, u8.wrap(i)),
  )
  expect_plain_bytes(70, blotted(70, 20, dots))
}

test "any bytes are read as the plain version reads them" (
  width: Width,
  height: Height,
  bytes: List<u8>,
) {
  var reader = Reader.new(bytes), plain_reader = plain_coder.Reader.new(bytes)
  expected = plain.code(edit plain_reader, width, blotted(width, height, []))
  found = code(edit reader, width, height, Layer.empty())
  expect (found is none) == (expected is none)
  if found is some(layer) and expected is some(pixels) {
    // A forged file may list one color twice, and so cut a stroke in two.
    var drawn = blotted(width, height, [])
    for y, row in layer.rows {
      for stroke in row {
        drawn.chunk(y, width)[stroke.start..stroke.end].fill(stroke.color)
      }
    }

    expect drawn == pixels
  }
}

test "a solid block costs little, even across the widest picture" {
  block = Layer.of(List.filled(300, [Stroke { start: 0, end: 8192, color: [1, 2, 3] }]))
  expect written(8192, 300, block).size <= 10
  expect block.pixel_count() == 300 * 8192 and block.colors() == [[1, 2, 3]]
}
