// The file that's sent to the school.
//
//   3 bytes   "SP" and the format's version, 1 to 3 (sketch.stet)
//   the body  one stream of the arithmetic coder:
//               the width, height and spacing, each less one, in 13 bits
//               the number of colors less one, in 8 bits, and each color's 3 bytes
//               the kept pixels (kept_code.stet)
//               the essential pixels (essential_code.stet)
//               in version 3, the inked pixels (ink_code.stet)
//   4 bytes   the CRC-32 of all that's before it, high byte first
import crc
import ./coder { Coder, Reader, Writer, plain_bits }
import ./essential_code
import ./ink_code
import ./kept_code { Nodes }
import ./lattice { Lattice }
import ./layer { Layer }
import ./picture { Color, white }
import ./sketch { Palette, Sketch, Version }

const signature: [u8] = ['S', 'P']
const header_size = 3
const checksum_size = 4
const side_bits = 13

pub table Problem | message: Str {
  not_a_sketch    | "it isn't a file that this version of sparsepix can decode"
  damaged         | "the file is damaged or incomplete"
}

pub fn encode(sketch: Sketch) -> List<u8> { encode_with(sketch, Nodes.of(sketch)) }

// The same, for a caller that has the sketch's nodes already.
pub fn encode_with(sketch: Sketch, nodes: Nodes) -> List<u8> {
  var writer = Writer.new()
  _ = code_lattice(edit writer, sketch.lattice)
  _ = code_palette(edit writer, sketch.palette)
  nodes.write(edit writer)
  _ = essential_code.code(
    edit writer,
    sketch.lattice.width,
    sketch.lattice.height,
    sketch.essentials,
  )

  if sketch.version.holds_ink {
    _ = ink_code.code(edit writer, sketch.lattice.width, sketch.lattice.height, sketch.inked)
  }

  sealed(sketch.version, writer.finish())
}

fn sealed(version: Version, body: [u8]) -> List<u8> {
  var file = concat([signature, [version.number], body])
  file.put_be32(crc.crc32(0, file))
  file
}

// Whether the file starts with the signature, and ends with the checksum of all the rest.
pub spec fn is_sealed(file: [u8]) -> Bool {
  file.size >= 7
    and file[..2] == ['S', 'P']
    and big_endian(file[file.size - 4..]) == crc.crc32_of(0, file[..file.size - 4])
}

// A file that the decoder would take can't be turned into another by damage to one byte.
pub proof fn a_changed_byte_breaks_the_seal(file: [u8], at: Size, byte: u8) {
  require is_sealed(file), at < file.size, byte != file[at]
  claim not is_sealed(file.with_item_at(at, byte))

  spec end = file.size - 4
  if at < end { crc.crc32_shows_change(0, file[..end], at, byte) }
}

pub fn decode(file: [u8]) -> Sketch fails Problem {
  claim if succeeds { is_sealed(file) }

  if not file.starts_with(signature) { fail Problem.not_a_sketch }
  version = Version.all.first_where(known => known.number == file.get(signature.size))
    else fail Problem.not_a_sketch
  end = file.size - checksum_size
  body = file.slice(header_size, end) else fail Problem.damaged
  if file.be32(end) != crc.crc32(0, file[..end]) { fail Problem.damaged }

  var reader = Reader.new(body)
  lattice = code_lattice(edit reader, Lattice { width: 1, height: 1, spacing: 1 })
  palette = code_palette(edit reader, [white])
  kept = kept_code.read(edit reader, lattice.columns(), lattice.rows(), palette.size)
  if kept.any(shade => shade is some(index) and index >= palette.size) { fail Problem.damaged }

  essentials = essential_code.code(edit reader, lattice.width, lattice.height, Layer.empty())
    else fail Problem.damaged

  var inked = Layer.empty()
  if version.holds_ink {
    inked = ink_code.code(edit reader, lattice.width, lattice.height, Layer.empty())
      else fail Problem.damaged
  }

  if not reader.is_at_end() { fail Problem.damaged }
  Sketch { lattice, palette, kept, essentials, inked, version }
}

fn code_lattice<C: Coder>(edit coder: C, given: Lattice) -> Lattice {
  width = 1 + plain_bits(edit coder, side_bits, given.width - 1)
  height = 1 + plain_bits(edit coder, side_bits, given.height - 1)
  spacing = 1 + plain_bits(edit coder, side_bits, given.spacing - 1)
  Lattice { width, height, spacing }
}

fn code_palette<C: Coder>(edit coder: C, given: Palette) -> Palette {
  var palette = List<Color>()
  for index in 0..1 + plain_bits(edit coder, 8, given.size - 1) {
    var color = given.get(index) else white
    for edit sample in color { sample = u8(plain_bits(edit coder, 8, sample)) }
    palette.push(color)
  }

  palette
}
