import random
import ./plain/png as plain

type Small = Int where 1 <= it <= 9

// Returns a file with these rows, each of which begins with its filter. `extra` has more chunks.
fn file_of(
  size: (u32, u32),
  depth: u8,
  code: u8,
  rows: [u8],
  extra: [u8] = [],
  interlace: u8 = 0,
) -> List<u8> {
  var file = copy signature
  header = concat([size.0.be_bytes(), size.1.be_bytes(), [depth, code, 0, 0, interlace]])
  put_chunk(edit file, "IHDR", header)
  file.extend(extra)
  put_chunk(edit file, "IDAT", gzip.compress(rows, :zlib))
  put_chunk(edit file, "IEND", [])
  file
}

fn chunk(name: [u8], body: [u8]) -> List<u8> {
  var out = List<u8>()
  put_chunk(edit out, name, body)
  out
}

fn grays(file: [u8]) -> List<u8> { decode(file).samples.chunks(3).map(pixel => pixel[0]) }

test "a written picture reads back" (width: Small, height: Small, seed: u8) {
  samples = List.filled_by(3 * width * height, i => u8.wrap(i * i * 37 + seed))
  original = Picture { width, height, samples }
  expect decode(encode(original)) == original
}

test "each filter, worked by hand" {
  rows: [u8] = [0, 10, 20, 1, 5, 1, 2, 1, 255, 3, 1, 1, 4, 1, 1]
  expect grays(file_of((2, 5), 8, 0, rows)) == [10, 20, 5, 6, 6, 5, 4, 5, 5, 6]
  expect decode(file_of((1, 1), 8, 0, [5, 0])) fails :damaged
}

test paeth {
  10, 20, 19 => 10
  10, 20, 11 => 20
  10, 20, 15 => 15
  30, 0, 10  => 30
}

test "a missing or unknown header is refused" {
  expect decode(concat([signature, chunk("IEND", [])])) fails :damaged
  expect decode(concat([signature, chunk("IHDR", [0, 0, 0, 1])])) fails :damaged
  expect decode(file_of((1, 1), 8, 5, [0, 0])) fails :damaged
  expect decode(file_of((1, 1), 3, 0, [0, 0])) fails :damaged
  expect decode(file_of((0, 1), 8, 0, [0])) fails :damaged
}

test "other depths are scaled to 8 bits" {
  expect grays(file_of((3, 1), 1, 0, [0, 0b1010_0000])) == [255, 0, 255]
  expect grays(file_of((3, 1), 2, 0, [0, 0b01_10_11_00])) == [85, 170, 255]
  expect grays(file_of((2, 1), 16, 0, [0, 0x80, 0x80, 0xff, 0xff])) == [128, 255]
}

test "transparent pixels show a white page" {
  expect grays(file_of((2, 1), 8, 4, [0, 0, 0, 0, 128])) == [255, 127]
  expect decode(file_of((1, 1), 8, 6, [0, 255, 0, 0, 51])).samples == [255, 204, 204]
  expect grays(file_of((2, 1), 8, 0, [0, 7, 8], chunk("tRNS", [0, 7]))) == [255, 8]

  palette = chunk("PLTE", [1, 2, 3, 4, 5, 6]) + chunk("tRNS", [0])
  expect decode(file_of((2, 1), 4, 3, [0, 0x10], palette)).samples == [4, 5, 6, 255, 255, 255]
  expect decode(file_of((2, 1), 4, 3, [0, 0x20], palette)) fails :damaged
}

test "interlaced pixels go to their places" {
  rows: [u8] = [0, 1, 0, 3, 0, 7, 9, 0, 2, 0, 8, 0, 4, 5, 6]
  expect grays(file_of((3, 3), 8, 0, rows, interlace: 1)) == [1, 2, 3, 4, 5, 6, 7, 8, 9]
}

test "a file that's cut short, changed or too large is refused" {
  file = file_of((2, 1), 8, 0, [0, 7, 8])
  for at in signature.size..file.size {
    expect decode(file[..at]) fails :damaged
    var changed = copy file
    changed[at] ^= 1
    expect decode(changed) fails :damaged
  }

  expect decode("GIF89a") fails :not_png
  expect decode(file_of((8193, 1), 8, 0, [])) fails :too_large
  expect decode(file_of((2, 1), 8, 0, [0, 7])) fails :damaged
  expect decode(file_of((2, 1), 8, 0, [0, 7, 8, 9])) fails :damaged
}

// Random damage never gets past a chunk's checksum, so these files have the right ones.
test "no header or pixel data makes it panic" (
  width: Small,
  height: Small,
  depth: u8,
  layout: Layout,
  is_interlaced: Bool,
  extra: List<u8>,
  fill: u8,
) {
  header = Header { width, height, depth: 1 << (depth % 5), layout, is_interlaced }
  size = header.passes().sum(pass => header.rows(pass) * (1 + header.row_size(pass)))
  file = file_of(
    (u32(width), u32(height)),
    u8(header.depth),
    layout.code,
    List.filled(size, fill % 6),
    chunk("PLTE", extra) + chunk("tRNS", extra),
    u8(is_interlaced),
  )

  decoded = decode(file) catch _ { return }
  expect decoded.width == width and decoded.height == height
}

test "any picture is read and written as the plain version does it" (
  width: Small,
  height: Small,
  depth: u8,
  layout: Layout,
  is_interlaced: Bool,
  has_transparency: Bool,
  seed: u8,
) {
  var rng = random.new(seed), rows = List<u8>()
  bits = (u8(1) << (depth % 5)).clamp(layout.min_depth, layout.max_depth)
  header = Header { width: 3 * width, height, depth: Int(bits), layout, is_interlaced }
  for pass in header.passes() {
    for _ in 0..header.rows(pass) {
      rows.push(u8(rng.below(5)))
      for byte in rng.bytes(header.row_size(pass)) {
        rows.push(if seed % 2 == 0 { byte } else { byte / 250 })
      }
    }
  }

  var extra = chunk("PLTE", rng.bytes(3 * (250 + rng.below(7))))
  if has_transparency {
    extra += chunk("tRNS", List.filled(2 * layout.channels, u8(0)))
  }

  file =
    file_of((u32(header.width), u32(height)), bits, layout.code, rows, extra, u8(is_interlaced))
  expected = plain.decode(file) catch _ {
    expect decode(file) fails :damaged
    return
  }

  expect decode(file) == expected and encode(expected) == plain.encode(expected)
}

test "only as many bits of the clear color count as a sample has" {
  expect grays(file_of((2, 1), 8, 0, [0, 7, 8], chunk("tRNS", [0xff, 7]))) == [255, 8]
}

test "a chunk that has to be understood, and isn't, is refused" {
  expect decode(file_of((2, 1), 8, 0, [0, 7, 8], chunk("CgBI", [0; 4]))) fails :unknown_chunk
}

test "any other chunk is passed over only if its name starts with a small letter" {
  first = u8(Int('A') + each(0..26) + each(0, 32))
  (extra, file) = (chunk([first, 'x', 'Y', each('z', 'Z')], [1]), file_of((1, 1), 8, 0, [0, 7]))
  at = each(signature.size, signature.size + 25, file.size - 12)
  changed = concat([file[..at], extra, file[at..]])
  if first is 'a'..='z' {
    expect grays(changed) == [7]
  } else {
    expect decode(changed) fails :unknown_chunk
    expect plain.decode(changed) fails :unknown_chunk
  }
}

// Returns a file of 2 x 1 gray pixels, with an IDAT chunk for each piece.
fn file_in_pieces(pieces: [List<u8>]) -> List<u8> {
  header = file_of((2, 1), 8, 0, [])[..signature.size + 25].list()
  header + pieces.flat_map(piece => chunk("IDAT", piece)) + chunk("IEND", [])
}

test "spare bytes after the compressed pixels are ignored" (junk: List<u8>, cut: u8) {
  pixels = gzip.compress([0, 7, 8], :zlib)
  spare: List<u8> = each([0, 0, 0, 0], junk, pixels)
  whole = pixels + spare
  at = each(pixels.size, whole.size, Int(cut) % whole.size)
  file = file_in_pieces([copy whole[..at], copy whole[at..]])
  expect grays(file) == [7, 8] and plain.decode(file) == decode(file)
}

test "spare bytes don't excuse a wrong checksum, or too few or too many pixels" {
  spare: List<u8> = each([], [0, 0, 0, 0], gzip.compress([8], :zlib))
  var wrong = gzip.compress([0, 7, 8], :zlib)
  unchecked = copy wrong[..wrong.size - 4]
  wrong[wrong.size - 1] ^= 1
  (few, many) = (gzip.compress([0, 7], :zlib), gzip.compress([0, 7, 8, 9], :zlib))
  expect decode(file_in_pieces([each(wrong, unchecked, few, many), spare])) fails :damaged
}
