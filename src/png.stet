// Reads any PNG as 8-bit color on a white page, and writes 8-bit color PNGs.
import crc
import gzip
import ./picture { Color, Picture, Side, max_side }

const signature: [u8] = [0x89, 'P', 'N', 'G', '\r', '\n', 0x1a, '\n']

pub table Problem | message: Str {
  not_png         | "it isn't a PNG picture"
  damaged         | "the PNG picture is damaged or incomplete"
  unknown_chunk   | "the PNG picture needs an extension that sparsepix doesn't know"
  too_large       | "the picture is over {max_side} pixels wide or high"
}

table Layout | code: u8 | channels: Size | min_depth: u8 | max_depth: u8 {
  gray       | 0        | 1              | 1             | 16
  rgb        | 2        | 3              | 8             | 16
  indexed    | 3        | 1              | 1             | 8
  gray_alpha | 4        | 2              | 8             | 16
  rgb_alpha  | 6        | 4              | 8             | 16
}

type Depth = Int where 1 <= it <= 16

data Header { width: Side, height: Side, depth: Depth, layout: Layout, is_interlaced: Bool }

// The chunks that say what the pixels are. Optional ones, such as color profiles, are ignored.
data Chunks { header: Header, palette: [u8], transparency: [u8], compressed: List<u8> }

// The pixels that are stored together: from (left, top), every `across` and `down` pixels.
data Pass { left: Size, top: Size, across: Side, down: Side }

pub fn encode(take picture: Picture) -> List<u8> {
  var header = List<u8>()
  header.put_be32(u32(picture.width))
  header.put_be32(u32(picture.height))
  header.extend([8, Layout.rgb.code, 0, 0, 0])

  compressed = gzip.compress(filtered(picture), :zlib)
  var file = copy signature
  put_chunk(edit file, "IHDR", header)
  put_chunk(edit file, "IDAT", compressed)
  put_chunk(edit file, "IEND", [])
  file
}

// Restored pictures are smooth, so each sample is stored as its step from the one above. The rows
// move up in the picture's own memory, last first, to make room for the bytes that say so.
simd fn filtered(take picture: Picture) -> List<u8> {
  (size, height) = (3 * picture.width, picture.height)
  Picture { samples, .. } = take picture
  var stored = samples, steps = List.filled(size + 1, u8(2))
  stored.grow_by(height, 0)
  for y in reverse 0..height {
    edit out = steps[1..][..size]
    out.copy_from(stored.chunk(y, size))
    if y > 0 {
      above = stored.chunk(y - 1, size)
      for i in 0..size { out[i] -%= above[i] }
    }

    stored.chunk(y, size + 1).copy_from(steps)
  }

  stored
}

fn put_chunk(edit file: List<u8>, name: [u8], body: [u8]) {
  file.put_be32(u32(body.size))
  file.extend(name)
  file.extend(body)
  file.put_be32(crc.crc32(crc.crc32(0, name), body))
}

pub fn decode(file: [u8]) -> Picture fails Problem {
  chunks = read_chunks(file)
  header = chunks.header
  passes = header.passes()
  size = passes.sum(pass => header.rows(pass) * (1 + header.row_size(pass)))
  var stored = gzip.decompress(chunks.compressed, size, :zlib, allow_trailing_data: true) catch _ {
    fail Problem.damaged
  }

  if stored.size != size { fail Problem.damaged }
  (width, height, colors) = (header.width, header.height, chunks.color_table())

  // If the stored rows are no shorter than the decoded ones, they're replaced where they are.
  is_in_place = not header.is_interlaced and header.pixel_size() >= 3
  var samples = List.filled(if is_in_place { 0 } else { 3 * width * height }, u8(0)), at: Size = 0
  for pass in passes {
    var above = List.filled(header.row_size(pass), u8(0)), row = List.filled(above.size, u8(0))
    var pixels = List.filled(3 * header.columns(pass), u8(0))
    for y in pass.top..height by pass.down {
      row.copy_from(stored[at + 1..][..row.size])
      unfilter(stored[at], edit row, above, header.pixel_size())
      at += 1 + row.size
      chunks.convert(row, colors, edit pixels)
      swap(edit row, edit above)

      edit line = if is_in_place { stored.chunk(y, 3 * width) } else { samples.chunk(y, 3 * width) }
      if pass.across == 1 {
        line.copy_from(pixels)
      } else {
        for x in 0..header.columns(pass) {
          line.chunk(pass.left + x * pass.across, 3).copy_from(pixels.chunk(x, 3))
        }
      }
    }
  }

  if not is_in_place { return Picture { width, height, samples } }
  stored.truncate(3 * width * height)
  if header.pixel_size() > 3 { stored.shrink_to_fit() }
  Picture { width, height, samples: stored }
}

fn read_chunks(file: [u8]) -> Chunks fails Problem {
  var rest = file.strip_prefix(signature) else fail Problem.not_png
  var header: Header? = none, palette = rest[..0], transparency = rest[..0]
  var compressed = List<u8>()
  loop {
    size = Int(rest.be32(0) else fail Problem.damaged)
    checksum = rest.be32(8 + size) else fail Problem.damaged
    if crc.crc32(0, rest[4..8 + size]) != checksum { fail Problem.damaged }

    name = rest[4..8]
    body = rest[8..8 + size]
    rest = rest[12 + size..]
    match name {
      "IHDR" => header = read_header(body)
      "PLTE" => palette = body
      "tRNS" => transparency = body
      "IDAT" => compressed.extend(body)
      "IEND" => break
      // A capital marks a chunk that may change what the pixels mean.
      else => if name[0] is 'A'..='Z' { fail Problem.unknown_chunk }
    }
  }

  Chunks { header: header else fail Problem.damaged, palette, transparency, compressed }
}

fn read_header(body: [u8]) -> Header fails Problem {
  [_, _, _, _, _, _, _, _, depth, code, 0, 0, interlace] = body else fail Problem.damaged
  width = Int(body.load_be32(0))
  height = Int(body.load_be32(4))
  layout = Layout.all.first_where(layout => layout.code == code) else fail Problem.damaged
  is_known = depth.is_power_of_two() and layout.min_depth <= depth <= layout.max_depth
  if width == 0 or height == 0 or interlace > 1 or not is_known { fail Problem.damaged }
  if width > max_side or height > max_side { fail Problem.too_large }
  Header { width, height, depth: Int(depth), layout, is_interlaced: interlace == 1 }
}

// Returns the passes that have any pixels.
fn Header.passes(self) -> List<Pass> {
  if not @is_interlaced { return [Pass { left: 0, top: 0, across: 1, down: 1 }] }
  adam7 = [
    Pass { left: 0, top: 0, across: 8, down: 8 },
    Pass { left: 4, top: 0, across: 8, down: 8 },
    Pass { left: 0, top: 4, across: 4, down: 8 },
    Pass { left: 2, top: 0, across: 4, down: 4 },
    Pass { left: 0, top: 2, across: 2, down: 4 },
    Pass { left: 1, top: 0, across: 2, down: 2 },
    Pass { left: 0, top: 1, across: 1, down: 2 },
  ]

  adam7.filter(pass => pass.left < @width and pass.top < @height)
}

fn Header.columns(self, pass: Pass) -> Size { (@width - pass.left).ceil_div(pass.across) }
fn Header.rows(self, pass: Pass) -> Size { (@height - pass.top).ceil_div(pass.down) }
fn Header.pixel_size(self) -> Size { (@layout.channels * @depth).ceil_div(8) }

fn Header.row_size(self, pass: Pass) -> Size {
  (@columns(pass) * @layout.channels * @depth).ceil_div(8)
}

simd fn unfilter(filter: u8, edit row: [u8], above: [u8], pixel_size: Size) fails Problem {
  require above.size == row.size

  match filter {
    0 => {}
    1 => add_guesses(edit row, above, pixel_size, (left, _, _) => left)
    2 => for i in 0..row.size { row[i] +%= above[i] }
    3 => add_guesses(
      edit row,
      above,
      pixel_size,
      (left, over, _) => u8((u16(left) + u16(over)) / 2),
    )
    4 => add_guesses(edit row, above, pixel_size, paeth)
    else => fail Problem.damaged
  }
}

// `guess` takes the bytes on the left, above and at the corner between them.
inline fn add_guesses(edit row: [u8], above: [u8], pixel_size: Size, guess: fn(u8, u8, u8) -> u8) {
  require above.size == row.size

  match pixel_size {
    3 => add_pixel_guesses<3>(edit row, above, guess)
    4 => add_pixel_guesses<4>(edit row, above, guess)
    else => for i in 0..row.size {
      (left, corner) = if i >= pixel_size {
        (row[i - pixel_size], above[i - pixel_size])
      } else {
        (0, 0)
      }

      row[i] +%= guess(left, above[i], corner)
    }
  }
}

// The same for the usual sizes, with the last pixel in registers.
inline fn add_pixel_guesses<size>(edit row: [u8], above: [u8], guess: fn(u8, u8, u8) -> u8) {
  var left = [u8(0); size], corner = [u8(0); size]
  for x in 0..row.size / size {
    edit pixel = row.chunk(x, size)
    over = above.chunk(x, size)
    for k in 0..size {
      left[k] = pixel[k] +% guess(left[k], over[k], corner[k])
      (pixel[k], corner[k]) = (left[k], over[k])
    }
  }
}

// Returns whichever is nearest to `left + above - corner`, with no branch.
inline fn paeth(left: u8, above: u8, corner: u8) -> u8 {
  (rise, run) = (i32(above) - i32(corner), i32(left) - i32(corner))
  (to_left, to_above, to_corner) = (rise.abs(), run.abs(), (rise + run).abs())
  other = pick(to_corner < to_above, corner, above)
  pick(min(to_above, to_corner) < to_left, other, left)
}

inline fn pick(is_first: Bool, first: u8, second: u8) -> u8 {
  second ^ ((first ^ second) & (0 -% u8(is_first)))
}

// If a pixel is one sample of up to 8 bits, returns the color of each, or none if it has none.
fn Chunks.color_table(self) -> List<Color?> {
  if @header.layout.channels > 1 or @header.depth > 8 { return [] }
  List.filled_by(1 << @header.depth, sample => {
    @color([u8(sample << (8 - @header.depth))], 0) catch _ { return none }
  })
}

// Turns a row of the file into red, green and blue.
simd fn Chunks.convert(self, row: [u8], colors: [Color?], edit pixels: [u8]) fails Problem {
  (layout, depth) = (@header.layout, @header.depth)
  if layout is :rgb and depth == 8 and @transparency.is_empty() {
    pixels.copy_from(row)
  } else if layout is :rgb_alpha and depth == 8 {
    paint_by(edit pixels, x => {
      [red, green, blue, opacity] = row.chunk(x, 4) else panic("a chunk has its size")
      on_white([Int(red), Int(green), Int(blue)], Int(opacity), 255)
    })
  } else if not colors.is_empty() {
    paint_by(edit pixels, x => colors[sample_at(row, x, depth)] else fail Problem.damaged)
  } else {
    paint_by(edit pixels, x => @color(row, x))
  }
}

inline fn paint_by<E>(edit pixels: [u8], color_at: fn(Size) -> Color fails E) {
  for x in 0..pixels.size / 3 { pixels.chunk(x, 3).copy_from(color_at(x)) }
}

fn Chunks.color(self, row: [u8], column: Size) -> Color fails Problem {
  channels = @header.layout.channels
  full = (1 << @header.depth) - 1
  var samples = [0; 4]
  for k in 0..channels {
    samples[k] = sample_at(row, column * channels + k, @header.depth)
  }

  // Without an alpha channel or a palette, the transparency chunk names one color that's clear.
  is_clear = @transparency.size == 2 * channels
    and samples[..channels] == @transparency.chunks(2).map(pair => Int(pair.load_be16(0)) & full)
  opacity = if is_clear { 0 } else { full }

  [first, second, third, fourth] = samples
  match @header.layout {
    :gray => on_white([first; 3], opacity, full)
    :rgb => on_white([first, second, third], opacity, full)
    :gray_alpha => on_white([first; 3], second, full)
    :rgb_alpha => on_white([first, second, third], fourth, full)
    :indexed => {
      [red, green, blue] = @palette.slice(3 * first, 3 * first + 3) else fail Problem.damaged
      on_white([Int(red), Int(green), Int(blue)], Int(@transparency.get(first) else 255), 255)
    }
  }
}

inline fn sample_at(row: [u8], index: Size, depth: Depth) -> Int {
  if depth == 16 { return Int(row.load_be16(2 * index)) }
  bit = index * depth
  (Int(row[bit / 8]) >> (8 - depth - bit % 8)) & ((1 << depth) - 1)
}

// The samples and the opacity run from 0 to `full`.
inline fn on_white(samples: [Int; 3], opacity: Int, full: Int) -> Color {
  if full == 255 and opacity == full { return [u8(samples[0]), u8(samples[1]), u8(samples[2])] }
  var color = picture.white
  for channel in 0..3 {
    blended = samples[channel] * opacity + full * (full - opacity)
    color[channel] = u8((255 * blended + full * full / 2) / (full * full))
  }

  color
}
