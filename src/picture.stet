// A picture in memory, and how far one picture is from another.
import cpu/simd512

// A file of a few bytes can describe a picture of any size, so this bounds the decoder's memory.
pub const max_side = 8192

pub type Side = Int where 1 <= it <= max_side

// Red, green and blue.
pub type Color = [u8; 3]

pub const white: Color = [255, 255, 255]

pub fn is_gray(color: Color) -> Bool {
  claim result == (color == [color[0]; 3])

  color[0] == color[1] == color[2]
}

// The samples are each pixel's red, green and blue, row by row from the top left. A pixel's
// position is `y * width + x`.
pub data Picture { width: Size, height: Size, samples: List<u8> }
  where width > 0 and height > 0 and samples.size == 3 * width * height

pub fn Picture.filled(width: Size, height: Size, color: Color) -> Picture {
  Picture { width, height, samples: color.repeat(width * height) }
}

pub fn Picture.pixel_count(self) -> Size { @samples.size / 3 }

// Whether it's of a size that's promised a tracing, and a lattice of every pixel. The claims take
// the size from here, and not from the limits in the code that they check.
pub spec fn Picture.is_small_enough_for_details(self) -> Bool { @width * @height <= 2048 * 2048 }

pub fn Picture.color(self, position: Size) -> Color {
  [@samples[3 * position], @samples[3 * position + 1], @samples[3 * position + 2]]
}

// The same for claims, with white outside the picture.
pub spec fn Picture.color_at(self, position: Int) -> Color {
  if not (0 <= 3 * position < @samples.size - 2) { return white }
  [@samples[3 * position], @samples[3 * position + 1], @samples[3 * position + 2]]
}

pub fn Picture.paint(edit self, position: Size, color: Color) {
  for channel in 0..3 { @samples[3 * position + channel] = color[channel] }
}

pub fn Picture.row(self, y: Size) -> [u8] { @samples.chunk(y, 3 * @width) }

// The sum of the squared differences between two pictures' samples.
pub spec fn exact_error(first: [u8], second: [u8]) -> Int {
  range_list(0, min(first.size, second.size)).sum(i => squared_difference(first[i], second[i]))
}

spec fn squared_difference(first: Int, second: Int) -> Int { (first - second) * (first - second) }

// No wrong sample goes uncounted, or makes up for another.
pub proof fn only_a_copy_has_no_error(first: [u8], second: [u8]) {
  require first.size == second.size
  claim exact_error(first, second) >= 0
  claim (exact_error(first, second) == 0) == (first == second)
}

// An error can be measured a piece at a time.
pub proof fn errors_add_up(first: [u8], second: [u8], start: Int, end: Int) {
  require 0 <= start <= end <= min(first.size, second.size)
  claim exact_error(first[..end], second[..end])
    == exact_error(first[..start], second[..start])
      + exact_error(first[start..end], second[start..end])
}

pub simd fn squared_error(first: [u8], second: [u8]) -> Int {
  require first.size == second.size
  claim result == exact_error(first, second)

  simd512.enable()

  // A block's total fits in 32 bits, so a vector has twice the lanes that it would with Ints.
  block_size = 1 << 15
  var total = 0
  for start in 0..first.size by block_size {
    invariant total == exact_error(first[..start], second[..start])

    end = min(start + block_size, first.size)
    these = first[start..end]
    those = second[start..end]
    var block_total = i32(0)
    for i in 0..these.size {
      invariant 0 <= block_total <= 255 * 255 * i
      invariant block_total == exact_error(these[..i], those[..i])

      difference = i32(these[i]) - i32(those[i])
      block_total +%= difference * difference
    }

    total += block_total
  }

  total
}
