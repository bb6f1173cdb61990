// Layers as a color for each pixel, for the tests of several modules.
import ./layer { Layer, Stroke }
import ./picture { Color }

// A rectangle's left, top, width and height, and which of eight inks it's in, if any.
pub type Blot = (u8, u8, u8, u8, u8)

// Returns each pixel's ink. The blots wrap around the page's edges.
pub fn blotted(width: Size, height: Size, blots: [Blot]) -> List<Color?> {
  var pixels = List<Color?>.filled(width * height, none)
  for (left, top, across, down, kind) in blots {
    ink: Color? = if kind % 9 == 8 { none } else { [kind % 9 * 30, 7, 255 - kind % 9] }
    for y in Int(top)..=Int(top) + Int(down) % height {
      for x in Int(left)..=Int(left) + Int(across) % width {
        pixels[y % height * width + x % width] = ink
      }
    }
  }

  pixels
}

// Returns the positions that these blots cover, in order.
pub fn covered_by(width: Size, height: Size, blots: [Blot]) -> List<Size> {
  covering = blotted(width, height, blots)
  List<Size>.filled_by(covering.size, at => at).filter(at => covering[at] is not none)
}

pub fn layer_of(width: Size, pixels: [Color?]) -> Layer {
  var rows = List.filled(pixels.size / width, List<Stroke>())
  for position, ink in pixels {
    (color, x) = (ink else continue, u16(position % width))
    edit row = rows[position / width]
    if x == 0 or pixels[position - 1] != ink { row.push(Stroke { start: x, end: x, color }) }
    row[row.size - 1].end += 1
  }

  Layer.of(rows)
}

// Returns a layer of `count` pixels, given the position and the color of each.
pub fn dotted(width: Size, height: Size, count: Size, dot: fn(Size) -> (Size, Color)) -> Layer {
  var pixels = List<Color?>.filled(width * height, none)
  for i in 0..count {
    (position, color) = dot(i)
    pixels[position] = color
  }

  layer_of(width, pixels)
}
