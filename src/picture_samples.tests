// Small pictures, for the tests of several modules.
import random { Rng }
import ./picture { Color, Picture }

// A yellow sun in a sky that fades toward green ground.
pub fn landscape(width: Size, height: Size) -> Picture {
  var drawn = Picture.filled(width, height, [60, 150, 70])
  for y in 0..3 * height / 4 {
    for x in 0..width {
      is_sun = (3 * x - width).pow(2) + (3 * y - height).pow(2) < min(width, height).pow(2) / 2
      sky: Color = [u8(80 + 160 * y / height), u8(150 + 100 * y / height), 240]
      drawn.paint(y * width + x, if is_sun { [255, 210, 40] } else { sky })
    }
  }

  drawn
}

pub fn noise(width: Size, height: Size, edit rng: Rng) -> Picture {
  Picture { width, height, samples: rng.bytes(3 * width * height) }
}
