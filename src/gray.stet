// Turns a picture gray, for the photocopier.
import ./picture { Color, Picture }

pub fn gray_of(color: Color) -> Color {
  thousandths = 299 * Int(color[0]) + 587 * Int(color[1]) + 114 * Int(color[2])
  [u8((thousandths + 500) / 1000); 3]
}

pub fn grayed(take original: Picture) -> Picture {
  var turned = original
  for position in 0..turned.pixel_count() {
    turned.paint(position, gray_of(turned.color(position)))
  }

  turned
}
