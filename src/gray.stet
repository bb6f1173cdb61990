// Turns a request gray, for the photocopier.
import codec
import ./judge { Request }
import ./picture { Color, Picture, is_gray }

// A color that has to reach the pupils exactly, and isn't gray.
pub type Clash = essential(x: Size, y: Size, color: Color) | ink(Color)

pub fn Clash.message(self) -> Text {
  match self {
    :essential(x, y, color) =>
      "--gray can't keep the essential pixel {x},{y} exactly, since {codec.hex(color)} isn't gray"
    :ink(color) => "--gray can't keep the ink {codec.hex(color)} exactly, since it isn't gray"
  }
}

// Returns the same request for the gray picture. Its inks have taken their pixels already, by the
// colors that those had.
pub fn apply(take request: Request) -> Request fails Clash {
  width = request.original.width
  for position in request.marked {
    color = request.original.color(position)
    if not is_gray(color) { fail :essential(position % width, position / width, color) }
  }

  for row in request.inking.rows {
    for stroke in row {
      if not is_gray(stroke.color) { fail :ink(stroke.color) }
    }
  }

  Request { original, budget, marked, inking, .. } = take request
  Request { original: grayed(original), budget, marked, inking, is_gray: true }
}

fn gray_of(color: Color) -> Color {
  thousandths = 299 * Int(color[0]) + 587 * Int(color[1]) + 114 * Int(color[2])
  [u8((thousandths + 500) / 1000); 3]
}

fn grayed(take original: Picture) -> Picture {
  var turned = original
  for position in 0..turned.pixel_count() {
    turned.paint(position, gray_of(turned.color(position)))
  }

  turned
}
