// Turns a request gray, for the photocopier.
import codec
import ./judge { Request, is_faithful }
import ./picture { Color, Picture, is_gray }

// A color that has to reach the pupils exactly, and isn't gray.
pub type Clash = essential(x: Size, y: Size, color: Color) | ink(Color)

pub fn Clash.message(self) -> Text {
  match self {
    :essential(x, y, color) =>
      "--gray can't keep the essential pixel {x},{y} exactly, since {codec.hex(color)} isn't gray"
    :ink(color) => "--gray can't keep the ink {codec.hex(color)} exactly, since it isn't gray"
  }
}

// Whether this is the color's gray: its weighed average, to the nearest shade, with a half going
// up.
spec fn is_gray_of(shown: Color, color: Color) -> Bool {
  thousandths = 299 * Int(color[0]) + 587 * Int(color[1]) + 114 * Int(color[2])
  is_gray(shown) and -500 <= thousandths - 1000 * Int(shown[0]) < 500
}

spec fn is_gray_copy(turned: Picture, original: Picture) -> Bool {
  turned.width == original.width
    and turned.height == original.height
    and every position in 0..original.width * original.height {
      is_gray_of(turned.color_at(position), original.color_at(position))
    }
}

// Whether every pixel that has to be exact is gray already.
spec fn has_no_clash(request: Request) -> Bool {
  (every position in request.marked { is_gray(request.original.color_at(position)) })
    and every row in request.inked.rows {
      every stroke in row { is_gray(stroke.color) }
    }
}

// Whether `sent` asks for the gray picture, and otherwise for just what `asked` does.
pub spec fn is_in_gray(sent: Request, asked: Request) -> Bool {
  sent.is_gray
    and is_gray_copy(sent.original, asked.original)
    and (sent.budget, sent.marked, sent.inked) == (asked.budget, asked.marked, asked.inked)
    and has_no_clash(asked)
}

// Sending a picture in gray never changes a pixel that the teacher marked or inked.
pub proof fn no_exact_color_is_lost(sent: Request, asked: Request, restored: Picture) {
  require is_in_gray(sent, asked), is_faithful(restored, sent)
  claim is_faithful(restored, asked)
}

// Returns the same request for the gray picture. Its inks have taken their pixels already, by the
// colors that those had.
pub fn apply(take request: Request) -> Request fails Clash {
  claim succeeds == has_no_clash(old request)
  claim if succeeds { is_in_gray(result, old request) }

  width = request.original.width
  for position in request.marked {
    color = request.original.color(position)
    if not is_gray(color) { fail :essential(position % width, position / width, color) }
  }

  for row in request.inked.rows {
    for stroke in row {
      if not is_gray(stroke.color) { fail :ink(stroke.color) }
    }
  }

  Request { original, budget, marked, inked, .. } = take request
  Request { original: grayed(original), budget, marked, inked, is_gray: true }
}

fn gray_of(color: Color) -> Color {
  claim is_gray_of(result, color)
  claim if is_gray(color) { result == color }

  thousandths = 299 * Int(color[0]) + 587 * Int(color[1]) + 114 * Int(color[2])
  [u8((thousandths + 500) / 1000); 3]
}

fn grayed(take original: Picture) -> Picture {
  claim is_gray_copy(result, old original)

  var turned = original
  for position in 0..turned.pixel_count() {
    turned.paint(position, gray_of(turned.color(position)))
  }

  turned
}
