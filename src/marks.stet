// The teacher's two ways to mark pixels as essential: rectangles, and painted masks.
import ./picture { Picture, white }

// Written as X,Y for one pixel, or as X,Y,WIDTH,HEIGHT. The top left pixel is 0,0.
pub data Area { left: Size, top: Size, width: Size, height: Size } where width > 0 and height > 0

pub Area is Shown {
  fn text(self) -> Text { "{@left},{@top},{@width},{@height}" }
}

pub Area is FromText {
  misfit = "must be X,Y or X,Y,WIDTH,HEIGHT"

  fn read(text: Str) -> Area? {
    var numbers = List<Size>()
    for part in text.split(',') { numbers.push(try Size.of(try part.parse_digits(10))) }
    match numbers {
      [left, top] => Area { left, top, width: 1, height: 1 }
      [left, top, width, height] if width > 0 and height > 0 => Area { left, top, width, height }
      else => none
    }
  }
}

pub type Problem = outside(Area) | mask_size | blank_mask(index: Size)

pub fn Problem.message(self, mask_names: [Text]) -> Text {
  match self {
    :outside(area) => "the essential area {area} isn't all inside the picture"
    :mask_size => "the mask isn't the same size as the picture"
    :blank_mask(index) =>
      "the mask {mask_names[index]} marks no pixel, since white and clear don't count as marks"
  }
}

// Whether the teacher marked this pixel: it's in an area, or it isn't white in a mask.
pub spec fn is_essential(areas: [Area], masks: [Picture], x: Int, y: Int) -> Bool {
  (any area in areas { covers(area, x, y) })
    or (any mask in masks { is_painted(mask.samples, y * mask.width + x) })
}

spec fn covers(area: Area, x: Int, y: Int) -> Bool {
  area.left <= x < area.left + area.width and area.top <= y < area.top + area.height
}

spec fn is_painted(samples: [u8], position: Int) -> Bool {
  0 <= 3 * position < samples.size - 2
    and (samples[3 * position] != 255
      or samples[3 * position + 1] != 255
      or samples[3 * position + 2] != 255)
}

// A mask with no paint that shows isn't what the teacher meant to give.
spec fn has_paint(mask: Picture) -> Bool {
  any position in 0..mask.width * mask.height { is_painted(mask.samples, position) }
}

// The position of every essential pixel before `end`, in order.
pub spec fn essential_positions(areas: [Area], masks: [Picture], width: Int, end: Int) -> [Int] {
  require width > 0

  range_list(0, end).filter(at => is_essential(areas, masks, at % width, at / width))
}

// No pixel that the teacher marked is left out of that list.
pub proof fn no_mark_is_lost(original: Picture, areas: [Area], masks: [Picture], x: Size, y: Size) {
  require x < original.width, y < original.height, is_essential(areas, masks, x, y)
  claim essential_positions(areas, masks, original.width, original.width * original.height)
    .has(y * original.width + x)

  spec at = y * original.width + x
  prove range_list(0, original.width * original.height)[at] == at
}

// Whether every area is inside the picture, and every mask is the same size.
pub spec fn marks_fit(original: Picture, areas: [Area], masks: [Picture]) -> Bool {
  (every area in areas {
    area.left + area.width <= original.width and area.top + area.height <= original.height
  })
    and every mask in masks {
      mask.width == original.width and mask.height == original.height
    }
}

pub fn positions(original: Picture, areas: [Area], masks: [Picture]) -> List<Size> fails Problem {
  claim succeeds == (marks_fit(original, areas, masks) and every mask in masks { has_paint(mask) })
  claim if succeeds {
    result == essential_positions(areas, masks, original.width, original.width * original.height)
  }

  if masks.any(mask => mask.width != original.width or mask.height != original.height) {
    fail :mask_size
  }

  for area in areas {
    if area.left + area.width > original.width or area.top + area.height > original.height {
      fail :outside(area)
    }
  }

  if masks.find_where(mask => is_blank(mask)) is some(index) { fail :blank_mask(index) }

  var marked = List<Size>(), is_marked = List.filled(original.width, false)
  blank = white.repeat(original.width)
  spec width = original.width
  for y in 0..original.height {
    invariant is_marked.size == width
    invariant marked == essential_positions(areas, masks, width, width * y)

    mark_row(areas, masks, blank, y, edit is_marked)
    prove every at in width * y..width * y + width {
      at % width == at - width * y and at / width == y
    }

    if not is_marked.has(true) {
      prove every end in width * y..width * y + width + 1 {
        marked == essential_positions(areas, masks, width, end)
      }

      continue
    }

    for x in 0..is_marked.size {
      invariant marked == essential_positions(areas, masks, width, width * y + x)

      if is_marked[x] { marked.push(y * original.width + x) }
    }
  }

  marked
}

fn is_blank(mask: Picture) -> Bool {
  claim result == not has_paint(mask)

  for position in 0..mask.pixel_count() {
    if mask.color(position) != white { return false }
  }

  true
}

// `blank` is a white row, since most of a mask's rows can be passed over whole.
fn mark_row(areas: [Area], masks: [Picture], blank: [u8], y: Size, edit is_marked: [Bool]) {
  proved require every sample in blank { sample == 255 }
  proved require every mask in masks { mask.width == is_marked.size }
  claim every x in 0..is_marked.size { is_marked[x] == is_essential(areas, masks, x, y) }

  is_marked.fill(false)
  for mask in masks {
    if mask.row(y) == blank { continue }
    for x in 0..is_marked.size {
      if mask.color(y * mask.width + x) != white { is_marked[x] = true }
    }
  }

  for area in areas {
    if area.top <= y < area.top + area.height { is_marked[area.left..][..area.width].fill(true) }
  }
}
