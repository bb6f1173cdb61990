// The teacher's two ways to mark pixels as essential: rectangles, and painted masks.
import ./layer { Layer, Stroke }
import ./picture { Color, Picture, white }

// Enough to smooth hidden pixels, since they start from a good guess.
const sweeps = 4

// Written as X,Y for one pixel, or as X,Y,WIDTH,HEIGHT. The top left pixel is 0,0.
pub data Area { left: Size, top: Size, width: Size, height: Size } where width > 0 and height > 0

pub Area is Shown {
  fn text(self) -> Text { "{@left},{@top},{@width},{@height}" }
}

pub Area is FromText {
  misfit = "must be X,Y or X,Y,WIDTH,HEIGHT"

  fn read(text: Str) -> Area? {
    var numbers = List<Size>()
    for part in text.split(',') { numbers.push(try Size.of(try part.parse_digits(10))) }
    match numbers {
      [left, top] => Area { left, top, width: 1, height: 1 }
      [left, top, width, height] if width > 0 and height > 0 => Area { left, top, width, height }
      else => none
    }
  }
}

pub type Problem = outside(Area) | mask_size | blank_mask(index: Size)

pub fn Problem.message(self, mask_names: [Text]) -> Text {
  match self {
    :outside(area) => "the essential area {area} isn't all inside the picture"
    :mask_size => "the mask isn't the same size as the picture"
    :blank_mask(index) =>
      "the mask {mask_names[index]} marks no pixel, since white and clear don't count as marks"
  }
}

// Whether the teacher marked this pixel: it's in an area, or it isn't white in a mask.
pub spec fn is_essential(areas: [Area], masks: [Picture], x: Int, y: Int) -> Bool {
  (any area in areas { covers(area, x, y) })
    or (any mask in masks { is_painted(mask.samples, y * mask.width + x) })
}

spec fn covers(area: Area, x: Int, y: Int) -> Bool {
  area.left <= x < area.left + area.width and area.top <= y < area.top + area.height
}

spec fn is_painted(samples: [u8], position: Int) -> Bool {
  0 <= 3 * position < samples.size - 2
    and (samples[3 * position] != 255
      or samples[3 * position + 1] != 255
      or samples[3 * position + 2] != 255)
}

// A mask with no paint that shows isn't what the teacher meant to give.
spec fn has_paint(mask: Picture) -> Bool {
  any position in 0..mask.width * mask.height { is_painted(mask.samples, position) }
}

// The position of every essential pixel before `end`, in order.
pub spec fn essential_positions(areas: [Area], masks: [Picture], width: Int, end: Int) -> [Int] {
  require width > 0

  range_list(0, end).filter(at => is_essential(areas, masks, at % width, at / width))
}

// No pixel that the teacher marked is left out of that list.
pub proof fn no_mark_is_lost(original: Picture, areas: [Area], masks: [Picture], x: Size, y: Size) {
  require x < original.width, y < original.height, is_essential(areas, masks, x, y)
  claim essential_positions(areas, masks, original.width, original.width * original.height)
    .has(y * original.width + x)

  spec at = y * original.width + x
  prove range_list(0, original.width * original.height)[at] == at
}

// Whether every area is inside the picture, and every mask is the same size.
pub spec fn marks_fit(original: Picture, areas: [Area], masks: [Picture]) -> Bool {
  (every area in areas {
    area.left + area.width <= original.width and area.top + area.height <= original.height
  })
    and every mask in masks {
      mask.width == original.width and mask.height == original.height
    }
}

pub fn positions(original: Picture, areas: [Area], masks: [Picture]) -> List<Size> fails Problem {
  claim succeeds == (marks_fit(original, areas, masks) and every mask in masks { has_paint(mask) })
  claim if succeeds {
    result == essential_positions(areas, masks, original.width, original.width * original.height)
  }

  if masks.any(mask => mask.width != original.width or mask.height != original.height) {
    fail :mask_size
  }

  for area in areas {
    if area.left + area.width > original.width or area.top + area.height > original.height {
      fail :outside(area)
    }
  }

  if masks.find_where(mask => is_blank(mask)) is some(index) { fail :blank_mask(index) }

  var marked = List<Size>(), is_marked = List.filled(original.width, false)
  blank = white.repeat(original.width)
  spec width = original.width
  for y in 0..original.height {
    invariant is_marked.size == width
    invariant marked == essential_positions(areas, masks, width, width * y)

    mark_row(areas, masks, blank, y, edit is_marked)
    prove every at in width * y..width * y + width {
      at % width == at - width * y and at / width == y
    }

    if not is_marked.has(true) {
      prove every end in width * y..width * y + width + 1 {
        marked == essential_positions(areas, masks, width, end)
      }

      continue
    }

    for x in 0..is_marked.size {
      invariant marked == essential_positions(areas, masks, width, width * y + x)

      if is_marked[x] { marked.push(y * original.width + x) }
    }
  }

  marked
}

fn is_blank(mask: Picture) -> Bool {
  claim result == not has_paint(mask)

  for position in 0..mask.pixel_count() {
    if mask.color(position) != white { return false }
  }

  true
}

// `blank` is a white row, since most of a mask's rows can be passed over whole.
fn mark_row(areas: [Area], masks: [Picture], blank: [u8], y: Size, edit is_marked: [Bool]) {
  proved require every sample in blank { sample == 255 }
  proved require every mask in masks { mask.width == is_marked.size }
  claim every x in 0..is_marked.size { is_marked[x] == is_essential(areas, masks, x, y) }

  is_marked.fill(false)
  for mask in masks {
    if mask.row(y) == blank { continue }
    for x in 0..is_marked.size {
      if mask.color(y * mask.width + x) != white { is_marked[x] = true }
    }
  }

  for area in areas {
    if area.top <= y < area.top + area.height { is_marked[area.left..][..area.width].fill(true) }
  }
}

// A picture with its marked and inked pixels painted over in the colors around them. Those go on
// top in the end, so the search aims for this, and wastes nothing on what they hide.
pub type Background {
  pub readonly original: read Picture,
  // a copy of each row that has such a pixel, and nothing for the others
  painted: List<List<u8>>,
}

pub fn Background.of(
  original: read Picture,
  marked: [Size],
  inked: Layer = Layer.empty(),
) -> Background {
  from original

  if marked.is_empty() and inked.is_empty() { return Background.unpainted(original) }
  is_hidden = hidden_by(original, marked, inked)
  Background.under(original, is_hidden, paper_of(original, is_hidden))
}

// The same in flat colors, which add few edges to trace, and the paper's color. Each hidden stretch
// of a row gets the color that's at both its ends, or else the paper's.
pub fn Background.flat(
  original: read Picture,
  marked: [Size],
  inked: Layer,
) -> (Background, Color) {
  from original

  is_hidden = hidden_by(original, marked, inked)
  var background = Background.unpainted(original)
  paper = paper_of(original, is_hidden)
  for y, edit row in background.painted {
    hidden = is_hidden.chunk(y, original.width)
    if not hidden.has(true) { continue }
    row.extend(original.row(y))
    var end: Size = 0
    while hidden[end..].find(true) is some(gap) {
      start = end + gap
      end = start + (hidden[start..].find(false) else hidden.size - start)
      is_between = start > 0 and end < hidden.size and row.chunk(start - 1, 3) == row.chunk(end, 3)
      color = if is_between { original.color(y * original.width + end) } else { paper }
      for x in start..end { row.chunk(x, 3).copy_from(color) }
    }
  }

  (background, paper)
}

fn Background.unpainted(original: read Picture) -> Background {
  from original

  Background { original, painted: List.filled(original.height, []) }
}

// Whether the pixel at this position is essential or inked.
pub spec fn is_covered(width: Int, marked: [Size], inked: Layer, at: Int) -> Bool {
  marked.has(at) or is_inked(width, inked.rows, at)
}

spec fn is_inked(width: Int, rows: [List<Stroke>], at: Int) -> Bool {
  any y, row in rows { is_stroked(row, at - y * width) }
}

spec fn is_stroked(strokes: [Stroke], x: Int) -> Bool {
  any stroke in strokes { stroke.start <= x < stroke.end }
}

pub fn hidden_by(original: Picture, marked: [Size], inked: Layer) -> List<Bool> {
  claim result.size == original.width * original.height
  claim every at, is_hidden in result { is_hidden == is_covered(original.width, marked, inked, at) }

  var is_hidden = List.filled(original.pixel_count(), false)
  for done, position in marked {
    invariant every at, is_set in is_hidden { is_set == marked[..done].has(at) }

    is_hidden[position] = true
  }

  for y, row in inked.rows {
    spec before = is_hidden
    for done, stroke in row {
      invariant is_hidden.size == before.size and every at, is_set in is_hidden {
        is_set == (before[at] or is_stroked(row[..done], at - y * original.width))
      }

      is_hidden.chunk(y, original.width)[stroke.start..stroke.end].fill(true)
    }
  }

  is_hidden
}

// Returns the median red, green and blue of the pixels that show. On a page, that's the paper.
fn paper_of(original: Picture, is_hidden: [Bool]) -> Color {
  var counts = [[0; 256]; 3], total = 0
  for position in 0..is_hidden.size {
    if is_hidden[position] { continue }
    for channel, sample in original.color(position) { counts[channel][sample] += 1 }
    total += 1
  }

  var paper = [u8(0); 3]
  for channel, edit median in paper {
    var up_to_it = counts[channel][0]
    while 2 * up_to_it < total {
      median += 1
      up_to_it += counts[channel][median]
    }
  }

  paper
}

// A few sweeps can't cross a wide area, and any streaks that were left there would attract kept
// pixels. So each hidden pixel starts from the background at half the size. That has what's nearest
// to the paper in each square of four, so that a bar which touches the area isn't carried across
// it.
fn Background.under(original: read Picture, is_hidden: [Bool], paper: Color) -> Background {
  from original

  var background = Background.unpainted(original)
  if not is_hidden.has(true) or original.pixel_count() == 1 { return background }

  (half, is_half_hidden) = halved(original, is_hidden, paper)
  coarse = Background.under(half, is_half_hidden, paper)
  for y, edit row in background.painted {
    hidden = is_hidden.chunk(y, original.width)
    if not hidden.has(true) { continue }
    row.extend(original.row(y))
    guesses = coarse.row(y / 2)
    for x in 0..hidden.size {
      if hidden[x] { row.chunk(x, 3).copy_from(guesses.chunk(x / 2, 3)) }
    }
  }

  for _ in 0..sweeps { background.smooth(is_hidden) }
  background
}

// Returns the picture at half the size, and which of its pixels are hidden.
fn halved(original: Picture, is_hidden: [Bool], paper: Color) -> (Picture, List<Bool>) {
  var half = Picture.filled(original.width.ceil_div(2), original.height.ceil_div(2), white)
  var is_half_hidden = List.filled(half.pixel_count(), true)
  for y in 0..original.height {
    for x in 0..original.width {
      (position, square) = (y * original.width + x, y / 2 * half.width + x / 2)
      if is_hidden[position] { continue }
      color = original.color(position)
      other = if is_half_hidden[square] { color } else { half.color(square) }
      half.paint(square, nearest_between(color, other, paper))
      is_half_hidden[square] = false
    }
  }

  (half, is_half_hidden)
}

// Returns the color between these two that's nearest to the paper.
fn nearest_between(one: Color, other: Color, paper: Color) -> Color {
  var nearest = paper
  for channel, edit sample in nearest {
    sample = sample.clamp(min(one[channel], other[channel]), max(one[channel], other[channel]))
  }

  nearest
}

// Gives each hidden pixel in turn the average of its neighbors.
fn Background.smooth(edit self, is_hidden: [Bool]) {
  for y in 0..@original.height {
    if @painted[y].is_empty() { continue }
    var row = replace(edit @painted[y], [])
    above: [u8] = if y > 0 { @row(y - 1) } else { [] }
    below: [u8] = if y + 1 < @original.height { @row(y + 1) } else { [] }
    smooth_row(edit row, above, below, is_hidden.chunk(y, @original.width))
    @painted[y] = row
  }
}

// A row that's outside the picture is empty.
fn smooth_row(edit row: [u8], above: [u8], below: [u8], is_hidden: [Bool]) {
  for x in 0..is_hidden.size {
    if not is_hidden[x] { continue }
    for i in 3 * x..3 * x + 3 {
      var sum = u32(0), count = u32(0)
      for neighbor in [row.get(i - 3), row.get(i + 3), above.get(i), below.get(i)] {
        sum += neighbor else continue
        count += 1
      }

      row[i] = u8(if count == 4 { (sum + 2) / 4 } else { (sum + count / 2) / count })
    }
  }
}

pub fn Background.row(self, y: Size) -> [u8] {
  if @painted[y].is_empty() { @original.row(y) } else { @painted[y] }
}
