// Paints over a picture's essential and inked pixels, in the colors around them. Those pixels go on
// top in the end, so the search aims for this background, and wastes nothing on what they hide.
import ./cover { hidden_by }
import ./layer { Layer }
import ./picture { Color, Picture, white }

// Enough to smooth hidden pixels, since they start from a good guess.
const sweeps = 4

pub type Background {
  pub readonly original: read Picture,
  // a copy of each row that has a hidden pixel, and nothing for the others
  painted: List<List<u8>>,
}

pub fn Background.of(
  original: read Picture,
  marked: [Size],
  inked: Layer = Layer.empty(),
) -> Background {
  from original

  if marked.is_empty() and inked.is_empty() { return Background.unpainted(original) }
  is_hidden = hidden_by(original, marked, inked)
  Background.under(original, is_hidden, paper_of(original, is_hidden))
}

// Has `paint` change a copy of each row that has a hidden pixel. It's given the row's number, and
// which of its pixels are hidden.
pub inline fn Background.painted_by(
  original: read Picture,
  is_hidden: [Bool],
  paint: fn(Size, [Bool], edit [u8]),
) -> Background {
  from original

  var background = Background.unpainted(original)
  for y, edit row in background.painted {
    hidden = is_hidden.chunk(y, original.width)
    if not hidden.has(true) { continue }
    row.extend(original.row(y))
    paint(y, hidden, edit row)
  }

  background
}

fn Background.unpainted(original: read Picture) -> Background {
  from original

  Background { original, painted: List.filled(original.height, []) }
}

// Returns the median red, green and blue of the pixels that show. On a page, that's the paper.
pub fn paper_of(original: Picture, is_hidden: [Bool]) -> Color {
  var counts = [[0; 256]; 3], total = 0
  for position in 0..is_hidden.size {
    if is_hidden[position] { continue }
    for channel, sample in original.color(position) { counts[channel][sample] += 1 }
    total += 1
  }

  var paper = [u8(0); 3]
  for channel, edit median in paper {
    var up_to_it = counts[channel][0]
    while 2 * up_to_it < total {
      median += 1
      up_to_it += counts[channel][median]
    }
  }

  paper
}

// A few sweeps can't cross a wide area, and any streaks that were left there would attract kept
// pixels. So each hidden pixel starts from the background at half the size. That has what's nearest
// to the paper in each square of four, so that a bar which touches the area isn't carried across
// it.
fn Background.under(original: read Picture, is_hidden: [Bool], paper: Color) -> Background {
  from original

  if not is_hidden.has(true) or original.pixel_count() == 1 {
    return Background.unpainted(original)
  }

  (half, is_half_hidden) = halved(original, is_hidden, paper)
  coarse = Background.under(half, is_half_hidden, paper)
  var background = Background.painted_by(original, is_hidden, (y, hidden, edit row) => {
    guesses = coarse.row(y / 2)
    for x in 0..hidden.size {
      if hidden[x] { row.chunk(x, 3).copy_from(guesses.chunk(x / 2, 3)) }
    }
  })

  for _ in 0..sweeps { background.smooth(is_hidden) }
  background
}

// Returns the picture at half the size, and which of its pixels are hidden.
fn halved(original: Picture, is_hidden: [Bool], paper: Color) -> (Picture, List<Bool>) {
  var half = Picture.filled(original.width.ceil_div(2), original.height.ceil_div(2), white)
  var is_half_hidden = List.filled(half.pixel_count(), true)
  for y in 0..original.height {
    for x in 0..original.width {
      (position, square) = (y * original.width + x, y / 2 * half.width + x / 2)
      if is_hidden[position] { continue }
      color = original.color(position)
      other = if is_half_hidden[square] { color } else { half.color(square) }
      half.paint(square, nearest_between(color, other, paper))
      is_half_hidden[square] = false
    }
  }

  (half, is_half_hidden)
}

// Returns the color between these two that's nearest to the paper.
fn nearest_between(one: Color, other: Color, paper: Color) -> Color {
  var nearest = paper
  for channel, edit sample in nearest {
    sample = sample.clamp(min(one[channel], other[channel]), max(one[channel], other[channel]))
  }

  nearest
}

// Gives each hidden pixel in turn the average of its neighbors.
fn Background.smooth(edit self, is_hidden: [Bool]) {
  for y in 0..@original.height {
    if @painted[y].is_empty() { continue }
    var row = replace(edit @painted[y], [])
    above: [u8] = if y > 0 { @row(y - 1) } else { [] }
    below: [u8] = if y + 1 < @original.height { @row(y + 1) } else { [] }
    smooth_row(edit row, above, below, is_hidden.chunk(y, @original.width))
    @painted[y] = row
  }
}

// A row that's outside the picture is empty.
fn smooth_row(edit row: [u8], above: [u8], below: [u8], is_hidden: [Bool]) {
  for x in 0..is_hidden.size {
    if not is_hidden[x] { continue }
    for i in 3 * x..3 * x + 3 {
      var sum = u32(0), count = u32(0)
      for neighbor in [row.get(i - 3), row.get(i + 3), above.get(i), below.get(i)] {
        sum += neighbor else continue
        count += 1
      }

      row[i] = u8(if count == 4 { (sum + 2) / 4 } else { (sum + count / 2) / count })
    }
  }
}

pub fn Background.row(self, y: Size) -> [u8] {
  if @painted[y].is_empty() { @original.row(y) } else { @painted[y] }
}
