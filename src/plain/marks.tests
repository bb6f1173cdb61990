// The teacher's two ways to mark pixels as essential: rectangles, and a painted mask.
import ../picture { Color, Picture, white }
import ./spread { each_neighbor }

// Enough to smooth hidden pixels, since they start from a good guess.
const sweeps = 4

// Written as X,Y for one pixel, or as X,Y,WIDTH,HEIGHT. The top left pixel is 0,0.
pub data Area { left: Size, top: Size, width: Size, height: Size } where width > 0 and height > 0

pub Area is Shown {
  fn text(self) -> Text { "{@left},{@top},{@width},{@height}" }
}

pub Area is FromText {
  misfit = "must be X,Y or X,Y,WIDTH,HEIGHT"

  fn read(text: Str) -> Area? {
    var numbers = List<Size>()
    for part in text.split(',') { numbers.push(try Size.of(try part.parse_digits(10))) }
    match numbers {
      [left, top] => Area { left, top, width: 1, height: 1 }
      [left, top, width, height] if width > 0 and height > 0 => Area { left, top, width, height }
      else => none
    }
  }
}

pub type Problem = outside(Area) | mask_size | blank_mask

pub fn Problem.message(self) -> Text {
  match self {
    :outside(area) => "the essential area {area} isn't all inside the picture"
    :mask_size => "the mask isn't the same size as the picture"
    :blank_mask => "the mask marks no pixel, since white and clear don't count as marks"
  }
}

// Returns, in order, the position of each pixel that's in an area or isn't white in the mask.
pub fn positions(original: Picture, areas: [Area], mask: Picture?) -> List<Size> fails Problem {
  var is_marked = List.filled(original.pixel_count(), false)
  if mask is some(painted) {
    if painted.width != original.width or painted.height != original.height { fail :mask_size }
    for position in 0..is_marked.size { is_marked[position] = painted.color(position) != white }
    if not is_marked.has(true) { fail :blank_mask }
  }

  for area in areas {
    if area.left + area.width > original.width or area.top + area.height > original.height {
      fail :outside(area)
    }

    for y in area.top..area.top + area.height {
      is_marked[y * original.width + area.left..][..area.width].fill(true)
    }
  }

  var marked = List<Size>()
  for position in 0..is_marked.size {
    if is_marked[position] { marked.push(position) }
  }

  marked
}

// Returns the picture with its marked and inked pixels painted over in the colors around them.
// Those go on top in the end, so the search aims for this, and wastes nothing on what they hide.
pub fn background(original: Picture, marked: [Size], inked: [Color?] = []) -> Picture {
  is_hidden = hidden_by(original, marked, inked)
  under(original, is_hidden, paper_of(original, is_hidden))
}

// The same in flat colors, and the paper's color. A hidden pixel gets the color that shows on both
// its left and its right, or else the paper's.
pub fn flat_background(original: Picture, marked: [Size], inked: [Color?]) -> (Picture, Color) {
  is_hidden = hidden_by(original, marked, inked)
  paper = paper_of(original, is_hidden)
  var painted = original
  for position in 0..is_hidden.size {
    if not is_hidden[position] { continue }
    row = List<Size>.filled_by(original.width, x => position - position % original.width + x)
    left = row.last_where(at => at < position and not is_hidden[at]).map(at => original.color(at))
    right = row.first_where(at => at > position and not is_hidden[at]).map(at => original.color(at))
    painted.paint(position, if left == right { left else paper } else { paper })
  }

  (painted, paper)
}

fn hidden_by(original: Picture, marked: [Size], inked: [Color?]) -> List<Bool> {
  var is_hidden = List.filled_by(original.pixel_count(), at => inked.get(at) is some(some(_)))
  for position in marked { is_hidden[position] = true }
  is_hidden
}

// The paper has the median red, green and blue of the pixels that show.
fn paper_of(original: Picture, is_hidden: [Bool]) -> Color {
  shown = List<Size>.filled_by(is_hidden.size, at => at).filter(at => not is_hidden[at])
  var paper = white
  for channel, edit sample in paper {
    samples = shown.map(at => original.color(at)[channel]).sorted()
    sample = samples.get((samples.size - 1) / 2) else 0
  }

  paper
}

// Each hidden pixel starts from the background at half the size. For each square of four, that has
// the paper, but no darker or lighter than the pixels that show there.
fn under(original: Picture, is_hidden: [Bool], paper: Color) -> Picture {
  if is_hidden.size == 1 { return original }

  (width, half_width) = (original.width, original.width.ceil_div(2))
  squares = List.filled_by(is_hidden.size, at => at / width / 2 * half_width + at % width / 2)
  var half = Picture.filled(half_width, original.height.ceil_div(2), white)
  var shown = List.filled(half.pixel_count(), List<Color>())
  for position, square in squares {
    if not is_hidden[position] { shown[square].push(original.color(position)) }
  }

  for square, colors in shown {
    if colors.is_empty() { continue }
    for channel in 0..3 {
      samples = colors.map(color => color[channel]).sorted()
      half.samples[3 * square + channel] =
        paper[channel].clamp(samples[0], samples[samples.size - 1])
    }
  }

  coarse = under(half, shown.map(colors => colors.is_empty()), paper)
  hidden = List<Size>.filled_by(is_hidden.size, at => at).filter(at => is_hidden[at])
  var painted = original
  for position in hidden { painted.paint(position, coarse.color(squares[position])) }
  smoothed(painted, hidden)
}

fn smoothed(take painted: Picture, hidden: [Size]) -> Picture {
  for _ in 0..sweeps {
    for position in hidden {
      var sums = [0; 3], count = 0
      each_neighbor(position, painted.width, painted.pixel_count(), neighbor => {
        for channel, sample in painted.color(neighbor) { sums[channel] += sample }
        count += 1
      })

      if count == 0 { continue }
      var average = white
      for channel, sum in sums { average[channel] = u8((sum + count / 2) / count) }
      painted.paint(position, average)
    }
  }

  painted
}
