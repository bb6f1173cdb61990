// Paints over a picture's essential and inked pixels, in the colors around them.
import ../picture { Color, Picture, white }
import ./spread { each_neighbor }

// Enough to smooth hidden pixels, since they start from a good guess.
const sweeps = 4

pub fn background_of(original: Picture, marked: [Size], inked: [Color?] = []) -> Picture {
  is_hidden = hidden_by(original, marked, inked)
  under(original, is_hidden, paper_of(original, is_hidden))
}

pub fn hidden_by(original: Picture, marked: [Size], inked: [Color?]) -> List<Bool> {
  var is_hidden = List.filled_by(original.pixel_count(), at => inked.get(at) is some(some(_)))
  for position in marked { is_hidden[position] = true }
  is_hidden
}

// The paper has the median red, green and blue of the pixels that show.
pub fn paper_of(original: Picture, is_hidden: [Bool]) -> Color {
  shown = List<Size>.filled_by(is_hidden.size, at => at).filter(at => not is_hidden[at])
  var paper = white
  for channel, edit sample in paper {
    samples = shown.map(at => original.color(at)[channel]).sorted()
    sample = samples.get((samples.size - 1) / 2) else 0
  }

  paper
}

// Each hidden pixel starts from the background at half the size. For each square of four, that has
// the paper, but no darker or lighter than the pixels that show there.
fn under(original: Picture, is_hidden: [Bool], paper: Color) -> Picture {
  if is_hidden.size == 1 { return original }

  (width, half_width) = (original.width, original.width.ceil_div(2))
  squares = List.filled_by(is_hidden.size, at => at / width / 2 * half_width + at % width / 2)
  var half = Picture.filled(half_width, original.height.ceil_div(2), white)
  var shown = List.filled(half.pixel_count(), List<Color>())
  for position, square in squares {
    if not is_hidden[position] { shown[square].push(original.color(position)) }
  }

  for square, colors in shown {
    if colors.is_empty() { continue }
    for channel in 0..3 {
      samples = colors.map(color => color[channel]).sorted()
      half.samples[3 * square + channel] =
        paper[channel].clamp(samples[0], samples[samples.size - 1])
    }
  }

  coarse = under(half, shown.map(colors => colors.is_empty()), paper)
  hidden = List<Size>.filled_by(is_hidden.size, at => at).filter(at => is_hidden[at])
  var painted = original
  for position in hidden { painted.paint(position, coarse.color(squares[position])) }
  smoothed(painted, hidden)
}

fn smoothed(take painted: Picture, hidden: [Size]) -> Picture {
  for _ in 0..sweeps {
    for position in hidden {
      var sums = [0; 3], count = 0
      each_neighbor(position, painted.width, painted.pixel_count(), neighbor => {
        for channel, sample in painted.color(neighbor) { sums[channel] += sample }
        count += 1
      })

      if count == 0 { continue }
      var average = white
      for channel, sum in sums { average[channel] = u8((sum + count / 2) / count) }
      painted.paint(position, average)
    }
  }

  painted
}
