// Codes the essential pixels: their positions as runs, and then their exact colors.
import ./coder { Coder, NumberOdds, Odds, number }
import ./picture { Color, white }
import ./sketch { Essential }

const max_recent_colors = 64

// `length` marked pixels that follow `gap` unmarked ones.
data Run { gap: Size, length: Size }

type ColorOdds {
  is_previous: [Odds; 3] = [Odds.new(); 3],
  is_above: Odds = Odds.new(),
  is_recent: Odds = Odds.new(),
  age: NumberOdds = NumberOdds {},
  steps: [NumberOdds; 3] = [NumberOdds {}; 3],
}

// Returns the pixels that are in the file, or none if they run off the picture. A Reader's `given`
// is empty.
pub fn code<C: Coder>(
  edit coder: C,
  width: Size,
  height: Size,
  given: [Essential],
) -> List<Essential>? {
  positions = try code_positions(edit coder, width * height, runs_of(given))
  var odds = ColorOdds {}, recent: List<Color> = [white], coded = List<Essential>()
  var above_index: Size = 0
  for index, position in positions {
    while positions[above_index] < position - width { above_index += 1 }
    above: Color? = if positions[above_index] == position - width {
      coded[above_index].color
    } else {
      none
    }

    color = try code_color(edit coder, edit odds, recent, above, given.get(index)?.color else white)
    coded.push(Essential { position, color })
    if color != recent[0] {
      recent.retain(other => other != color)
      recent.insert(0, color)
      recent.truncate(max_recent_colors)
    }
  }

  coded
}

fn runs_of(essentials: [Essential]) -> List<Run> {
  var runs = List<Run>(), end: Size = 0
  for essential in essentials {
    if runs.is_empty() or essential.position != end {
      runs.push(Run { gap: essential.position - end, length: 0 })
    }

    runs[runs.size - 1].length += 1
    end = essential.position + 1
  }

  runs
}

// A rectangle's rows are all the same run, so a run that repeats the last one costs very little.
fn code_positions<C: Coder>(edit coder: C, pixel_count: Size, given: [Run]) -> List<Size>? {
  var counts = NumberOdds {}, gaps = NumberOdds {}, lengths = NumberOdds {}, repeats = Odds.new()
  var positions = List<Size>(), run = Run { gap: 0, length: 1 }, end: Size = 0
  for index in 0..number(edit coder, edit counts, given.size) {
    next = given.get(index) else run
    if not coder.bit(edit repeats, next == run) {
      gap = number(edit coder, edit gaps, next.gap)
      run = Run { gap, length: 1 + number(edit coder, edit lengths, next.length - 1) }
    }

    end += run.gap + run.length
    if end > pixel_count { return none }
    for position in end - run.length..end { positions.push(position) }
  }

  positions
}

// `recent` has the latest colors, newest first. Returns none if the file names one that it lacks.
fn code_color<C: Coder>(
  edit coder: C,
  edit odds: ColorOdds,
  recent: [Color],
  above: Color?,
  color: Color,
) -> Color? {
  previous = recent[0]
  context = if above is none { 0 } else if above == previous { 1 } else { 2 }
  if coder.bit(edit odds.is_previous[context], color == previous) { return previous }
  if context == 2 and coder.bit(edit odds.is_above, above == color) { return above }

  age = recent.find(color)
  if coder.bit(edit odds.is_recent, age is not none) {
    return recent.get(number(edit coder, edit odds.age, age else 0))
  }

  // The channels tend to change together, so each is expected to step as the one before it did.
  var coded = previous, step = u8(0)
  for channel in 0..3 {
    surprise = zigzag(color[channel] -% previous[channel] -% step)
    step +%= unzigzag(try u8.of(number(edit coder, edit odds.steps[channel], surprise)))
    coded[channel] +%= step
  }

  coded
}

// Gives the wrapped differences 0, -1, 1, -2… the codes 0, 1, 2, 3…
fn zigzag(difference: u8) -> u8 {
  claim unzigzag(result) == difference

  if difference < 128 { 2 * difference } else { 2 * (255 - difference) + 1 }
}

fn unzigzag(code: u8) -> u8 {
  if code % 2 == 0 { code / 2 } else { 255 - code / 2 }
}
