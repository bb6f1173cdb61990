// Codes the essential pixels: their positions as runs, and then their exact colors.
//
// Each pixel has a bit for whether it's the color of the one before. The search codes them all for
// every file that it tries, so a stretch of such bits goes through one short loop.
import ./coder { Coder, NumberOdds, Odds, number, trues }
import ./layer { Layer, Stroke, is_in_order }
import ./picture { Color, Side, white }

const max_recent_colors = 64

// `length` marked pixels that follow `gap` unmarked ones.
data Run { gap: Size, length: Size }

// The part of a run that's in one row, from `start` up to `end`.
data Segment { start: u16, end: u16 }

type ColorModel {
  recent: List<Color> = [white],  // the latest colors, newest first
  is_previous: [Odds; 3] = [Odds.new(); 3],
  is_above: Odds = Odds.new(),
  is_recent: Odds = Odds.new(),
  age: NumberOdds = NumberOdds {},
  steps: [NumberOdds; 3] = [NumberOdds {}; 3],
}

// Returns the pixels that are in the file, or none if they run off the picture. A Reader's `given`
// is empty.
pub fn code<C: Coder>(edit coder: C, width: Side, height: Side, given: Layer) -> Layer? {
  var model = ColorModel {}, rows = List<List<Stroke>>()
  for y, segments in try code_positions(edit coder, width, height, runs_of(given, width)) {
    above: [Stroke] = if y > 0 { rows[y - 1] } else { [] }
    row = try model.code_row(edit coder, segments, above, given.row(y))
    rows.push(row)
  }

  Layer.of(rows)
}

// A run goes on from the end of one row to the start of the next.
fn runs_of(essentials: Layer, width: Side) -> List<Run> {
  var runs = List<Run>(), end: Size = 0
  for y, row in essentials.rows {
    for stroke in row {
      start = y * width + stroke.start
      if runs.is_empty() or start != end { runs.push(Run { gap: start - end, length: 0 }) }
      runs[runs.size - 1].length += stroke.end - stroke.start
      end = y * width + stroke.end
    }
  }

  runs
}

// Returns each row's segments. A rectangle's rows are all the same run, so a run that repeats the
// last one costs very little.
fn code_positions<C: Coder>(
  edit coder: C,
  width: Side,
  height: Side,
  given: [Run],
) -> List<List<Segment>>? {
  var counts = NumberOdds {}, gaps = NumberOdds {}, lengths = NumberOdds {}, repeats = Odds.new()
  var rows = List.filled(height, List<Segment>()), run = Run { gap: 0, length: 1 }, end: Size = 0
  for index in 0..number(edit coder, edit counts, given.size) {
    next = given.get(index) else run
    if not coder.bit(edit repeats, next == run) {
      gap = number(edit coder, edit gaps, next.gap)
      run = Run { gap, length: 1 + number(edit coder, edit lengths, next.length - 1) }
    }

    start = end + run.gap
    end = start + run.length
    if end > width * height { return none }
    for y in start / width..end.ceil_div(width) {
      rows[y].push(Segment {
        start: u16(max(start - y * width, 0)),
        end: u16(min(end - y * width, width)),
      })
    }
  }

  rows
}

// Returns the strokes that the file has for these segments, or none if it names a color that it
// lacks.
fn ColorModel.code_row<C: Coder>(
  edit self,
  edit coder: C,
  segments: [Segment],
  above: [Stroke],
  given: [Stroke],
) -> List<Stroke>? {
  proved require is_in_order(above) and is_in_order(given)
  claim if result is some(row) { is_in_order(row) }

  var coded = List<Stroke>(), next_above: Size = 0, next_given: Size = 0
  for segment in segments {
    var x = segment.start
    while x < segment.end {
      // The odds stay the same up to `end`.
      (over, over_end) = stretch_at(above, edit next_above, x)
      (end, previous) = (min(over_end, segment.end), @recent[0])
      context = if over is none { 0 } else if over == previous { 1 } else { 2 }

      (color, color_end) = stretch_at(given, edit next_given, x)
      repeats = if color == previous { color_end - x } else { 0 }
      same = u16(trues(edit coder, edit @is_previous[context], repeats, end - x))
      if same > 0 {
        layer.add(edit coded, Stroke { start: x, end: x + same, color: previous })
      }

      x += same
      if x == end { continue }

      wanted = stretch_at(given, edit next_given, x).0 else white
      changed = try @code_change(edit coder, if context == 2 { over } else { none }, wanted)
      layer.add(edit coded, Stroke { start: x, end: x + 1, color: changed })
      x += 1
      if changed != previous {
        @recent.retain(other => other != changed)
        @recent.insert(0, changed)
        @recent.truncate(max_recent_colors)
      }
    }
  }

  coded
}

// Returns the color that the strokes have at `x`, if any, and where that stretch ends. `next` moves
// past those that are on its left.
inline fn stretch_at(strokes: [Stroke], edit next: Size, x: u16) -> (Color?, u16) {
  proved require is_in_order(strokes)

  while strokes.get(next) is some(stroke) {
    if x < stroke.start { return (none, stroke.start) }
    if x < stroke.end { return (stroke.color, stroke.end) }
    next += 1
  }

  (none, u16.max_value())
}

// Codes a color that isn't the one before. `above` is the one above it, if that's another.
fn ColorModel.code_change<C: Coder>(
  edit self,
  edit coder: C,
  above: Color?,
  color: Color,
) -> Color? {
  if above is not none and coder.bit(edit @is_above, above == color) { return above }

  age = @recent.find(color)
  if coder.bit(edit @is_recent, age is not none) {
    return @recent.get(number(edit coder, edit @age, age else 0))
  }

  // The channels tend to change together, so each is expected to step as the one before it did.
  previous = @recent[0]
  var coded = previous, step = u8(0)
  for channel in 0..3 {
    surprise = zigzag(color[channel] -% previous[channel] -% step)
    step +%= unzigzag(try u8.of(number(edit coder, edit @steps[channel], surprise)))
    coded[channel] +%= step
  }

  coded
}

// Gives the wrapped differences 0, -1, 1, -2… the codes 0, 1, 2, 3…
fn zigzag(difference: u8) -> u8 {
  claim unzigzag(result) == difference

  if difference < 128 { 2 * difference } else { 2 * (255 - difference) + 1 }
}

fn unzigzag(code: u8) -> u8 {
  if code % 2 == 0 { code / 2 } else { 255 - code / 2 }
}
