// Codes the inked pixels: the number of inks and their colors, and then each row from the top.
//
// A row that repeats the one above takes one bit. In any other, each pixel has a bit for whether it
// differs from the one on its left, with odds that depend on which of its neighbors do. A stretch
// where none of them does is coded in one step, so the bytes and the time both follow the length of
// the outlines, and not the size of the page.
import ./coder { Coder, NumberOdds, Odds, number, plain_bits }
import ./layer { Layer, Stroke }
import ./picture { Color, Side, white }

pub const max_inks = 8

// A pixel's cell is 0 if it has no ink, and otherwise one more than its ink's place in the file.
const cell_kinds = max_inks + 1

// How far a pixel's neighbors reach: to its left, to each side in the row above, and to each side
// in the one above that. Each row has a margin with no ink at both ends.
const margin = 4
const near_reach = 3
const far_reach = 1
const neighbor_count = 13

data Rows { far: List<u8>, near: List<u8>, own: List<u8> }

type InkOdds {
  // that a cell differs from the one on its left, by its neighbors
  changes: List<Odds> = List.filled(2 << neighbor_count, Odds.new()),
  // that a stretch is cut short, by whether it's inked and by its length, and how soon
  breaks: [[Odds; 4]; 2] = [[Odds.new(); 4]; 2],
  gaps: NumberOdds = NumberOdds {},
  // of each kind of cell, by the one on its left and another nearby
  kinds: [[[Odds; cell_kinds]; cell_kinds]; cell_kinds] =
    [[[Odds.new(); cell_kinds]; cell_kinds]; cell_kinds],
}

// Returns the ink that's in the file, or none if it makes no sense. A Reader's `given` is empty.
pub fn code<C: Coder>(edit coder: C, width: Side, height: Side, given: Layer) -> Layer? {
  colors = try code_colors(edit coder, given.colors())
  blank = List.filled(width + 2 * margin, u8(0))
  var rows = Rows { far: blank, near: blank, own: blank }, coded = List<List<Stroke>>()
  var odds = InkOdds {}, repeats = [Odds.new(); 2], is_repeat = false
  for y in 0..height {
    rows.own.fill(0)
    for stroke in given.row(y) {
      place = colors.find(stroke.color) else panic("every stroke's color is listed")
      rows.own[margin + stroke.start..margin + stroke.end].fill(u8(place + 1))
    }

    is_repeat = coder.bit(edit repeats[Int(is_repeat)], rows.own == rows.near)
    if is_repeat {
      rows.own.copy_from(rows.near)
    } else if not rows.code_own(edit coder, edit odds, u8(colors.size)) {
      return none
    }

    coded.push(strokes_in(rows.own[margin..margin + width], colors))
    swap(edit rows.far, edit rows.near)
    swap(edit rows.near, edit rows.own)
  }

  Layer.of(coded)
}

fn code_colors<C: Coder>(edit coder: C, given: [Color]) -> List<Color>? {
  count = plain_bits(edit coder, 4, given.size)
  if count > max_inks { return none }
  var colors = List<Color>()
  for index in 0..count {
    var color = given.get(index) else white
    for edit sample in color { sample = u8(plain_bits(edit coder, 8, sample)) }
    colors.push(color)
  }

  colors
}

// Leaves the file's cells in the row, and returns whether they make sense.
fn Rows.code_own<C: Coder>(edit self, edit coder: C, edit odds: InkOdds, ink_count: u8) -> Bool {
  end = @own.size - margin
  var x = margin
  while x < end {
    (left, neighbors) = (@own[x - 1], @neighbors(x))
    var context = 0
    for i, cell in neighbors { context |= Int(cell != left) << i }

    // `same` is how many cells are like the one on the left, out of the `length` of this step.
    var length = 1, same = 0
    if context == 0 {
      calm_end = min(run_end(@near, x, left) - near_reach, run_end(@far, x, left) - far_reach)
      length = min(calm_end, end) - x
      same = run_end(@own[..x + length], x, left) - x
      size_class = min(u64(length).bit_width() / 2, 3)
      if coder.bit(edit odds.breaks[Int(left != 0)][size_class], same < length) {
        same = number(edit coder, edit odds.gaps, same)
        if same >= length { return false }
      } else {
        same = length
      }
    } else if not coder.bit(edit odds.changes[2 * context + Int(left != 0)], @own[x] != left) {
      same = 1
    }

    @own[x..x + same].fill(left)
    x += same
    if same == length { continue }

    // The new cell is likely to be one that's nearby.
    hint = neighbors.first_where(cell => cell != left) else left
    @own[x] =
      code_cell(edit coder, edit odds.kinds[left][hint], ink_count, left, @own[x]) else return false
    x += 1
  }

  true
}

// Returns the cells around one that come before it, apart from the one on its left.
inline fn Rows.neighbors(self, x: Size) -> [u8; neighbor_count] {
  var cells = [u8(0); neighbor_count]
  cells[..7].copy_from(@near[x - near_reach..][..7])
  cells[7..10].copy_from(@far[x - far_reach..][..3])
  cells[10..].copy_from(@own[x - margin..][..3])
  cells
}

// Offers each kind of cell in turn, apart from the one on the left.
fn code_cell<C: Coder>(edit coder: C, edit odds: [Odds], ink_count: u8, left: u8, cell: u8) -> u8? {
  for kind in 0..=ink_count {
    if kind != left and coder.bit(edit odds[kind], kind == cell) { return kind }
  }

  none
}

fn strokes_in(cells: [u8], colors: [Color]) -> List<Stroke> {
  claim layer.is_in_order(result)

  var strokes = List<Stroke>(), start: Size = 0
  while cells.get(start) is some(cell) {
    end = run_end(cells, start, cell)
    if cell != 0 {
      strokes.push(Stroke { start: u16(start), end: u16(end), color: colors[cell - 1] })
    }

    start = end
  }

  strokes
}

// Returns the first place from `start` on that doesn't have this cell.
fn run_end(cells: [u8], start: Size, cell: u8) -> Size {
  var end = start
  while end + 32 <= cells.size and cells[end..][..32] == [cell; 32] { end += 32 }
  while end < cells.size and cells[end] == cell { end += 1 }
  end
}
