// Codes the inked pixels: the number of inks and their colors, and then each row from the top.
//
// A row that repeats the one above takes one bit. In any other, each pixel has a bit for whether it
// differs from the one on its left, with odds that depend on which of its neighbors do. A stretch
// where none of them does is coded in one step.
import ./coder { Coder, NumberOdds, Odds, number, plain_bits }
import ../picture { Color, white }

// The earlier pixels around one, apart from the one on its left, as steps to the right and down.
const steps: List<(Int, Int)> = across(-3, 3, -1) + across(-1, 1, -2) + across(-4, -2, 0)

fn across(first: Int, last: Int, down: Int) -> List<(Int, Int)> {
  List.filled_by(last + 1 - first, i => (first + i, down))
}

// A pixel's cell is 0 if it has no ink, and otherwise one more than its ink's place in the file.
data Page { width: Size, cells: List<Int> }

fn Page.cell(self, x: Int, y: Int) -> Int {
  if 0 <= x < @width and y >= 0 { @cells[y * @width + x] } else { 0 }
}

data InkOdds { bits: Map<(Text, List<Int>), Odds> = Map(), gaps: NumberOdds = NumberOdds {} }

fn InkOdds.bit<C: Coder>(edit self, edit coder: C, name: Str, facts: [Int], bit: Bool) -> Bool {
  coder.bit(edit @bits.get_or_insert((name, copy facts), Odds {}), bit)
}

// Returns each pixel's ink, or none if the file makes no sense. A Reader's `given` has no ink.
pub fn code<C: Coder>(edit coder: C, width: Size, given: [Color?]) -> List<Color?>? {
  var used = List<Color>(), colors = List<Color>()
  for ink in given { used.push_unique(ink else continue) }
  for index in 0..plain_bits(edit coder, 4, used.size) {
    var color = used.get(index) else white
    for edit sample in color { sample = u8(plain_bits(edit coder, 8, sample)) }
    colors.push(color)
  }

  if colors.size > 8 { return none }

  cells = given.map(ink => 1 + (used.find_where(color => color == ink) else -1))
  var page = Page { width, cells }, odds = InkOdds {}, is_repeat = false
  for y in 0..given.size / width {
    above = List.filled_by(width, x => page.cell(x, y - 1))
    is_repeat = odds.bit(edit coder, "repeat", [Int(is_repeat)], cells.chunk(y, width) == above)
    if is_repeat {
      page.cells.chunk(y, width).copy_from(above)
    } else if not page.code_row(edit coder, edit odds, colors.size, y) {
      return none
    }
  }

  page.cells.map(cell => colors.get(cell - 1))
}

fn Page.code_row<C: Coder>(
  edit self,
  edit coder: C,
  edit odds: InkOdds,
  inks: Int,
  y: Int,
) -> Bool {
  var x = 0
  while x < @width {
    left = @cell(x - 1, y)
    neighbors = steps.map(((right, down)) => @cell(x + right, y + down))
    hint = neighbors.first_where(cell => cell != left) else left

    var length = 1, same = 0
    if hint == left {
      while x + length < @width and @is_calm(x + length, y, left) { length += 1 }
      while same < length and @cell(x + same, y) == left { same += 1 }
      size_class = [2, 8, 32].count(least => length >= least)
      if odds.bit(edit coder, "break", [Int(left != 0), size_class], same < length) {
        same = number(edit coder, edit odds.gaps, same)
        if same >= length { return false }
      } else {
        same = length
      }
    } else {
      facts = neighbors.map(cell => Int(cell != left)) + [Int(left != 0)]
      same = Int(not odds.bit(edit coder, "change", facts, @cell(x, y) != left))
    }

    @cells[y * @width + x..][..same].fill(left)
    x += same
    if same == length { continue }

    var kind = 0
    while kind == left
        or not odds.bit(edit coder, "kind", [left, hint, kind], kind == @cell(x, y)) {
      kind += 1
      if kind > inks { return false }
    }

    @cells[y * @width + x] = kind
    x += 1
  }

  true
}

// Whether all of a pixel's neighbors in the rows above have this cell.
fn Page.is_calm(self, x: Int, y: Int, cell: Int) -> Bool {
  steps.all(((right, down)) => down == 0 or @cell(x + right, y + down) == cell)
}
