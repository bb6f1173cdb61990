// Codes which nodes are kept, and their shades (places in the palette).
//
// Kept pixels gather along edges, and tend to have a color that's already close by. So each node is
// coded with odds that depend on the nodes before it, above and to the left.
part pricing

import cpu/simd512
import ./coder { Odds, Reader, Writer }
import ./picture { Side }
import ./sketch { Sketch }

const reach = 3

// Earlier nodes within reach, nearest first, as steps to the right and down.
const step_count = 24
const earlier: [(Int, Int); step_count] = earlier_steps()

// How many of the closest steps count as touching, and as near.
const touching = 4
const near = 10

// How many nearby shades are offered before a shade is spelled out.
const max_guesses = 3
const max_votes = 3

// Each kind of bit has a context, which is the place of its odds. There's a range of them for
// whether a node is kept, one for the guesses at its shade, and one for spelling the shade out.
const first_guess_context = 4 << touching
const first_spelling_context = first_guess_context + max_guesses * 4 * max_votes
const context_count = first_spelling_context + 256

// A node's cell has a bit for each `earlier` step that finds a kept node, and these two.
const kept_bit = u32(1) << step_count
const margin_bit = u32(2) << step_count

// Only the largest palette has this shade, and then only the cells can tell whether a node is kept.
const no_shade: u8 = 255

// What keeping or releasing a node flips in the cells from `reach` to its left, row by row.
const flips: [[u32; 8]; reach + 1] = flipped_bits()

fn earlier_steps() -> [(Int, Int); step_count] {
  var steps = [(0, 0); step_count]
  for i, edit step in steps {
    step = (i % (2 * reach + 1) - reach, i / (2 * reach + 1) - reach)
  }

  steps.sort_by(((right, down)) => right * right + down * down)
  steps
}

fn flipped_bits() -> [[u32; 8]; reach + 1] {
  var bits = [[u32(0); 8]; reach + 1]
  bits[0][reach] = kept_bit
  for step, (right, down) in earlier { bits[-down][reach - right] = u32(1) << step }
  bits
}

// The nodes, inside a margin that's `reach` wide. A node's place is its index in these lists.
pub type Nodes {
  columns: Side,
  rows: Side,
  shade_bits: Size,
  cells: List<u32>,
  shades: List<u8>,  // with `no_shade` where a node isn't kept
}

fn Nodes.new(columns: Side, rows: Side, color_count: Size) -> Nodes {
  size = (rows + 2 * reach + 1) * (columns + reach) + 32
  var nodes = Nodes {
    columns,
    rows,
    shade_bits: u64(color_count - 1).bit_width(),
    cells: List.filled(size, margin_bit),
    shades: List.filled(size, no_shade),
  }

  for y in 0..rows {
    start = nodes.row_start(y)
    nodes.cells[start..][..columns].fill(0)
  }

  nodes
}

pub simd fn Nodes.of(sketch: Sketch) -> Nodes {
  var nodes = Nodes.new(sketch.lattice.columns(), sketch.lattice.rows(), sketch.palette.size)
  for node in sketch.kept_nodes() { nodes.set(nodes.place(node), sketch.kept[node]) }
  nodes
}

inline fn Nodes.stride(self) -> Size { @columns + reach }
inline fn Nodes.row_start(self, y: Size) -> Size { (y + reach) * @stride() + 2 * reach }
inline fn Nodes.place(self, node: Size) -> Size { @row_start(node / @columns) + node % @columns }
inline fn Nodes.is_kept(self, at: Size) -> Bool { @cells[at] & kept_bit != 0 }

inline fn Nodes.set(edit self, at: Size, shade: u8?) {
  @shades[at] = shade else no_shade
  if @is_kept(at) == (shade is not none) { return }
  stride = @stride()
  for down in 0..=reach {
    edit row = @cells[at + down * stride - reach..][..8]
    for k in 0..8 { row[k] ^= flips[down][k] }
  }
}

// Returns the context of the bit that says whether a node is kept.
inline fn context_of(cell: u32) -> u32 {
  nearby = cell & ((1 << near) - (1 << touching))
  is_crowded = nearby & (nearby -% 1) != 0
  has_further = cell & (kept_bit - (1 << near)) != 0
  crowd: u32 = if nearby != 0 { 2 + u32(is_crowded) } else { u32(has_further) }
  ((cell & ((1 << touching) - 1)) << 2) | crowd
}

// Returns the shade at each `earlier` step from a place.
inline fn Nodes.shades_before(self, at: Size) -> [u8; 32] {
  var rows = [u8(0); 32], found = [u8(0); 32]
  for y in 0..=reach {
    rows[8 * y..][..8].copy_from(@shades[at + (y - reach) * @stride() - reach..][..8])
  }

  for k in 0..32 { found[k] = rows[row_places[k]] }
  found
}

// Where each step's shade is among those rows.
const row_places: [u8; 32] = places_in_rows()

fn places_in_rows() -> [u8; 32] {
  var places = [u8(0); 32]
  for step, (right, down) in earlier { places[step] = u8(8 * (reach + down) + reach + right) }
  places
}

// Offers the first few different shades that are nearby, nearest first, and else spells it out.
// `code_bit` takes a context and a bit, as a Coder takes odds and a bit.
inline fn Nodes.code_shade(
  self,
  cell: u32,
  nearby: [u8; 32],
  shade: u8,
  code_bit: fn(Size, Bool) -> Bool,
) -> u8 {
  var unoffered = cell & (kept_bit - 1)
  for rank in 0..max_guesses {
    if unoffered == 0 { break }
    step = unoffered.trailing_zeros()
    guess = nearby[step]
    votes = steps_with(nearby, guess)
    context =
      guess_context(rank, distance_of(step), min((votes & unoffered).count_ones(), max_votes))
    if code_bit(context, shade == guess) { return guess }
    unoffered &= ~votes
  }

  @spell(shade, code_bit)
}

// Returns a bit for each step that has this shade.
inline fn steps_with(nearby: [u8; 32], shade: u8) -> u32 {
  var steps = u32(0)
  for k in 0..32 {
    steps |= if nearby[k] == shade { u32(1) << k } else { 0 }
  }

  steps
}

inline fn distance_of(step: Size) -> Size {
  Int(step >= 2) + Int(step >= touching) + Int(step >= near)
}

// `distance` is how far away the guess was first seen, and `votes` is how often it was.
inline fn guess_context(rank: Size, distance: Size, votes: Size) -> Size {
  first_guess_context + (rank * 4 + distance) * max_votes + votes - 1
}

inline fn Nodes.spell(self, shade: u8, code_bit: fn(Size, Bool) -> Bool) -> u8 {
  var branch = 1
  for place in reverse 0..@shade_bits {
    branch = 2 * branch + Int(code_bit(first_spelling_context + branch, (shade >> place) & 1 == 1))
  }

  u8(branch - (1 << @shade_bits))
}

// Takes a file's bits, with their contexts. Most come in runs of false ones, for free nodes.
trait Sink {
  bit(edit self, context: Size, bit: Bool)
  falses(edit self, contexts: [u8])
}

inline fn Nodes.send_to<S: Sink>(self, edit sink: S) {
  var contexts = List.filled(@columns.round_up(32), u8(0))
  var kept = List.filled(@columns.ceil_div(32), u32(0))
  for y in 0..@rows {
    start = @row_start(y)
    for i, edit bits in kept {
      cells = @cells[start + 32 * i..][..32]
      edit found = contexts[32 * i..][..32]
      for k in 0..32 { found[k] = u8.wrap(context_of(cells[k])) }

      bits = 0
      for k in 0..32 {
        bits |= if cells[k] & kept_bit != 0 { u32(1) << k } else { 0 }
      }
    }

    var done: Size = 0
    for i, bits in kept {
      var left = bits
      while left != 0 {
        x = 32 * i + left.trailing_zeros()
        if x >= @columns { break }
        left &= left - 1
        sink.falses(contexts[done..x])
        sink.bit(contexts[x], true)
        _ = @code_shade(
          @cells[start + x],
          @shades_before(start + x),
          @shades[start + x],
          (context, bit) => {
            sink.bit(context, bit)
            bit
          },
        )

        done = x + 1
      }
    }

    sink.falses(contexts[done..@columns])
  }
}

data Writing { writer: Writer, odds: [Odds; context_count] = [Odds.new(); context_count] }

Writing is Sink {
  inline fn bit(edit self, context: Size, bit: Bool) { _ = @writer.bit(edit @odds[context], bit) }
  inline fn falses(edit self, contexts: [u8]) { @writer.falses(edit @odds, contexts) }
}

pub simd fn Nodes.write(self, edit writer: Writer) {
  simd512.enable()
  var writing = Writing { writer: replace(edit writer, Writer.new()) }
  @send_to(edit writing)
  writer = take writing.writer
}

// Returns the nodes that are in the file. A damaged one can give shades up to the next power of two
// above the palette's.
pub simd fn read(edit reader: Reader, columns: Side, rows: Side, color_count: Size) -> List<u8?> {
  var nodes = Nodes.new(columns, rows, color_count)
  var odds = [Odds.new(); context_count], kept = List<u8?>.filled(columns * rows, none)
  for y in 0..rows {
    start = nodes.row_start(y)
    for x in 0..columns {
      cell = nodes.cells[start + x]
      if not reader.bit(edit odds[context_of(cell)], false) { continue }
      shade = nodes.code_shade(cell, nodes.shades_before(start + x), 0, (context, bit) => {
        reader.bit(edit odds[context], bit)
      })

      nodes.set(start + x, shade)
      kept[y * columns + x] = shade
    }
  }

  kept
}
