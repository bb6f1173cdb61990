// Codes which nodes are kept, and their shades (places in the palette).
//
// Kept pixels gather along edges, and tend to have a color that's already close by. So each node is
// coded with odds that depend on the nodes before it, above and to the left.
import ./coder { Coder, Odds }
import ./picture { Side }

const reach = 3

// Earlier nodes within reach, nearest first, as steps to the right and down.
const step_count = 24
const earlier: [(Int, Int); step_count] = earlier_steps()

// How many of the closest steps count as touching, and as near.
const touching = 4
const near = 10

// How many nearby shades are offered before a shade is spelled out.
const max_guesses = 3

// Each kind of bit has a context, which is the place of its odds. There's a range of them for
// whether a node is kept, one for the guesses at its shade, and one for spelling the shade out.
const first_guess_context = 4 << touching
const first_spelling_context = first_guess_context + max_guesses * 4 * 3
const context_count = first_spelling_context + 256

// A node's cell has a bit for each `earlier` step that finds a kept node, and these two.
const kept_bit = u32(1) << step_count
const margin_bit = u32(2) << step_count

// A kept bit's context, by the cell's `near` bits and whether it has any further one.
const kept_contexts: List<u8> = List.filled_by(2 << near, around => kept_context(around))

// What keeping or releasing a node flips in the cells from `reach` to its left, row by row.
const flips: [[u32; 8]; reach + 1] = flipped_bits()

fn earlier_steps() -> [(Int, Int); step_count] {
  var steps = [(0, 0); step_count]
  for i, edit step in steps {
    step = (i % (2 * reach + 1) - reach, i / (2 * reach + 1) - reach)
  }

  steps.sort_by(((right, down)) => right * right + down * down)
  steps
}

fn kept_context(around: Size) -> u8 {
  near_count = ((around & ((1 << near) - 1)) >> touching).count_ones()
  crowd = if near_count > 0 { 1 + min(near_count, 2) } else { around >> near }
  u8(4 * (around & ((1 << touching) - 1)) + crowd)
}

fn flipped_bits() -> [[u32; 8]; reach + 1] {
  var bits = [[u32(0); 8]; reach + 1]
  bits[0][reach] = kept_bit
  for step, (right, down) in earlier { bits[-down][reach - right] = u32(1) << step }
  bits
}

// The nodes, inside a margin that's `reach` wide. A node's place is its index in these lists.
type Nodes {
  columns: Side,
  rows: Side,
  shade_bits: Size,
  cells: List<u32>,
  shades: List<u8>,  // which mean nothing where a node isn't kept
}

fn Nodes.new(columns: Side, rows: Side, color_count: Size) -> Nodes {
  size = (rows + 2 * reach + 1) * (columns + reach) + 8
  var nodes = Nodes {
    columns,
    rows,
    shade_bits: u64(color_count - 1).bit_width(),
    cells: List.filled(size, margin_bit),
    shades: List.filled(size, u8(0)),
  }

  for y in 0..rows {
    start = nodes.row_start(y)
    nodes.cells[start..][..columns].fill(0)
  }

  nodes
}

inline fn Nodes.stride(self) -> Size { @columns + reach }
inline fn Nodes.row_start(self, y: Size) -> Size { (y + reach) * @stride() + reach }
inline fn Nodes.place(self, node: Size) -> Size { @row_start(node / @columns) + node % @columns }
inline fn Nodes.is_kept(self, at: Size) -> Bool { @cells[at] & kept_bit != 0 }

inline fn Nodes.set(edit self, at: Size, shade: u8?) {
  if shade is some(index) { @shades[at] = index }
  if @is_kept(at) == (shade is not none) { return }
  stride = @stride()
  for down in 0..=reach {
    edit row = @cells[at + down * stride - reach..][..8]
    for k in 0..8 { row[k] ^= flips[down][k] }
  }
}

inline fn context_of(cell: u32) -> Size {
  has_further = cell & (kept_bit - (1 << near)) != 0
  kept_contexts[Int(cell & ((1 << near) - 1)) + (Int(has_further) << near)]
}

// Returns the shade at each `earlier` step from a place.
inline fn Nodes.shades_before(self, at: Size) -> [u8; 32] {
  var rows = [u8(0); 32], found = [u8(0); 32]
  for y in 0..=reach {
    rows[8 * y..][..8].copy_from(@shades[at + (y - reach) * @stride() - reach..][..8])
  }

  for k in 0..32 { found[k] = rows[row_places[k]] }
  found
}

// Where each step's shade is among those rows.
const row_places: [u8; 32] = places_in_rows()

fn places_in_rows() -> [u8; 32] {
  var places = [u8(0); 32]
  for step, (right, down) in earlier { places[step] = u8(8 * (reach + down) + reach + right) }
  places
}

// Offers the first few different shades that are nearby, nearest first, and else spells it out.
// `code_bit` takes a context and a bit, as a Coder takes odds and a bit.
inline fn Nodes.code_shade(
  self,
  cell: u32,
  nearby: [u8; 32],
  shade: u8,
  code_bit: fn(Size, Bool) -> Bool,
) -> u8 {
  var unoffered = cell & (kept_bit - 1)
  for rank in 0..max_guesses {
    if unoffered == 0 { break }
    step = unoffered.trailing_zeros()
    guess = nearby[step]
    var votes = u32(0)
    for k in 0..32 {
      votes |= if nearby[k] == guess { u32(1) << k } else { 0 }
    }

    distance = Int(step >= 2) + Int(step >= touching) + Int(step >= near)
    context = (rank * 4 + distance) * 3 + min((votes & unoffered).count_ones(), 3) - 1
    if code_bit(first_guess_context + context, shade == guess) { return guess }
    unoffered &= ~votes
  }

  var branch = 1
  for place in reverse 0..@shade_bits {
    branch = 2 * branch + Int(code_bit(first_spelling_context + branch, (shade >> place) & 1 == 1))
  }

  u8(branch - (1 << @shade_bits))
}

// Returns the nodes that are in the file. `given` is ignored by a Reader, but has to be as long.
// A damaged file can give shades up to the next power of two above the palette's.
pub simd fn code<C: Coder>(
  edit coder: C,
  columns: Side,
  color_count: Size,
  given: [u8?],
) -> List<u8?> {
  var nodes = Nodes.new(columns, given.size / columns, color_count)
  var odds = [Odds {}; context_count], coded = List<u8?>.filled(given.size, none)
  for y in 0..nodes.rows {
    start = nodes.row_start(y)
    for x, wanted in given.chunk(y, columns) {
      cell = nodes.cells[start + x]
      if not coder.bit(edit odds[context_of(cell)], wanted is not none) { continue }
      shade = nodes.code_shade(
        cell,
        nodes.shades_before(start + x),
        wanted else 0,
        (context, bit) => { coder.bit(edit odds[context], bit) },
      )

      nodes.set(start + x, shade)
      coded[y * columns + x] = shade
    }
  }

  coded
}

// The nodes of a draft, and odds for pricing changes to them.
pub type Model {
  nodes: Nodes,
  chances: List<F64>,  // of a false bit and of a true one, in each context
}

// Returns a model whose odds are those of all these nodes.
pub simd fn Model.of(columns: Side, color_count: Size, kept: [u8?]) -> Model {
  var model = Model { nodes: Nodes.new(columns, kept.size / columns, color_count), chances: [] }
  for node, shade in kept {
    if shade is not none { model.set(node, shade) }
  }

  model.recount()
  model
}

// Leaves the odds as they are.
pub inline fn Model.set(edit self, node: Size, shade: u8?) { @nodes.set(@nodes.place(node), shade) }

// Makes the odds those of the nodes as they are now.
pub simd fn Model.recount(edit self) {
  var counts = [u32(0); 2 * context_count]
  for y in 0..@nodes.rows {
    start = @nodes.row_start(y)
    for x, cell in @nodes.cells[start..][..@nodes.columns] {
      is_kept = cell & kept_bit != 0
      counts[2 * context_of(cell) + Int(is_kept)] += 1
      if not is_kept { continue }
      nearby = @nodes.shades_before(start + x)
      _ = @nodes.code_shade(cell, nearby, @nodes.shades[start + x], (context, bit) => {
        counts[2 * context + Int(bit)] += 1
        bit
      })
    }
  }

  @chances = List.filled_by(counts.size, i => {
    (F64(counts[i]) + 0.4) / (F64(counts[i] + counts[i ^ 1]) + 0.8)
  })
}

// Multiplies up how likely some bits are.
data Meter { likelihood: F64 = 1.0, earlier_bits: F64 = 0.0 }

inline fn Meter.bits(self) -> F64 { @earlier_bits - @likelihood.log2() }

inline fn Meter.add(edit self, chance: F64) {
  @likelihood *= chance

  // Logarithms are slow, so one is taken only before the product could underflow.
  if @likelihood < 1e-200 { (@earlier_bits, @likelihood) = (@bits(), 1.0) }
}

// Returns about how many bits this node and those that depend on it would take, if it had this
// shade.
pub simd fn Model.bits_with(self, node: Size, shade: u8?) -> F32 {
  at = @nodes.place(node)
  chances = @chances[..2 * context_count]
  var meter = Meter {}
  cell = @nodes.cells[at]
  meter.add(chances[2 * context_of(cell) + Int(shade is not none)])
  if shade is some(index) {
    @meter_shade(edit meter, cell, @nodes.shades_before(at), index)
  }

  flip = u32(@nodes.is_kept(at) != (shade is not none))
  for step, (right, down) in earlier {
    later = at - down * @nodes.stride() - right
    later_cell = @nodes.cells[later] ^ (flip << step)
    if later_cell & margin_bit != 0 { continue }
    is_kept = later_cell & kept_bit != 0
    meter.add(chances[2 * context_of(later_cell) + Int(is_kept)])
    if not is_kept { continue }

    var nearby = @nodes.shades_before(later)
    (own_step, own_shade) = (u8(step), shade else 0)
    for k in 0..32 {
      nearby[k] = if u8(k) == own_step { own_shade } else { nearby[k] }
    }

    @meter_shade(edit meter, later_cell, nearby, @nodes.shades[later])
  }

  F32(meter.bits())
}

inline fn Model.meter_shade(self, edit meter: Meter, cell: u32, nearby: [u8; 32], shade: u8) {
  _ = @nodes.code_shade(cell, nearby, shade, (context, bit) => {
    meter.add(@chances[2 * context + Int(bit)])
    bit
  })
}

// Calls `visit` once with each shade that's within two steps of a node, in any direction.
pub inline fn Model.each_shade_near(self, node: Size, visit: fn(u8)) {
  corner = @nodes.place(node) - 2 * @nodes.stride() - 2
  var shades = [u8(0); 64], unvisited = u64(0)
  for y in 0..5 {
    shades[8 * y..][..8].copy_from(@nodes.shades[corner + y * @nodes.stride()..][..8])
    cells = @nodes.cells[corner + y * @nodes.stride()..][..8]
    var kept = u8(0)
    for k in 0..8 {
      kept |= if cells[k] & kept_bit != 0 { u8(1) << k } else { 0 }
    }

    unvisited |= u64(kept & 0b11111) << (8 * y)
  }

  while unvisited != 0 {
    shade = shades[unvisited.trailing_zeros()]
    var same = u64(0)
    for k in 0..64 {
      same |= if shades[k] == shade { u64(1) << k } else { 0 }
    }

    unvisited &= ~same
    visit(shade)
  }
}
