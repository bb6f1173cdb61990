// Estimates how many bits of the file a change to one node takes.
part of kept_code

// Adding up a price in another order, or as logarithms, changes it by far less than this part.
const rounding = 1e-12

// The nodes of a draft, and odds for pricing changes to them.
pub type Model {
  pub readonly nodes: Nodes,
  chances: List<F64>,  // of a false bit and of a true one, in each context
  prices: Box<Prices>,
  has_every_shade: Bool,
}

// The same odds as bits. The first two lists have a false bit and a true one for each context, and
// then zeros, for bits that aren't coded.
data Prices {
  kept: [F64; 256] = [0.0; 256],
  guesses: [F64; 256] = [0.0; 256],
  spelling: [F64; 256] = [0.0; 256],  // by shade, and 0 for `no_shade`
}

const not_coded = 254

// Returns a model whose odds are those of all the sketch's nodes.
pub fn Model.of(sketch: Sketch) -> Model {
  has_every_shade = sketch.palette.size > no_shade
  var model = Model {
    nodes: Nodes.of(sketch),
    chances: [],
    prices: Box.of(Prices {}),
    has_every_shade,
  }

  model.recount()
  model
}

// Leaves the odds as they are.
pub inline fn Model.set(edit self, node: Size, shade: u8?) { @nodes.set(@nodes.place(node), shade) }

// How many false bits and how many true ones there are in each context.
data Census { counts: [u32; 2 * context_count] = [0; 2 * context_count] }

Census is Sink {
  inline fn bit(edit self, context: Size, bit: Bool) { @counts[2 * context + Int(bit)] += 1 }

  inline fn falses(edit self, contexts: [u8]) {
    for context in contexts { @counts[2 * Int(context)] += 1 }
  }
}

// Makes the odds those of the nodes as they are now.
pub simd fn Model.recount(edit self) {
  simd512.enable()
  var census = Census {}
  @nodes.send_to(edit census)
  counts = census.counts
  @chances = List.filled_by(2 * (first_spelling_context + (1 << @nodes.shade_bits)), place => {
    (F64(counts[place]) + 0.4) / (F64(counts[place] + counts[place ^ 1]) + 0.8)
  })

  @prices.fill_in(@nodes, @chances.map(chance => -chance.log2()))
}

fn Prices.fill_in(edit self, nodes: Nodes, bits: [F64]) {
  (kept, guesses) =
    (bits[..2 * first_guess_context], bits[2 * first_guess_context..2 * first_spelling_context])
  @kept[..kept.size].copy_from(kept)
  @guesses[..guesses.size].copy_from(guesses)
  for shade in 0..min(1 << nodes.shade_bits, Int(no_shade)) {
    var total = 0.0
    _ = nodes.spell(u8(shade), (context, bit) => {
      total += bits[2 * context + Int(bit)]
      bit
    })

    @spelling[shade] = total
  }
}

// Returns the place of a cell's kept bit in `Prices.kept`.
inline fn kept_place(cell: u32) -> u32 {
  place = (context_of(cell) <<% 1) | ((cell >> step_count) & 1)
  if cell & margin_bit != 0 { not_coded } else { place }
}

// A byte for each cell that `flips` covers, for the first of two shades and then for the second.
type Lanes = [u8; 64]

// Returns about how many bits this node and those that depend on it would take, with each of these
// shades.
pub simd fn Model.bits_with(self, node: Size, first: u8?, second: u8?) -> (F32, F32) {
  (at, stride) = (@nodes.place(node), @nodes.stride())
  if @has_every_shade { return (@metered_bits(at, first), @metered_bits(at, second)) }

  // The shades from 6 to the left and 3 above, and then the node's own row again, for `second`.
  var tile = [u8(0); 128]
  for y in 0..8 {
    row = @nodes.shades[at + (if y == 7 { 0 } else { y - reach }) * stride - 2 * reach..][..16]
    for k in 0..16 { tile[16 * y + k] = row[k] }
  }

  (first_shade, second_shade) = (first else no_shade, second else no_shade)
  for k in 0..128 {
    tile[k] = if k == first_place {
      first_shade
    } else if k == second_place {
      second_shade
    } else {
      tile[k]
    }
  }

  var own = [u8(0); 64], seen = [[u8(0); 64]; step_count]
  for k in 0..64 { own[k] = tile[tile_places[step_count][k]] }
  for step in 0..step_count {
    for k in 0..64 { seen[step][k] = tile[tile_places[step][k]] }
  }

  // Each lane follows `Nodes.code_shade`, with no branch, since none of them could be predicted.
  var guess_places = [[u8(0); 64]; max_guesses], spelled = copy own
  for rank in 0..max_guesses {
    var guess = [no_shade; 64], distance = [u8(0); 64], votes = [u8(0); 64]
    for step in reverse 0..step_count {
      for k in 0..64 {
        distance[k] = if seen[step][k] != no_shade { u8(distance_of(step)) } else { distance[k] }
        guess[k] = if seen[step][k] != no_shade { seen[step][k] } else { guess[k] }
      }
    }

    for step in 0..step_count {
      for k in 0..64 {
        votes[k] +%= u8(seen[step][k] == guess[k])
        seen[step][k] = if seen[step][k] == guess[k] { no_shade } else { seen[step][k] }
      }
    }

    for k in 0..64 {
      context = (u8(4 * rank) +% distance[k]) *% max_votes +% min(votes[k], max_votes) -% 1
      is_made = (guess[k] != no_shade) & (spelled[k] != no_shade)
      is_right = guess[k] == own[k]
      guess_places[rank][k] = if is_made { 2 *% context +% u8(is_right) } else { not_coded }
      spelled[k] = if is_right { no_shade } else { spelled[k] }
    }
  }

  var kept = u64(0)
  for k in 0..64 {
    kept |= if own[k] != no_shade { u64(1) << k } else { 0 }
  }

  var totals = [@kept_bits(at, first is not none), 0.0]
  totals[1] = if (first is none) == (second is none) {
    totals[0]
  } else {
    @kept_bits(at, first is none)
  }

  for half in 0..2 {
    var left = u32.wrap(kept >> (32 * half)) & counted_lanes
    while left != 0 {
      k = 32 * half + left.trailing_zeros()
      left &= left - 1
      guesses = @prices.guesses[guess_places[0][k]] + @prices.guesses[guess_places[1][k]]
      totals[half] += guesses + (@prices.guesses[guess_places[2][k]] + @prices.spelling[spelled[k]])
    }
  }

  (@rounded(totals[0], at, first), @rounded(totals[1], at, second))
}

// The node itself and those that depend on it.
const counted_lanes: u32 = 0x7f7f_7f78

const first_place = 16 * reach + 2 * reach
const second_place = 16 * 7 + 2 * reach

// Where each lane finds the shade at each `earlier` step, and then its own.
const tile_places: [Lanes; step_count + 1] = places_in_tile()

fn places_in_tile() -> [Lanes; step_count + 1] {
  var places = [[u8(0); 64]; step_count + 1]
  for step, (right, down) in earlier[..] + [(0, 0)] {
    for k in 0..64 {
      place = 16 * (reach + k % 32 / 8 + down) + reach + k % 8 + right
      places[step][k] = u8(if place == first_place and k >= 32 { second_place } else { place })
    }
  }

  places
}

// Prices the bits that say whether this node and those that depend on it are kept.
inline fn Model.kept_bits(self, at: Size, is_kept: Bool) -> F64 {
  flip: u32 = if @nodes.is_kept(at) == is_kept { 0 } else { 0xffff_ffff }
  var cells = [u32(0); 32], places = [u8(0); 32]
  for down in 0..=reach {
    row = @nodes.cells[at + down * @nodes.stride() - reach..][..8]
    for k in 0..8 { cells[8 * down + k] = row[k] ^ (flips[down][k] & flip) }
  }

  for k in 0..32 { places[k] = u8.wrap(kept_place(cells[k])) }

  var totals = [0.0; 2]
  for k in 0..32 {
    if (counted_lanes >> k) & 1 == 1 { totals[k % 2] += @prices.kept[places[k]] }
  }

  totals[0] + totals[1]
}

// The file depends on how a price rounds, so the rare close call is settled in the plain order.
inline fn Model.rounded(self, bits: F64, at: Size, shade: u8?) -> F32 {
  low = F32(bits - rounding * (bits + 1.0))
  if low == F32(bits + rounding * (bits + 1.0)) { low } else { @metered_bits(at, shade) }
}

// Multiplies up how likely some bits are.
data Meter { likelihood: F64 = 1.0, earlier_bits: F64 = 0.0 }

fn Meter.bits(self) -> F64 { @earlier_bits - @likelihood.log2() }

fn Meter.add(edit self, chance: F64) {
  @likelihood *= chance

  // Logarithms are slow, so one is taken only before the product could underflow.
  if @likelihood < 1e-200 { (@earlier_bits, @likelihood) = (@bits(), 1.0) }
}

// The same as `bits_with`, for one shade and a bit at a time.
simd fn Model.metered_bits(self, at: Size, shade: u8?) -> F32 {
  flip = u32(@nodes.is_kept(at) == (shade is none))
  var meter = Meter {}
  @meter_node(
    edit meter,
    @nodes.cells[at] ^ (flip << step_count),
    @nodes.shades_before(at),
    shade else 0,
  )
  for step, (right, down) in earlier {
    later = at - down * @nodes.stride() - right
    var nearby = @nodes.shades_before(later)
    nearby[step] = shade else no_shade
    @meter_node(edit meter, @nodes.cells[later] ^ (flip << step), nearby, @nodes.shades[later])
  }

  F32(meter.bits())
}

fn Model.meter_node(self, edit meter: Meter, cell: u32, nearby: [u8; 32], shade: u8) {
  if cell & margin_bit != 0 { return }
  meter.add(@chances[kept_place(cell)])
  if cell & kept_bit == 0 { return }
  _ = @nodes.code_shade(cell, nearby, shade, (context, bit) => {
    meter.add(@chances[2 * context + Int(bit)])
    bit
  })
}

// Calls `visit` once with each shade that's within two steps of a node, in any direction.
pub inline fn Model.each_shade_near(self, node: Size, visit: fn(u8)) {
  corner = @nodes.place(node) - 2 * @nodes.stride() - 2
  var shades = [u8(0); 64], unvisited = u64(0)
  for y in 0..5 {
    shades[8 * y..][..8].copy_from(@nodes.shades[corner + y * @nodes.stride()..][..8])
    cells = @nodes.cells[corner + y * @nodes.stride()..][..8]
    var kept = u8(0)
    for k in 0..8 {
      kept |= if cells[k] & kept_bit != 0 { u8(1) << k } else { 0 }
    }

    unvisited |= u64(kept & 0b11111) << (8 * y)
  }

  while unvisited != 0 {
    shade = shades[unvisited.trailing_zeros()]
    var same = u64(0)
    for k in 0..64 {
      same |= if shades[k] == shade { u64(1) << k } else { 0 }
    }

    unvisited &= ~same
    visit(shade)
  }
}
