// Estimates how many bits of the file a change to one node takes.
part of kept_code

// Adding up a price in another order, or as logarithms, changes it by far less than this part.
const rounding = 1e-12

// The nodes of a draft, and odds for pricing changes to them.
pub type Model {
  nodes: Nodes,
  chances: List<F64>,  // of a false bit and of a true one, in each context
  prices: Box<Prices>,
}

// The same odds as bits, arranged so that looking one up needs no test.
data Prices {
  kept: [F64; 256] = [0.0; 256],  // by context and bit, and then 0 for a node that doesn't count
  spelling: [F64; 256] = [0.0; 256],

  // By rank, step, votes and bit. A guess with no votes isn't made, and costs nothing.
  guesses: [[[[F64; 2]; max_votes + 1]; 32]; max_guesses] =
    [[[[0.0; 2]; max_votes + 1]; 32]; max_guesses],
}

// Returns a model whose odds are those of all these nodes.
pub simd fn Model.of(columns: Side, color_count: Size, kept: [u8?]) -> Model {
  nodes = Nodes.new(columns, kept.size / columns, color_count)
  var model = Model { nodes, chances: [], prices: Box.of(Prices {}) }
  for node, shade in kept {
    if shade is not none { model.set(node, shade) }
  }

  model.recount()
  model
}

// Leaves the odds as they are.
pub inline fn Model.set(edit self, node: Size, shade: u8?) { @nodes.set(@nodes.place(node), shade) }

// Makes the odds those of the nodes as they are now.
pub simd fn Model.recount(edit self) {
  // Most nodes are counted in the same context, so each of several sets of counts takes its turn.
  var kept_counts = [[u32(0); 256]; 4], counts = [u32(0); 2 * context_count]
  for start in @nodes.row_start(0)..@nodes.row_start(@nodes.rows) by 16 {
    cells = @nodes.cells[start..][..16]
    var places = [u8(0); 16], kept = u16(0)
    for k in 0..16 { places[k] = u8.wrap(kept_place(cells[k])) }
    for k in 0..16 {
      kept |= if cells[k] & kept_bit != 0 { u16(1) << k } else { 0 }
    }

    for k, place in places { kept_counts[k % 4][place] += 1 }

    while kept != 0 {
      at = start + kept.trailing_zeros()
      kept &= kept - 1
      _ = @nodes.code_shade(
        @nodes.cells[at],
        @nodes.shades_before(at),
        @nodes.shades[at],
        (context, bit) => {
          counts[2 * context + Int(bit)] += 1
          bit
        },
      )
    }
  }

  for place in 0..2 * first_guess_context {
    counts[place] = u32(kept_counts.sum(set => set[place]))
  }

  @chances = List.filled_by(2 * (first_spelling_context + (1 << @nodes.shade_bits)), place => {
    (F64(counts[place]) + 0.4) / (F64(counts[place] + counts[place ^ 1]) + 0.8)
  })

  @prices.fill_in(@nodes, @chances.map(chance => -chance.log2()))
}

fn Prices.fill_in(edit self, nodes: Nodes, bits: [F64]) {
  @kept[..2 * first_guess_context].copy_from(bits[..2 * first_guess_context])
  for rank in 0..max_guesses {
    for step in 0..step_count {
      for votes in 1..=max_votes {
        @guesses[rank][step][votes].copy_from(bits.chunk(guess_context(rank, step, votes), 2))
      }
    }
  }

  for shade in 0..1 << nodes.shade_bits {
    var total = 0.0
    _ = nodes.spell(u8(shade), (context, bit) => {
      total += bits[2 * context + Int(bit)]
      bit
    })

    @spelling[shade] = total
  }
}

// Returns the place of a cell's kept bit in `Prices.kept`. This is `context_of` for vectors.
inline fn kept_place(cell: u32) -> u32 {
  nearby = cell & ((1 << near) - (1 << touching))
  is_crowded = nearby & (nearby -% 1) != 0
  has_further = cell & (kept_bit - (1 << near)) != 0
  crowd: u32 = if nearby != 0 { 2 + u32(is_crowded) } else { u32(has_further) }
  place = ((cell & ((1 << touching) - 1)) << 3) | (crowd << 1) | ((cell >> step_count) & 1)
  if cell & margin_bit != 0 { 2 * first_guess_context } else { place }
}

// Returns about how many bits this node and those that depend on it would take, if it had this
// shade.
pub simd fn Model.bits_with(self, node: Size, shade: u8?) -> F32 {
  simd512.enable()
  (at, stride) = (@nodes.place(node), @nodes.stride())

  // Each lane is a cell that `flips` covers, as it would be.
  flip: u32 = if @nodes.is_kept(at) == (shade is none) { 0xffff_ffff } else { 0 }
  var cells = [u32(0); 32], places = [u8(0); 32], kept = u32(0)
  for down in 0..=reach {
    row = @nodes.cells[at + down * stride - reach..][..8]
    for k in 0..8 {
      cells[8 * down + k] = if flips[down][k] == 0 {
        margin_bit
      } else {
        row[k] ^ (flips[down][k] & flip)
      }
    }
  }

  for k in 0..32 { places[k] = u8.wrap(kept_place(cells[k])) }
  for k in 0..32 {
    kept |= if cells[k] & kept_bit != 0 { u32(1) << k } else { 0 }
  }

  var totals = [0.0; 2]
  for k in reach..31 { totals[k % 2] += @prices.kept[places[k]] }

  var bits = totals[0] + totals[1]
  own_shade = shade else 0
  while kept != 0 {
    lane = kept.trailing_zeros()
    kept &= kept - 1
    later = at + lane / 8 * stride + lane % 8 - reach
    nearby = with_shade(@nodes.shades_before(later), lane_steps[lane], own_shade)
    later_shade = if later == at { own_shade } else { @nodes.shades[later] }
    bits += @prices.of_shade(cells[lane], nearby, later_shade)
  }

  // The file depends on how this rounds, so the rare close call is settled in the plain order.
  low = F32(bits - rounding * (bits + 1.0))
  if low == F32(bits + rounding * (bits + 1.0)) { low } else { @metered_bits(at, shade) }
}

// The step from each of those lanes back to the node, or past the last step if there's none.
const lane_steps: List<u8> =
  List.filled_by(32, lane => u8(flips[lane / 8][lane % 8].trailing_zeros()))

inline fn with_shade(nearby: [u8; 32], step: u8, shade: u8) -> [u8; 32] {
  var changed = nearby
  for k in 0..32 {
    changed[k] = if u8(k) == step { shade } else { nearby[k] }
  }

  changed
}

// Prices `Nodes.code_shade` with no branch, since none of them could be predicted.
inline fn Prices.of_shade(self, cell: u32, nearby: [u8; 32], shade: u8) -> F64 {
  var unoffered = cell & (kept_bit - 1), bits = 0.0, guessed = u32(0)
  right_steps = steps_with(nearby, shade)
  for rank in 0..max_guesses {
    step = (unoffered | kept_bit).trailing_zeros()
    votes = steps_with(nearby, nearby[step]) & unoffered
    is_right = votes & right_steps != 0
    bits += @guesses[rank][step][min(votes.count_ones(), max_votes)][Int(is_right)]
    guessed |= u32(is_right)
    unoffered = (unoffered ^ votes) & (guessed -% 1)
  }

  bits + F64(1 - guessed) * @spelling[shade]
}

// Multiplies up how likely some bits are.
data Meter { likelihood: F64 = 1.0, earlier_bits: F64 = 0.0 }

fn Meter.bits(self) -> F64 { @earlier_bits - @likelihood.log2() }

fn Meter.add(edit self, chance: F64) {
  @likelihood *= chance

  // Logarithms are slow, so one is taken only before the product could underflow.
  if @likelihood < 1e-200 { (@earlier_bits, @likelihood) = (@bits(), 1.0) }
}

// The same as `bits_with`, a bit at a time.
fn Model.metered_bits(self, at: Size, shade: u8?) -> F32 {
  hint.no_inline()
  flip = u32(@nodes.is_kept(at) == (shade is none))
  var meter = Meter {}
  @meter_node(
    edit meter,
    @nodes.cells[at] ^ (flip << step_count),
    @nodes.shades_before(at),
    shade else 0,
  )
  for step, (right, down) in earlier {
    later = at - down * @nodes.stride() - right
    nearby = with_shade(@nodes.shades_before(later), u8(step), shade else 0)
    @meter_node(edit meter, @nodes.cells[later] ^ (flip << step), nearby, @nodes.shades[later])
  }

  F32(meter.bits())
}

fn Model.meter_node(self, edit meter: Meter, cell: u32, nearby: [u8; 32], shade: u8) {
  if cell & margin_bit != 0 { return }
  meter.add(@chances[2 * context_of(cell) + Int(cell & kept_bit != 0)])
  if cell & kept_bit == 0 { return }
  _ = @nodes.code_shade(cell, nearby, shade, (context, bit) => {
    meter.add(@chances[2 * context + Int(bit)])
    bit
  })
}

// Calls `visit` once with each shade that's within two steps of a node, in any direction.
pub inline fn Model.each_shade_near(self, node: Size, visit: fn(u8)) {
  corner = @nodes.place(node) - 2 * @nodes.stride() - 2
  var shades = [u8(0); 64], unvisited = u64(0)
  for y in 0..5 {
    shades[8 * y..][..8].copy_from(@nodes.shades[corner + y * @nodes.stride()..][..8])
    cells = @nodes.cells[corner + y * @nodes.stride()..][..8]
    var kept = u8(0)
    for k in 0..8 {
      kept |= if cells[k] & kept_bit != 0 { u8(1) << k } else { 0 }
    }

    unvisited |= u64(kept & 0b11111) << (8 * y)
  }

  while unvisited != 0 {
    shade = shades[unvisited.trailing_zeros()]
    var same = u64(0)
    for k in 0..64 {
      same |= if shades[k] == shade { u64(1) << k } else { 0 }
    }

    unvisited &= ~same
    visit(shade)
  }
}
