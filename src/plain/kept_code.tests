// Codes which nodes are kept, and their shades (places in the palette).
//
// Kept pixels gather along edges, and tend to have a color that's already close by. So each node is
// coded with odds that depend on the nodes before it, above and to the left.
import ./coder { Census, Coder, Meter, Odds, symbol }

const reach = 3

// Earlier nodes within reach, nearest first, as steps to the right and down.
const earlier: List<(Int, Int)> = earlier_steps()

// How many of the closest steps count as touching, and as near.
const touching = 4
const near = 10

// How many nearby shades are offered before a shade is spelled out.
const max_guesses = 3

fn earlier_steps() -> List<(Int, Int)> {
  var steps = List<(Int, Int)>()
  for down in -reach..=0 {
    for right in -reach..=reach {
      if down < 0 or right < 0 { steps.push((right, down)) }
    }
  }

  steps.sorted_by(((right, down)) => right * right + down * down)
}

// A shade that's been seen nearby: at which of the `earlier` steps first, and how many times.
data Guess { shade: u8, step: Size, votes: Size }

// The nodes that have been set so far, and the odds for coding them.
pub type Model {
  columns: Size,
  kept: List<u8?>,
  surroundings: List<u64>,  // for each node, a bit for each `earlier` step that finds a kept node
  kept_odds: [Odds; 4 << touching] = [Odds {}; 4 << touching],
  guess_odds: [Odds; max_guesses * 4 * 3] = [Odds {}; max_guesses * 4 * 3],
  shade_odds: List<Odds>,
}

// Returns the nodes that are in the file. `given` is ignored by a Reader, but has to be as long.
// A damaged file can give shades up to the next power of two above the palette's.
pub fn code<C: Coder>(edit coder: C, columns: Size, color_count: Size, given: [u8?]) -> List<u8?> {
  model_after(edit coder, columns, color_count, given).kept
}

// Returns a model whose odds are those of all these nodes, for pricing changes to them.
pub fn Model.of(columns: Size, color_count: Size, kept: [u8?]) -> Model {
  var census = Census {}
  model_after(edit census, columns, color_count, kept)
}

fn model_after<C: Coder>(edit coder: C, columns: Size, color_count: Size, given: [u8?]) -> Model {
  var model = Model {
    columns,
    kept: List.filled(given.size, none),
    surroundings: List.filled(given.size, u64(0)),
    shade_odds: List.filled(1 << u64(color_count - 1).bit_width(), Odds {}),
  }

  for node, shade in given { model.set(node, model.code_node(edit coder, node, shade)) }
  model
}

pub fn Model.set(edit self, node: Size, shade: u8?) {
  if (@kept[node] is none) != (shade is none) {
    each_later(node, @columns, @kept.size, (later, step) => {
      @surroundings[later] ^= u64(1) << step
    })
  }

  @kept[node] = shade
}

// Returns about how many bits this node and those that depend on it would take, if it had this
// shade.
pub fn Model.bits_with(edit self, node: Size, shade: u8?) -> F32 {
  before = @kept[node]
  @set(node, shade)
  var meter = Meter.new()
  _ = @code_node(edit meter, node, shade)
  each_later(node, @columns, @kept.size, (later, _) => {
    _ = @code_node(edit meter, later, @kept[later])
  })

  @set(node, before)
  F32(meter.bits())
}

// Calls `visit` with each node that has this one among its `earlier` nodes, and with that step.
inline fn each_later(node: Size, columns: Size, node_count: Size, visit: fn(Size, Size)) {
  x = node % columns
  for step, (right, down) in earlier {
    later = node - down * columns - right
    if 0 <= x - right < columns and later < node_count { visit(later, step) }
  }
}

inline fn Model.code_node<C: Coder>(edit self, edit coder: C, node: Size, shade: u8?) -> u8? {
  if not coder.bit(edit @kept_odds[kept_context(@surroundings[node])], shade is not none) {
    return none
  }

  @code_shade(edit coder, node, shade else 0)
}

// Offers the first few different shades that are nearby, nearest first, and else spells it out.
fn Model.code_shade<C: Coder>(edit self, edit coder: C, node: Size, shade: u8) -> u8 {
  var guesses = [Guess { shade: 0, step: 0, votes: 0 }; max_guesses], count: Size = 0
  var around = @surroundings[node]
  while around != 0 {
    step = around.trailing_zeros()
    around &= around - 1
    (right, down) = earlier[step]
    seen = @kept[node + down * @columns + right] else panic("`surroundings` lists only kept nodes")
    if edit guesses[..count].first_where(guess => guess.shade == seen) is some(guess) {
      guess.votes += 1
    } else if count < max_guesses {
      guesses[count] = Guess { shade: seen, step, votes: 1 }
      count += 1
    }
  }

  for rank, guess in guesses[..count] {
    distance = Int(guess.step >= 2) + Int(guess.step >= touching) + Int(guess.step >= near)
    context = (rank * 4 + distance) * 3 + min(guess.votes, 3) - 1
    if coder.bit(edit @guess_odds[context], shade == guess.shade) { return guess.shade }
  }

  u8(symbol(edit coder, edit @shade_odds, shade))
}

fn kept_context(around: u64) -> Size {
  near_count = ((around & ((1 << near) - 1)) >> touching).count_ones()
  crowd = if near_count > 0 { 1 + min(near_count, 2) } else { Int(around >> near != 0) }
  4 * Int(around & ((1 << touching) - 1)) + crowd
}

// Returns the shades within two steps of a node, in any direction.
pub fn Model.shades_near(self, node: Size) -> List<u8> {
  var shades = List<u8>()
  (x, y) = (node % @columns, node / @columns)
  for near_y in max(y - 2, 0)..min(y + 3, @kept.size / @columns) {
    for shade in @kept[
      near_y * @columns + max(x - 2, 0)..near_y * @columns + min(x + 3, @columns)
    ] {
      if shade is some(index) { shades.push_unique(index) }
    }
  }

  shades
}
