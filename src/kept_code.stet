// Codes which nodes are kept, and their shades (places in the palette).
//
// Kept pixels gather along edges, and tend to have a color that's already close by. So each node is
// coded with odds that depend on the nodes before it, above and to the left.
import ./coder { Coder, Odds, symbol }

const reach = 4

// Earlier nodes within reach, nearest first, as steps to the right and down.
const earlier: List<(Int, Int)> = earlier_steps()

// How many of the closest steps count as touching, and as near.
const touching = 4
const near = 10

// How many nearby shades are offered before a shade is spelled out.
const max_guesses = 3

fn earlier_steps() -> List<(Int, Int)> {
  var steps = List<(Int, Int)>()
  for down in -reach..=0 {
    for right in -reach..=reach {
      if down < 0 or right < 0 { steps.push((right, down)) }
    }
  }

  steps.sorted_by(((right, down)) => right * right + down * down)
}

// A shade that's been seen nearby: at which of the `earlier` steps first, and how many times.
data Guess { shade: u8, step: Size, votes: Size }

// Returns the nodes that are in the file. `given` is ignored by a Reader, but has to be as long.
// A damaged file can give shades up to the next power of two above the palette's.
pub fn code<C: Coder>(edit coder: C, columns: Size, color_count: Size, given: [u8?]) -> List<u8?> {
  var kept_odds = [Odds {}; 4 << touching], guess_odds = [Odds {}; max_guesses * 4 * 3]
  var shade_odds = List.filled(1 << u64(color_count - 1).bit_width(), Odds {})
  var kept = List<u8?>.filled(given.size, none)

  // For each node, a bit for each of the `earlier` steps that leads to a kept node.
  var surroundings = List.filled(given.size, u64(0))
  for node, shade in given {
    around = surroundings[node]
    if not coder.bit(edit kept_odds[kept_context(around)], shade is not none) { continue }

    guesses = guesses_at(kept, node, columns, around)
    kept[node] = code_guess(edit coder, edit guess_odds, guesses, shade else 0)
      else u8(symbol(edit coder, edit shade_odds, shade else 0))

    x = node % columns
    for step, (right, down) in earlier {
      later = node - down * columns - right
      if 0 <= x - right < columns and later < given.size { surroundings[later] |= u64(1) << step }
    }
  }

  kept
}

fn kept_context(around: u64) -> Size {
  near_count = ((around & ((1 << near) - 1)) >> touching).count_ones()
  crowd = if near_count > 0 { 1 + min(near_count, 2) } else { Int(around >> near != 0) }
  4 * Int(around & ((1 << touching) - 1)) + crowd
}

fn guesses_at(kept: [u8?], node: Size, columns: Size, around: u64) -> List<Guess> {
  var guesses = List<Guess>()
  for step, (right, down) in earlier {
    if (around >> step) & 1 == 0 { continue }
    shade = kept[node + down * columns + right] else panic("`around` lists only kept nodes")
    if edit guesses.first_where(guess => guess.shade == shade) is some(guess) {
      guess.votes += 1
    } else if guesses.size < max_guesses {
      guesses.push(Guess { shade, step, votes: 1 })
    }
  }

  guesses
}

// Returns the shade if it's one of the guesses.
fn code_guess<C: Coder>(edit coder: C, edit odds: [Odds], guesses: [Guess], shade: u8) -> u8? {
  for rank, guess in guesses {
    distance = Int(guess.step >= 2) + Int(guess.step >= touching) + Int(guess.step >= near)
    context = (rank * 4 + distance) * 3 + min(guess.votes, 3) - 1
    if coder.bit(edit odds[context], shade == guess.shade) { return guess.shade }
  }

  none
}
