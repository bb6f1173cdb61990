// Moves kept pixels toward badly restored places, keeping a move only if it lowers the error.
import random { Rng }
import ./draft { Draft, Edit }

// How many of the eight nodes around a pixel are tried in one nudge.
const nudge_tries = 2

// Tries each pixel in another shade, and a step away.
pub fn nudge(edit draft: Draft, edit rng: Rng) {
  var nodes = draft.sketch.kept_nodes()
  rng.shuffle(edit nodes)
  for node in nodes { try_move(edit draft, node, edit rng) }
}

// Lifts a pixel, and puts it down in the best place and shade that it finds, or else puts it back.
fn try_move(edit draft: Draft, from: Size, edit rng: Rng) {
  before = draft.sketch.kept[from] else panic("only a kept pixel is moved")
  lifting = draft.releasing(from)
  draft.apply(lifting)

  var choices: List<Edit> = [draft.keeping_by(lifting.influence)]
  for place in worst_beside(draft, from, edit rng) { choices.push(draft.keeping(place)) }

  if best_choice(draft, lifting, before, choices) is some(best) {
    draft.apply(choices[best])
  } else {
    draft.apply(lifting.undone(before))
  }
}

// Returns the choice that costs least, if it's better than where the pixel was lifted from. The
// error has to fall, and by enough to pay for any more bits that the move takes.
fn best_choice(draft: Draft, lifting: Edit, before: u8, choices: [Edit]) -> Size? {
  if choices.all(choice => lifting.change + choice.change >= 0.0) { return none }

  // The first choice is in the old place, and often in the old shade.
  from = lifting.influence.node
  lifted_bits = draft.bits_with(from, none)
  staying_bits = choices[0].bits_after else draft.bits_with(from, choices[0].shade)
  var best: Size = 0, least_cost = draft.cost_of(choices[0].change, staying_bits - lifted_bits)
  for index in 1..choices.size {
    cost = draft.toll(choices[index]).cost
    if cost < least_cost { (best, least_cost) = (index, cost) }
  }

  if lifting.change + choices[best].change >= 0.0 { return none }
  old_bits = if choices[0].shade == before { staying_bits } else { draft.bits_with(from, before) }
  if draft.cost_of(lifting.change, lifted_bits - old_bits) + least_cost < 0.0 { best } else { none }
}

fn worst_beside(draft: Draft, node: Size, edit rng: Rng) -> List<Size> {
  (columns, rows) = (draft.sketch.lattice.columns(), draft.sketch.lattice.rows())
  (x, y) = (node % columns, node / columns)
  var free = List<(F32, Size)>()
  for near_y in max(y - 1, 0)..min(y + 2, rows) {
    for near_x in max(x - 1, 0)..min(x + 2, columns) {
      near = near_y * columns + near_x
      if near != node and draft.sketch.kept[near] is none {
        free.push((-draft.badness(near) * F32(rng.float()), near))
      }
    }
  }

  free.sort_by(choice => choice.0)
  free.first_items(nudge_tries).map(choice => choice.1)
}
