// Moves kept pixels toward badly restored places, keeping a move only if it lowers the error.
import random { Rng }
import ./draft { Draft, Edit }

// How many of the eight nodes around a pixel are tried in one nudge.
const nudge_tries = 2

// Tries each pixel in another shade, and a step away.
pub fn nudge(edit draft: Draft, edit rng: Rng) {
  var nodes = draft.sketch.kept_nodes()
  rng.shuffle(edit nodes)
  for node in nodes { try_move(edit draft, node, edit rng) }
}

// Lifts a pixel, and puts it down in the best place and shade that it finds, or else puts it back.
fn try_move(edit draft: Draft, from: Size, edit rng: Rng) {
  before = draft.sketch.kept[from] else panic("only a kept pixel is moved")
  lifting = draft.releasing(from)
  draft.apply(lifting)

  var choices: List<Edit> = [draft.keeping_by(lifting.influence)]
  for place in worst_beside(draft, from, edit rng) { choices.push(draft.keeping(place)) }

  if best_choice(draft, lifting, before, choices) is some(best) {
    draft.apply(choices[best])
  } else {
    draft.apply(lifting.undone(before))
  }
}

// Returns the choice that costs least, if it's better than where the pixel was lifted from. The
// error has to fall, and by enough to pay for any more bits that the move takes.
fn best_choice(draft: Draft, lifting: Edit, before: u8, choices: [Edit]) -> Size? {
  claim if result is some(best) { lifting.change + choices[best].change < 0.0 }

  if choices.all(choice => lifting.change + choice.change >= 0.0) { return none }

  costs = choices.map(choice => draft.toll(choice).cost)
  best = try costs.find_min_by(cost => cost)
  does_fall = lifting.change + choices[best].change < 0.0
  if does_fall and draft.toll_from(before, lifting).cost + costs[best] < 0.0 { best } else { none }
}

fn worst_beside(draft: Draft, node: Size, edit rng: Rng) -> List<Size> {
  (columns, rows) = (draft.sketch.lattice.columns(), draft.sketch.lattice.rows())
  (x, y) = (node % columns, node / columns)
  var free = List<(F32, Size)>()
  for near_y in max(y - 1, 0)..min(y + 2, rows) {
    for near_x in max(x - 1, 0)..min(x + 2, columns) {
      near = near_y * columns + near_x
      if near != node and draft.sketch.kept[near] is none {
        free.push((-draft.badness(near) * F32(rng.float()), near))
      }
    }
  }

  free.sort_by(choice => choice.0)
  free.first_items(nudge_tries).map(choice => choice.1)
}
