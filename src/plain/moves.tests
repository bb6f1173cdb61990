// Moves kept pixels toward badly restored places, keeping a move only if it lowers the error.
import random { Rng }
import ./draft { Draft }

// How many of the eight nodes around a pixel are tried in one nudge.
const nudge_tries = 2

// Tries each pixel in another shade, and a step away.
pub fn nudge(edit draft: Draft, edit rng: Rng) {
  var nodes = draft.sketch.kept_nodes()
  rng.shuffle(edit nodes)
  for node in nodes { try_move(edit draft, node, edit rng) }
}

// Lifts a pixel, and puts it down in the best place and shade that it finds, or else puts it back.
fn try_move(edit draft: Draft, from: Size, edit rng: Rng) {
  before = draft.sketch.kept[from] else panic("only a kept pixel is moved")
  lifting = draft.releasing(from)
  draft.apply(lifting)

  var best = draft.keeping_by(lifting.influence)
  for place in worst_beside(draft, from, edit rng) {
    keeping = draft.keeping(place)
    if keeping.cost < best.cost { best = keeping }
  }

  // The error has to fall, and by enough to pay for any more bits that the move takes.
  is_better = lifting.change + best.change < 0.0 and lifting.cost + best.cost < 0.0
  draft.apply(if is_better { best } else { lifting.undone(before) })
}

fn worst_beside(draft: Draft, node: Size, edit rng: Rng) -> List<Size> {
  (columns, rows) = (draft.sketch.lattice.columns(), draft.sketch.lattice.rows())
  (x, y) = (node % columns, node / columns)
  var free = List<(F32, Size)>()
  for near_y in max(y - 1, 0)..min(y + 2, rows) {
    for near_x in max(x - 1, 0)..min(x + 2, columns) {
      near = near_y * columns + near_x
      if near != node and draft.sketch.kept[near] is none {
        free.push((-draft.badness(near) * F32(rng.float()), near))
      }
    }
  }

  free.sort_by(choice => choice.0)
  free.first_items(nudge_tries).map(choice => choice.1)
}
