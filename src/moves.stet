// Moves kept pixels toward badly restored places, keeping a move only if it lowers the error.
import random { Rng }
import ./draft { Draft }
import ./placing { best_places, least_useful }

// How many of the eight nodes around a pixel are tried in one nudge.
const nudge_tries = 2

// Lifts the pixel at `from`, and puts it down at the best of `places`, in the best shade for there.
// If that doesn't lower the error, it puts the pixel back.
fn try_move(edit draft: Draft, from: Size, places: fn(Draft) -> List<Size>) {
  before = draft.sketch.kept[from] else panic("only a kept pixel is moved")
  lifting = draft.releasing(from)
  draft.apply(lifting)

  var best = draft.keeping_by(lifting.influence)
  for place in places(draft) {
    keeping = draft.keeping(place)
    if keeping.change < best.change { best = keeping }
  }

  draft.apply(if lifting.change + best.change < 0.0 { best } else { lifting.undone(before) })
}

// Tries each pixel in another shade, and a step away.
pub fn nudge(edit draft: Draft, edit rng: Rng) {
  var nodes = draft.sketch.kept_nodes()
  rng.shuffle(edit nodes)
  for node in nodes {
    try_move(edit draft, node, lifted => worst_beside(lifted, node, edit rng))
  }
}

fn worst_beside(draft: Draft, node: Size, edit rng: Rng) -> List<Size> {
  (columns, rows) = (draft.sketch.lattice.columns(), draft.sketch.lattice.rows())
  (x, y) = (node % columns, node / columns)
  var free = List<(F32, Size)>()
  for near_y in max(y - 1, 0)..min(y + 2, rows) {
    for near_x in max(x - 1, 0)..min(x + 2, columns) {
      near = near_y * columns + near_x
      if near != node and draft.sketch.kept[near] is none {
        free.push((-draft.badness(near) * F32(rng.float()), near))
      }
    }
  }

  free.sort_by(choice => choice.0)
  free.first_items(nudge_tries).map(choice => choice.1)
}

// Moves the least useful pixels to the places that most need one, however far away.
pub fn relocate(edit draft: Draft, edit rng: Rng) {
  sources = least_useful(draft)
  places = best_places(draft, sources.size, edit rng)
  for rank, place in places {
    source = sources[rank]
    if source.change + place.change >= 0.0 { break }
    try_move(edit draft, source.node, _ => [place.node])
  }
}
