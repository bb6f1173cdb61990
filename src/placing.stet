// Adds kept pixels where they help most and drops those that help least, to fill a byte budget.
import random { Rng }
import ./draft { Draft }
import ./sketch { Sketch }
import ./sketch_file
import ./target { Target }

// How many places are tried for each pixel that's wanted.
const tries_per_pixel = 4

// A typical kept pixel's cost in the file, for guessing how many to add or drop.
const bits_per_pixel = 8

// A node, and what keeping or releasing it would add to the error.
pub data Prospect { node: Size, change: F32 }

// Adds pixels in stages, each of which sees what the last one left badly restored. The result may
// be a little over the budget.
pub fn grow(target: Target, take sketch: Sketch, budget: Size, edit rng: Rng) -> Sketch {
  var grown = sketch
  loop {
    kept_count = grown.kept_count()
    room = 8 * (budget - sketch_file.encode(grown).size) / bits_per_pixel
    if room < 2 { break }

    var draft = Draft.new(target, grown)
    recolor(edit draft)
    add_pixels(edit draft, min(room, kept_count / 4 + 8), edit rng)
    grown = draft.sketch
    if grown.kept_count() <= kept_count { break }
  }

  grown
}

// An early pixel's color has to stand for a wide area, and no longer suits once others join it.
fn recolor(edit draft: Draft) {
  for node in draft.sketch.kept_nodes() {
    keeping = draft.keeping(node)
    if keeping.change < 0.0 { draft.apply(keeping) }
  }
}

fn add_pixels(edit draft: Draft, count: Size, edit rng: Rng) {
  prospects = best_places(draft, tries_per_pixel * count, edit rng)
  for prospect in prospects.first_items(count) {
    // A pixel that was just added nearby may have done most of this one's work.
    keeping = draft.keeping(prospect.node)
    if keeping.change < 0.5 * prospect.change { draft.apply(keeping) }
  }
}

// Tries up to `count` badly restored nodes, and returns those that are worth keeping, best first.
pub fn best_places(draft: Draft, count: Size, edit rng: Rng) -> List<Prospect> {
  if count == 0 { return [] }

  // Each group of nodes puts forward its worst. Chance has a say, so that a node which no color in
  // the palette would help doesn't win every time.
  var worst = List.filled(min(count, draft.sketch.kept.size), (F32(0), Size(0)))
  for node, shade in draft.sketch.kept {
    if shade is not none { continue }
    badness = draft.badness(node) * F32(rng.float())
    if badness > worst[node % worst.size].0 { worst[node % worst.size] = (badness, node) }
  }

  worst.retain(((badness, _)) => badness > 0.0)
  var prospects = worst.map(((_, node)) => Prospect { node, change: draft.keeping(node).change })

  // An error of 1 is the least that a picture can have, so a smaller gain is only rounding.
  prospects.retain(prospect => prospect.change < -1.0)
  prospects.sorted_by(prospect => prospect.change)
}

// Returns the kept nodes, with the one that would be missed least first.
pub fn least_useful(draft: Draft) -> List<Prospect> {
  draft.sketch.kept_nodes()
    .map(node => Prospect { node, change: draft.releasing(node).change })
    .sorted_by(prospect => prospect.change)
}

// Drops pixels until the file fits the budget, or there are none left.
pub fn trim(edit draft: Draft, budget: Size) {
  var excess = sketch_file.encode(draft.sketch).size - budget
  while excess > 0 and draft.sketch.kept_count() > 0 {
    var quota = 0
    for prospect in least_useful(draft) {
      if quota == 0 { quota = (8 * excess).ceil_div(bits_per_pixel) }

      // Two pixels can each make the other look needless, so the cost is measured again.
      releasing = draft.releasing(prospect.node)
      if releasing.change > prospect.change + prospect.change.abs() { continue }
      draft.apply(releasing)
      quota -= 1
      if quota == 0 { excess = sketch_file.encode(draft.sketch).size - budget }
      if excess <= 0 { return }
    }
  }
}
