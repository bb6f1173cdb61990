// Adds kept pixels where they help most and drops those that help least, to fill a byte budget.
//
// A pixel in a line of its own color may take two bits of the file, and a lone one twenty. So each
// is weighed by its cost: the error that it adds, plus its bits at the draft's price.
import parallel
import random { Rng }
import ./draft { Draft, Edit, each_neighbor }
import ./sketch { Sketch }
import ./target { Target }

// How many places are tried for each pixel that's wanted.
const tries_per_pixel = 4

// A typical kept pixel's size in the file.
const bits_per_pixel: F32 = 8.0

// While a sketch grows, its bits are priced at this part of what the last stage's bits gained.
const growing_discount: F32 = 0.5

// An error of 1 is the least that a picture can have, so a smaller gain is only rounding.
const least_gain: F32 = 1.0

// A node, and the cost of keeping or releasing it.
data Prospect { node: Size, cost: F32 }

// What an edit added to the error and to the file.
data Outcome { change: F32, bits: F32 }

// Adds pixels in stages until the budget is nearly spent. Each stage sees what the last one left
// badly restored. The draft that it returns may be a little over the budget.
pub fn grow(target: read Target, take sketch: Sketch, budget: Size, edit rng: Rng) -> Draft {
  var draft = Draft.new(target, sketch, 0.0)
  loop {
    room = spare_bits(draft.file(), budget) / bits_per_pixel
    if room <= F32(budget / 50) { break }

    recolor(edit draft)
    count = room.to_int_clamped(1, draft.sketch.kept_count() / 4 + 8)
    was_free = draft.price == 0.0
    gain = add_pixels(edit draft, count, edit rng)

    // A fence takes several pixels, so it has to gain as much for each bit as single ones just did.
    draft.price = (gain else 0.0) / bits_per_pixel
    has_fenced = add_fenced(edit draft, count / 4 + 1, edit rng)
    if gain is none and not has_fenced and was_free { break }
    draft.price *= growing_discount
    draft.refresh()
  }

  draft
}

fn spare_bits(file: [u8], budget: Size) -> F32 { 8.0 * F32(budget - file.size) }

// An early pixel's color has to stand for a wide area, and no longer suits once others join it.
fn recolor(edit draft: Draft) {
  for node in draft.sketch.kept_nodes() {
    keeping = draft.keeping(node)
    if keeping.change < 0.0 { draft.apply(keeping) }
  }
}

// Returns how much error an added pixel removed on average, or none if none was worth adding.
fn add_pixels(edit draft: Draft, count: Size, edit rng: Rng) -> F32? {
  var gains = List<F32>()
  for place in best_places(draft, tries_per_pixel * count, edit rng).first_items(count) {
    if carry_out(edit draft, place) is some(done) { gains.push(max(-done.change, 0.0)) }
  }

  if gains.is_empty() { none } else { gains.sum() / F32(gains.size) }
}

// Keeps a free node or releases a kept one, unless changes nearby have made that much less
// attractive than it was. Two pixels can each make the other look needless.
fn carry_out(edit draft: Draft, prospect: Prospect) -> Outcome? {
  node = prospect.node
  wanted = if draft.sketch.kept[node] is none { draft.keeping(node) } else { draft.releasing(node) }
  toll = draft.toll(wanted)
  if toll.cost > prospect.cost + 0.5 * prospect.cost.abs() { return none }
  draft.apply(wanted)
  Outcome { change: wanted.change, bits: toll.bits }
}

// Tries up to `count` nodes, and returns those that would lower the error, best first.
fn best_places(draft: Draft, count: Size, edit rng: Rng) -> List<Prospect> {
  tried = parallel.map(draft.bad_nodes(count, edit rng), node => {
    keeping = draft.keeping(node)
    if keeping.change < -least_gain {
      Prospect { node, cost: draft.toll(keeping).cost }
    } else {
      none
    }
  })

  tried.filter_map(prospect => prospect).sorted_by(prospect => prospect.cost)
}

// A thin line on a blank page can't be started with one pixel, whose color would bleed into the
// page. So this tries up to `count` pixels with a fence around each, which holds its neighbors at
// the colors that they have now. Returns whether it added any.
pub fn add_fenced(edit draft: Draft, count: Size, edit rng: Rng) -> Bool {
  (columns, node_count) = (draft.sketch.lattice.columns(), draft.sketch.kept.size)
  var has_added = false
  for node in draft.bad_nodes(count, edit rng) {
    if draft.sketch.kept[node] is not none { continue }

    var edits = List<Edit>(), fence_cost = F32(0)
    each_neighbor(node, columns, node_count, neighbor => {
      if draft.sketch.kept[neighbor] is none {
        holding = draft.holding(neighbor)
        fence_cost += draft.toll(holding).cost
        draft.apply(holding)
        edits.push(holding)
      }
    })

    keeping = draft.keeping(node)
    change = keeping.change + edits.sum(fence => fence.change)
    if change < -least_gain and draft.toll(keeping).cost + fence_cost < 0.0 {
      draft.apply(keeping)
      has_added = true
    } else {
      while edits.pop() is some(fence) { draft.apply(fence.undone(none)) }
    }
  }

  has_added
}

// Returns the kept nodes, with the one that would be missed least first.
fn least_useful(draft: Draft) -> List<Prospect> {
  parallel
    .map(draft.sketch.kept_nodes(), node => Prospect {
      node,
      cost: draft.toll(draft.releasing(node)).cost,
    })
    .sorted_by(prospect => prospect.cost)
}

// Moves the budget from the least useful pixels to the most badly restored places, however far
// away, for as long as that pays. It then resets the price by the last trade that it looked at.
pub fn trade(edit draft: Draft, budget: Size, edit rng: Rng) {
  var sources = least_useful(draft).reversed()
  var spare = spare_bits(draft.file(), budget), price_gap = F32(0)
  for place in best_places(draft, sources.size + 8, edit rng) {
    while spare < 0.0 and sources.pop() is some(source) {
      if carry_out(edit draft, source) is some(done) { spare -= done.bits }
    }

    // At the right price, the last pixel to come and the last to go would both just break even.
    source_cost = sources.last()?.cost else 0.0
    price_gap = (source_cost - place.cost) / (2.0 * bits_per_pixel)
    if place.cost + source_cost >= 0.0 and spare < 2.0 * bits_per_pixel { break }
    if carry_out(edit draft, place) is some(done) { spare -= done.bits }
  }

  // Bits that nothing wanted were priced too high.
  if spare >= 4.0 * bits_per_pixel { price_gap = -draft.price }
  draft.price = (draft.price + price_gap).clamp(draft.price / 2.0, draft.price * 2.0)
}

// Drops pixels until the file fits the budget, and returns that file. Returns none if it still
// doesn't fit when there are no pixels left.
pub fn trim(edit draft: Draft, budget: Size) -> List<u8>? {
  claim if result is some(file) { file.size <= budget }

  var file = draft.file(), spare = spare_bits(file, budget)
  if file.size <= budget { return file }
  while draft.sketch.kept_count() > 0 {
    for source in least_useful(draft) {
      done = carry_out(edit draft, source) else continue

      // An estimate leaves out the bits that the odds take to learn, so it's taken on the high
      // side, and only says when to encode the file and find out.
      spare += max(-done.bits, 0.0) + bits_per_pixel
      if spare < 0.0 { continue }
      file = draft.file()
      if file.size <= budget { return file }
      spare = spare_bits(file, budget)
    }
  }

  file = draft.file()
  if file.size <= budget { file } else { none }
}
