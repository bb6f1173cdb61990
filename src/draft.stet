// A sketch that's being improved, with its restored colors kept up to date around each change.
//
// Errors here are measured near the changed pixel only. They drift as changes pile up, so a Draft
// lasts for one step of a round, and the whole picture's error has the last word.
import parallel
import random { Rng }
import cpu/simd512
import ./free_nodes { FreeNodes, window_side }
import ./influence { Influence }
import ./kept_code { Model }
import ./lattice { Planes }
import ./palette { Swatches, squared_distance }
import ./sketch { Sketch }
import ./sketch_file
import ./target { Target, Tone, tone_by }

// The most bits that choosing another shade is expected to save.
const max_shade_saving: F32 = 10.0

pub type Draft {
  target: read Target,
  pub readonly sketch: Sketch,
  pub price: F32,  // how much error one bit of the file is worth
  swatches: Swatches,
  model: Model,
  columns: Size,
  free: FreeNodes,
  colors: Planes,
  slopes: Planes,
}

// Gives a node a shade, or with none lets it go. `change` is what that adds to the error.
pub data Edit { influence: Influence, shade: u8?, shift: Tone, change: F32 }

// What an edit adds to the file, and its bits and its error together, at the draft's price.
pub data Toll { bits: F32, cost: F32 }

// Returns the edit that takes this one back, given the shade that the node had before.
pub fn Edit.undone(take self, shade: u8?) -> Edit {
  Edit {
    influence: take @influence,
    shade,
    shift: tone_by(channel => -@shift[channel]),
    change: -@change,
  }
}

pub fn Draft.new(target: read Target, take sketch: Sketch, price: F32) -> Draft {
  colors = sketch.spread_colors()
  Draft.with_colors(target, sketch, colors, price)
}

// The same, for a sketch whose colors have been spread already.
pub fn Draft.with_colors(
  target: read Target,
  take sketch: Sketch,
  colors: Planes,
  price: F32,
) -> Draft {
  from target

  columns = sketch.lattice.columns()
  var free = FreeNodes.new(columns, sketch.lattice.rows())
  for node in sketch.kept_nodes() { free.set(node, false) }

  model = Model.of(sketch)
  swatches = Swatches.of(sketch.palette)
  var draft = Draft {
    target,
    sketch,
    price,
    swatches,
    model,
    columns,
    free,
    colors: [],
    slopes: [],
  }

  draft.set_colors(colors.map(plane => {
    var own = List<F32>()
    own.reserve(plane.size + window_side)
    own.extend(plane)
    own
  }))

  draft
}

// Starts again from the sketch as it is now, which takes away the drift.
pub fn Draft.refresh(edit self) {
  (@colors, @slopes) = ([], [])
  @model.recount()
  @set_colors(@sketch.spread_colors())
}

fn Draft.set_colors(edit self, take colors: Planes) {
  @slopes = parallel.filled_by(3, channel => @target.slopes(channel, colors[channel]))
  @colors = colors

  // An influence works on whole rows of a window, even where a narrow lattice cuts them short.
  for edit plane in @colors { plane.grow_by(window_side, 0.0) }
  for edit plane in @slopes { plane.grow_by(window_side, 0.0) }
}

pub fn Draft.file(self) -> List<u8> { sketch_file.encode_with(@sketch, @model.nodes) }

// How badly the picture is restored around a node.
pub fn Draft.badness(self, node: Size) -> F32 {
  squared_length(@slopes[0][node], @slopes[1][node], @slopes[2][node])
}

inline fn squared_length(red: F32, green: F32, blue: F32) -> F32 {
  red * red + green * green + blue * blue
}

// Returns up to `count` free nodes that are badly restored.
pub simd fn Draft.bad_nodes(self, count: Size, edit rng: Rng) -> List<Size> {
  require count > 0

  simd512.enable()

  // Each group of nodes puts forward its worst. Chance has a say, so that a node which no color in
  // the palette would help doesn't win every time.
  group_count = min(count, @sketch.kept.size)
  var worst = List.filled(group_count, F32(0)), nodes = List.filled(group_count, u32(0))
  var draws = List.filled(group_count, u64(0)), own_rng = rng
  for start in 0..@sketch.kept.size by group_count {
    size = min(group_count, @sketch.kept.size - start)
    edit chances = draws[..size]
    for i, shade in @sketch.kept[start..][..size] {
      chances[i] = if shade is none { own_rng.next() } else { 0 }
    }

    (reds, greens) = (@slopes[0][start..][..size], @slopes[1][start..][..size])
    blues = @slopes[2][start..][..size]
    edit highest = worst[..size]
    edit winners = nodes[..size]
    first = u32(start)
    for i in 0..size {
      badness = squared_length(reds[i], greens[i], blues[i]) * fraction_of(chances[i])
      winners[i] = if badness > highest[i] { first +% u32(i) } else { winners[i] }
      highest[i] = if badness > highest[i] { badness } else { highest[i] }
    }
  }

  rng = own_rng
  var found = List<Size>()
  for i, node in nodes {
    if worst[i] > 0.0 { found.push(node) }
  }

  found
}

// Returns what `Rng.float` makes of these bits.
inline fn fraction_of(bits: u64) -> F32 { F32(Int(bits >> 11)) * (1.0 / F32(1 << 53)) }

// Returns the edit that keeps a node, in the shade that's best for the picture around it. That's
// often not the nearest to the node's own color.
pub fn Draft.keeping(self, node: Size) -> Edit { @keeping_by(Influence.of(@target, @free, node)) }

// The same, with an influence that's already been worked out.
pub fn Draft.keeping_by(self, take influence: Influence) -> Edit {
  node = influence.node
  pull = influence.dot(@slopes)
  ideal = tone_by(channel => @colors[channel][node] - pull[channel] / influence.energy)
  shade = @best_shade(node, ideal, influence.energy)
  shift = @shift_to(node, shade)
  edit_of(influence, shade, shift, pull)
}

// Returns the shade that costs least. One that's nearly as close as the nearest may be much
// cheaper, if it's in use nearby.
simd fn Draft.best_shade(self, node: Size, ideal: Tone, energy: F32) -> u8 {
  closest = @swatches.nearest(ideal)
  if @price == 0.0 { return closest }

  least_miss = squared_distance(ideal, @sketch.palette[closest])
  var best = closest, least_cost = F32.infinity()
  @model.each_shade_near(node, shade => {
    added_error = energy * (squared_distance(ideal, @sketch.palette[shade]) - least_miss)
    if shade == closest or added_error > @price * max_shade_saving or added_error >= least_cost {
      return
    }

    (closest_bits, bits) = @model.bits_with(node, closest, shade)
    least_cost = min(least_cost, @price * closest_bits)
    cost = added_error + @price * bits
    if cost < least_cost { (best, least_cost) = (shade, cost) }
  })

  best
}

// Returns the edit that keeps a node in the shade nearest to the color that it's restored in now.
pub fn Draft.holding(self, node: Size) -> Edit {
  influence = Influence.of(@target, @free, node)
  shade = @swatches.nearest(tone_by(channel => @colors[channel][node]))
  pull = influence.dot(@slopes)
  edit_of(influence, shade, @shift_to(node, shade), pull)
}

// Returns the edit that lets a kept node go, so that it settles at its neighbors' average.
pub fn Draft.releasing(self, node: Size) -> Edit {
  influence = Influence.of(@target, @free, node)
  stiffness = influence.stiffness
  var shift = [F32(0); 3]

  // With no stiffness, nothing else in reach pulls on the node, and it stays as it is.
  if stiffness > 0.01 {
    for channel, values in @colors {
      each_neighbor(node, @columns, @sketch.kept.size, neighbor => {
        shift[channel] += (values[neighbor] - values[node]) / stiffness
      })
    }
  }

  pull = influence.dot(@slopes)
  edit_of(influence, none, shift, pull)
}

fn edit_of(take influence: Influence, shade: u8?, shift: Tone, pull: Tone) -> Edit {
  energy = influence.energy
  change =
    tone_by(channel => shift[channel] * (2.0 * pull[channel] + shift[channel] * energy)).sum()
  Edit { influence, shade, shift, change }
}

// Prices an edit that hasn't been applied. Most are dropped for their error alone, and never get
// here.
pub fn Draft.toll(self, wanted: Edit) -> Toll {
  @toll_from(@sketch.kept[wanted.influence.node], wanted)
}

// The same, whether or not it has been, given the shade that the node had before.
pub fn Draft.toll_from(self, before: u8?, wanted: Edit) -> Toll {
  (bits_before, bits_after) = @model.bits_with(wanted.influence.node, before, wanted.shade)
  bits = bits_after - bits_before
  Toll { bits, cost: wanted.change + @price * bits }
}

pub fn Draft.apply(edit self, wanted: Edit) {
  node = wanted.influence.node
  wanted.influence.apply(wanted.shift, edit @colors, edit @slopes)
  @sketch.kept[node] = wanted.shade
  @model.set(node, wanted.shade)
  @free.set(node, wanted.shade is none)
}

fn Draft.shift_to(self, node: Size, shade: u8) -> Tone {
  tone_by(channel => F32(@sketch.palette[shade][channel]) - @colors[channel][node])
}

// Visits the nodes to the left, to the right, above and below.
pub inline fn each_neighbor(node: Size, columns: Size, node_count: Size, visit: fn(Size)) {
  x = node % columns
  if x > 0 { visit(node - 1) }
  if x + 1 < columns { visit(node + 1) }
  if node >= columns { visit(node - columns) }
  if node + columns < node_count { visit(node + columns) }
}
