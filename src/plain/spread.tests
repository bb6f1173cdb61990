// Fills a grid from a few held values, so that every other node is the average of its neighbors.
//
// Plain averaging carries a value only one node further in each sweep. So each cycle gathers what's
// still out of balance onto coarser and coarser grids, corrects it on the coarsest first, and
// averages a few times on each grid on the way back up. This is a multigrid solver.
//
// The decoder's pictures depend on every detail here, so a change to the arithmetic or the counts
// is a change to the file format. It only adds, multiplies and divides IEEE floats, in a fixed
// order, which gives the same bits on every machine.

const cycles = 10

// Beside a long fence of held nodes, the coarse grids can overshoot, so that the values swing from
// cycle to cycle and may even grow. So if the last cycle still asked for a correction of more than
// this many shades, extra ones follow, which make only half of each correction.
const settled_correction: F32 = 0.25

// How far each sweep of a pair moves a node toward its neighbors' average. Together these two
// (Chebyshev's) remove the most of the ripples that a coarser grid can't see.
const short_step: F32 = 0.5625
const long_step: F32 = 1.375
const pairs_of_sweeps = 2

// One grid. Each list has a spare row of zeros above and below it, so that a sweep needs no test
// for the edges.
type Level {
  columns: Size,
  rows: Size,
  east: List<F32>,   // how strongly a node is tied to the next one in its row
  south: List<F32>,  // and to the one below it
  leak: List<F32>,   // and to the held nodes beside it
  total: List<F32>,  // the sum of a node's ties
  inverse: List<F32>,
}

// A level's part of one solution. `pull` is what the held values or the finer grid ask of a node.
type Work { values: List<F32>, pull: List<F32>, spare: List<F32> }

// The grids for one set of held nodes, finest first. It can spread any values from those nodes.
pub type Spreader { is_held: List<Bool>, levels: List<Level> }

pub fn Spreader.new(columns: Size, rows: Size, take is_held: List<Bool>) -> Spreader {
  require columns > 0, rows > 0, is_held.size == columns * rows

  var finest = Level.blank(columns, rows)
  for y in 0..rows {
    for x in 0..columns {
      node = y * columns + x
      if x + 1 < columns { finest.tie(node, node + 1, is_held, true) }
      if y + 1 < rows { finest.tie(node, node + columns, is_held, false) }
    }
  }

  // The coarsest grid is a single node.
  var levels: List<Level> = [finest]
  for depth in 0..u64(max(columns, rows) - 1).bit_width() { levels.push(levels[depth].coarser()) }
  for edit level in levels { level.add_up_ties() }
  Spreader { is_held, levels }
}

// Replaces the value of each node that isn't held. If none is held, it changes nothing.
pub fn Spreader.spread(self, edit values: [F32], extra_cycles: Size) {
  require values.size == @is_held.size

  // It works on differences from one held value, so that a single color comes out exactly flat.
  base = values[@is_held.find(true) else return]
  var works = @levels.map(level => level.blank_work())
  columns = @levels[0].columns
  for node, is_held in @is_held {
    if not is_held { continue }
    each_neighbor(node, columns, values.size, neighbor => {
      if not @is_held[neighbor] { works[0].pull[columns + neighbor] += values[node] - base }
    })
  }

  var correction = F32(0)
  for _ in 0..cycles { correction = @cycle(edit works, 1.0) }
  for _ in 0..extra_cycles {
    if correction <= settled_correction { break }
    correction = @cycle(edit works, 0.5)
  }

  solved = works[0].values[columns..]
  for node, is_held in @is_held {
    if not is_held { values[node] = base + solved[node] }
  }
}

pub inline fn each_neighbor(node: Size, columns: Size, node_count: Size, visit: fn(Size)) {
  x = node % columns
  if x > 0 { visit(node - 1) }
  if x + 1 < columns { visit(node + 1) }
  if node >= columns { visit(node - columns) }
  if node + columns < node_count { visit(node + columns) }
}

// Makes this share of the coarse grids' correction, and returns the largest that they asked for.
fn Spreader.cycle(self, edit works: [Work], share: F32) -> F32 {
  var largest = F32(0)
  edit finest = works[0]
  @levels[0].imbalance(finest.values, finest.pull, edit finest.spare)
  for depth in 1..works.size {
    works.edit_two(depth - 1, depth, (edit fine, edit coarse) => {
      left_over = if depth == 1 { fine.spare[..] } else { fine.pull[..] }
      @levels[depth - 1].gather(left_over, edit coarse.pull)
      coarse.values.fill(0.0)
    })
  }

  for depth in reverse 0..works.size {
    level = @levels[depth]
    if depth + 1 < works.size {
      works.edit_two(depth, depth + 1, (edit fine, edit coarse) => {
        level.add_correction(coarse.values, edit fine.values)
      })
    }

    edit work = works[depth]
    for _ in 0..pairs_of_sweeps {
      level.sweep(work.values, work.pull, short_step, edit work.spare)
      level.sweep(work.spare, work.pull, long_step, edit work.values)
    }

    if depth != 1 { continue }
    for at, edit value in work.values {
      if level.total[at] > 0.0 { largest = max(largest, value.abs()) }
      value *= share
    }
  }

  largest
}

fn zeros(columns: Size, rows: Size) -> List<F32> { List.filled(columns * (rows + 2), F32(0)) }

fn Level.blank(columns: Size, rows: Size) -> Level {
  blank = zeros(columns, rows)
  Level { columns, rows, east: blank, south: blank, leak: blank, total: blank, inverse: blank }
}

fn Level.blank_work(self) -> Work {
  blank = zeros(@columns, @rows)
  Work { values: blank, pull: blank, spare: blank }
}

fn Level.tie(edit self, node: Size, next: Size, is_held: [Bool], is_in_row: Bool) {
  match (is_held[node], is_held[next]) {
    (true, true) => {}
    (true, false) => @leak[@columns + next] += 1.0
    (false, true) => @leak[@columns + node] += 1.0
    (false, false) if is_in_row => @east[@columns + node] = 1.0
    (false, false) => @south[@columns + node] = 1.0
  }
}

fn Level.add_up_ties(edit self) {
  for at in @columns..@columns * (@rows + 1) {
    total = @leak[at] + @east[at - 1] + @east[at] + @south[at - @columns] + @south[at]
    @total[at] = total
    @inverse[at] = if total > 0.0 { 1.0 / total } else { 0.0 }
  }
}

// Each coarse node stands for a block of 2 by 2. The ties between blocks are halved, since the
// blocks' centers are twice as far apart.
fn Level.coarser(self) -> Level {
  var coarse = Level.blank(@columns.ceil_div(2), @rows.ceil_div(2))
  @gather(@leak, edit coarse.leak)
  for y in 0..@rows {
    for x in 0..@columns {
      at = (y + 1) * @columns + x
      block = (y / 2 + 1) * coarse.columns + x / 2
      if x % 2 == 1 { coarse.east[block] += 0.5 * @east[at] }
      if y % 2 == 1 { coarse.south[block] += 0.5 * @south[at] }
    }
  }

  coarse
}

// Sets each coarse node to the sum of its block.
simd fn Level.gather(self, fine: [F32], edit coarse: [F32]) {
  coarse_columns = @columns.ceil_div(2)
  coarse.fill(0.0)
  for y in 0..@rows {
    row = fine.chunk(y + 1, @columns)
    edit sums = coarse.chunk(y / 2 + 1, coarse_columns)
    for x in 0..row.size / 2 { sums[x] += row[2 * x] + row[2 * x + 1] }
    if row.size % 2 == 1 { sums[row.size / 2] += row[row.size - 1] }
  }
}

// Adds each coarse node's value to its whole block.
simd fn Level.add_correction(self, coarse: [F32], edit fine: [F32]) {
  for y in 0..@rows {
    corrections = coarse.chunk(y / 2 + 1, @columns.ceil_div(2))
    edit row = fine.chunk(y + 1, @columns)
    for x in 0..row.size / 2 {
      row[2 * x] += corrections[x]
      row[2 * x + 1] += corrections[x]
    }

    if row.size % 2 == 1 { row[row.size - 1] += corrections[row.size / 2] }
  }
}

// Moves each node toward the average of its neighbors, by `step` times the way there.
simd fn Level.sweep(self, values: [F32], pull: [F32], step: F32, edit out: [F32]) {
  @map_nodes(values, pull, @inverse, edit out, (value, sum, inverse) => {
    value + step * (sum * inverse - value)
  })
}

// Finds how far each node is from that average, times the sum of its ties.
simd fn Level.imbalance(self, values: [F32], pull: [F32], edit out: [F32]) {
  @map_nodes(values, pull, @total, edit out, (value, sum, total) => sum - total * value)
}

// Sets each node of `out` from its value, the sum of all that pulls on it, and its `factors` item.
inline fn Level.map_nodes(
  self,
  values: [F32],
  pull: [F32],
  factors: [F32],
  edit out: [F32],
  result_for: fn(F32, F32, F32) -> F32,
) {
  first = @columns
  count = @columns * @rows
  (own, own_pull) = (values[first..][..count], pull[first..][..count])
  (left, left_tie) = (values[first - 1..][..count], @east[first - 1..][..count])
  (right, right_tie) = (values[first + 1..][..count], @east[first..][..count])
  (above, above_tie) = (values[..count], @south[..count])
  (below, below_tie) = (values[2 * first..][..count], @south[first..][..count])
  own_factors = factors[first..][..count]
  edit results = out[first..][..count]
  for i in 0..count {
    across = left_tie[i] * left[i] + right_tie[i] * right[i]
    down = above_tie[i] * above[i] + below_tie[i] * below[i]
    results[i] = result_for(own[i], own_pull[i] + across + down, own_factors[i])
  }
}
