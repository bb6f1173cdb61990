// Fills a grid from a few held values, so that every other node is the average of its neighbors.
//
// Plain averaging carries a value only one node further in each sweep. So each cycle gathers what's
// still out of balance onto coarser and coarser grids, corrects it on the coarsest first, and
// averages a few times on each grid on the way back up. This is a multigrid solver.
//
// The decoder's pictures depend on every detail here, so a change to the arithmetic or the counts
// is a change to the file format. It only adds, multiplies and divides IEEE floats, in a fixed
// order, which gives the same bits on every machine.
import ./vectors { Vector, alternate, doubled, lanes, lefts, rights, vector_by, zeros }

const cycles = 10

// Beside a long fence of held nodes, the coarse grids can overshoot, so that the values swing from
// cycle to cycle and may even grow. So if the last cycle still asked for a correction of more than
// this many shades, extra ones follow, which make only half of each correction.
const settled_correction: F32 = 0.25

// How far each sweep of a pair moves a node toward its neighbors' average. Together these two
// (Chebyshev's) remove the most of the ripples that a coarser grid can't see.
const short_step: F32 = 0.5625
const long_step: F32 = 1.375
const pairs_of_sweeps = 2

// About how many vectors go through all of a cycle's steps together, while they're in the cache.
const band_size = 512

// How many rows of zeros a plane has above and below, so that a sweep needs no test for the edges.
const margin = 3

// How a grid's planes are laid out. A row is `width` vectors, padded with zeros.
data Grid { width: Width, rows: Width }

type Width = Int where 1 <= it <= 1 << 16

// A grid, and how strongly each node is tied to the next one in its row and to the one below it.
// `inverse` is 1 over the sum of all its ties, or 0 if it has none.
data Level { grid: Grid, east: List<Vector>, south: List<Vector>, inverse: List<Vector> }

// A level's part of one solution. `pull` is what the held values or the finer grid ask of a node.
data Work { values: List<Vector>, pull: List<Vector> }

// The grids for one set of held nodes. It can spread any values from those nodes.
//
// The finest grid needs no ties. Each is 1 or 0, and leaving a held node at 0 has the same effect.
pub type Spreader {
  columns: Width,
  pub readonly held: List<Size>,
  grid: Grid,
  inverse: List<Vector>,
  totals: List<[u8; lanes]>,  // each free node's number of neighbors, and 0 for any other
  coarse: List<Level>,        // from the finest to a single node
}

pub simd fn Spreader.new(columns: Width, rows: Width, take held: List<Size>) -> Spreader {
  // Each row ends in at least one zero, which keeps it apart from the next.
  grid = Grid { width: columns / lanes + 1, rows }
  var free = grid.blank(), leak = grid.blank()
  for y in 0..rows {
    for i, edit vector in free.chunk(y + margin, grid.width) {
      end = i32(columns - lanes * i)
      vector = vector_by(k => if i32(k) < end { 1.0 } else { 0.0 })
    }
  }

  for node in held {
    at = grid.place(node, columns)
    free[at / lanes][at % lanes] = 0.0
    grid.each_beside(at, (vector, lane) => { leak[vector][lane] += 1.0 })
  }

  var east = grid.blank(), south = grid.blank()
  for i in grid.start(0)..grid.start(rows) {
    (own, right, below) = (free[i], rights(free[i], free[i + 1]), free[i + grid.width])
    east[i] = vector_by(k => own[k] * right[k])
    south[i] = vector_by(k => own[k] * below[k])
  }

  for i, own in free { leak[i] = vector_by(k => own[k] * leak[i][k]) }

  var totals = List.filled(free.size, [u8(0); lanes])
  for i in grid.start(0)..grid.start(rows) {
    total = grid.total_ties(east, south, leak, i)
    for k in 0..lanes { totals[i][k] = u8(total[k].to_int_clamped(0, 4)) }
    free[i] = inverted(total)
  }

  coarse = coarser_levels(grid, east, south, leak, u64(max(columns, rows) - 1).bit_width())
  Spreader { columns, held, grid, inverse: free, totals, coarse }
}

// Each coarse node stands for a block of 2 by 2. The ties between blocks are halved, since the
// blocks' centers are twice as far apart. `leak` has each node's ties to the held nodes beside it.
simd fn coarser_levels(
  fine: Grid,
  fine_east: [Vector],
  fine_south: [Vector],
  fine_leak: [Vector],
  count: Size,
) -> List<Level> {
  if count == 0 { return [] }
  grid = fine.coarser()
  var east = grid.blank(), south = grid.blank(), leak = grid.blank(), inverse = grid.blank()
  fine.each_block(fine_east, edit east, (_, b, _, d) => 0.5 * b + 0.5 * d)
  fine.each_block(fine_south, edit south, (_, _, c, d) => 0.5 * c + 0.5 * d)
  fine.gather(fine_leak, edit leak)
  for i in grid.start(0)..grid.start(grid.rows) {
    inverse[i] = inverted(grid.total_ties(east, south, leak, i))
  }

  var levels = coarser_levels(grid, east, south, leak, count - 1)
  levels.insert(0, Level { grid, east, south, inverse })
  levels
}

inline fn Grid.total_ties(
  self,
  east: [Vector],
  south: [Vector],
  leak: [Vector],
  i: Size,
) -> Vector {
  (left, right, above, below) = (lefts(east[i - 1], east[i]), east[i], south[i - @width], south[i])
  vector_by(k => leak[i][k] + left[k] + right[k] + above[k] + below[k])
}

inline fn inverted(total: Vector) -> Vector {
  vector_by(k => if total[k] > 0.0 { 1.0 / total[k] } else { 0.0 })
}

// Returns the value of every node, given those of the held ones, of which there's at least one.
pub simd fn Spreader.spread(self, held_values: [u8], extra_cycles: Size) -> List<F32> {
  require held_values.size == @held.size, held_values.size > 0

  // It works on differences from one held value, so that a single color comes out exactly flat.
  base = F32(held_values[0])
  differences = @solve(held_values, extra_cycles)

  // The room to spare is for the last row's padding, and then for a draft's.
  var values = List<F32>()
  values.reserve(@columns * @grid.rows + 2 * lanes)
  for y in 0..@grid.rows {
    for solved in differences.chunk(y + margin, @grid.width) {
      values.extend(vector_by(k => base + solved[k]))
    }

    values.truncate((y + 1) * @columns)
  }

  for i, node in @held { values[node] = F32(held_values[i]) }
  values
}

// Returns the finest grid's differences from the first held value.
simd fn Spreader.solve(self, held_values: [u8], extra_cycles: Size) -> List<Vector> {
  var work = @grid.blank_work(), coarse = @coarse.map(level => level.grid.blank_work())
  for i, value in held_values {
    if value == held_values[0] { continue }
    @grid.each_beside(@grid.place(@held[i], @columns), (vector, lane) => {
      work.pull[vector][lane] += F32(
        Int(@totals[vector][lane] != 0) * (Int(value) - held_values[0])
      )
    })
  }

  if coarse.size > 0 {
    // This has a ring for each pair of sweeps, and room for two rows of imbalance.
    var scratch = List.filled((pairs_of_sweeps + 1) * @grid.ring_size(), zeros)
    @grid.gather(work.pull, edit coarse[0].pull)
    for cycle in 1..=cycles + extra_cycles {
      @solve_coarse(edit coarse, edit scratch)
      is_last = cycle >= cycles and @coarse[0].is_settled(coarse[0].values)
      if cycle > cycles {
        for edit vector in coarse[0].values { vector = vector_by(k => 0.5 * vector[k]) }
      }

      @smooth(edit work, edit coarse[0], edit scratch, not is_last)
      if is_last { break }
    }
  }

  take work.values
}

// Whether these corrections are all small. Those of nodes with no ties mean nothing.
inline fn Level.is_settled(self, corrections: [Vector]) -> Bool {
  var largest = zeros
  for i, correction in corrections {
    inverse = @inverse[i]
    largest = vector_by(k => {
      size = if inverse[k] == 0.0 { 0.0 } else { correction[k].abs() }
      if size > largest[k] { size } else { largest[k] }
    })
  }

  largest.all(size => size <= settled_correction)
}

// Finds the first coarse level's values from its pull.
simd fn Spreader.solve_coarse(self, edit works: [Work], edit scratch: [Vector]) {
  for depth in 1..works.size {
    grid = @coarse[depth - 1].grid
    works.edit_two(depth - 1, depth, (edit fine, edit coarse) => {
      grid.gather(fine.pull, edit coarse.pull)
    })
  }

  for depth in reverse 0..works.size {
    level = @coarse[depth]
    if depth + 1 == works.size {
      works[depth].values.fill(zeros)
    } else {
      works.edit_two(depth, depth + 1, (edit work, edit coarse) => {
        level.grid.each_correction(coarse.values, 0, level.grid.rows, (i, correction) => {
          work.values[i] = correction
        })
      })
    }

    for _ in 0..pairs_of_sweeps { level.sweep_twice(edit works[depth], edit scratch) }
  }
}

inline fn Level.sweep_twice(self, edit work: Work, edit scratch: [Vector]) {
  size = work.values.size
  (pull, inverse) = (work.pull[..size], @inverse[..size])
  (east, south) = (@east[..size], @south[..size])
  edit ring = scratch[..@grid.ring_size()]
  ring.fill(zeros)
  @grid.sweep_twice(edit work.values, edit ring, 0, @grid.rows + 2, (i, near) => {
    (left_ties, right_ties) = (lefts(east[i - 1], east[i]), east[i])
    (above_ties, below_ties) = (south[i - @grid.width], south[i])
    vector_by(k => {
      across = left_ties[k] * near.left[k] + right_ties[k] * near.right[k]
      down = above_ties[k] * near.above[k] + below_ties[k] * near.below[k]
      (pull[i][k] + across + down) * inverse[i][k]
    })
  })
}

// Corrects the finest grid and sweeps it. If another cycle follows, it then gathers what's still
// out of balance.
simd fn Spreader.smooth(
  self,
  edit work: Work,
  edit coarse: Work,
  edit scratch: [Vector],
  has_next: Bool,
) {
  (grid, ring_size) = (@grid, @grid.ring_size())
  (pull, inverse) = (work.pull[..work.values.size], @inverse[..work.values.size])
  scratch.fill(zeros)

  // Each step lags behind the one before it, by the rows that that one hasn't finished.
  height = (band_size / grid.width + 1).round_up(2)
  for top in 0..grid.rows + 8 by height {
    bottom = top + height
    grid.each_correction(coarse.values, top, bottom, (i, correction) => {
      value = work.values[i]
      work.values[i] =
        vector_by(k => if inverse[i][k] == 0.0 { 0.0 } else { value[k] + correction[k] })
    })

    for pair in 0..pairs_of_sweeps {
      lag = 3 * pair + 1
      grid.sweep_twice(
        edit work.values,
        edit scratch.chunk(pair, ring_size),
        top - lag,
        bottom - lag,
        (i, near) => { vector_by(k => near.sum(pull[i], k) * inverse[i][k]) },
      )
    }

    if not has_next { continue }
    edit left_over = scratch.chunk(pairs_of_sweeps, ring_size)[..2 * grid.width]
    for y in max(top - 8, 0)..min(bottom - 8, grid.rows) by 2 {
      @imbalance(work, grid.start(y), edit left_over)
      edit sums = coarse.pull.chunk(y / 2 + margin, (grid.width + 1) / 2)
      combine_rows(left_over[..grid.width], left_over[grid.width..], edit sums, block_sum)
    }
  }
}

// Finds how far each node is from its neighbors' average, times their number, from `first` on.
inline fn Spreader.imbalance(self, work: Work, first: Size, edit out: [Vector]) {
  (count, values) = (out.size, work.values[..])
  (pull, totals) = (work.pull[first..][..count], @totals[first..][..count])
  (above, below) = (values[first - @grid.width..][..count], values[first + @grid.width..][..count])
  following = values[first + 1..][..count]
  var before = values[first - 1], own = values[first]
  for i in 0..count {
    after = following[i]
    near = Near {
      left: lefts(before, own),
      right: rights(own, after),
      above: above[i],
      below: below[i],
    }

    out[i] = vector_by(k => {
      total = F32(totals[i][k])
      if total == 0.0 { 0.0 } else { near.sum(pull[i], k) - total * own[k] }
    })

    (before, own) = (own, after)
  }
}

// The values on the four sides of a vector's nodes.
data Near { left: Vector, right: Vector, above: Vector, below: Vector }

inline fn Near.sum(self, pull: Vector, k: Size) -> F32 {
  pull[k] + (@left[k] + @right[k]) + (@above[k] + @below[k])
}

// Moves each node of these rows toward the average that `average_at` gives, by a short step and
// then a long one. The long one follows just over a row behind, so the short one's results go only
// to a ring, which starts as zeros and is kept from one band of rows to the next.
inline fn Grid.sweep_twice(
  self,
  edit values: [Vector],
  edit ring: [Vector],
  top: Int,
  bottom: Int,
  average_at: fn(Size, Near) -> Vector,
) {
  require ring.size.is_power_of_two()

  (width, mask) = (@width, ring.size - 1)
  (first, end) = (@start(max(top, 0)), min(@start(max(bottom, 0)), @start(@rows + 1) + 1))
  if first >= end { return }
  var before = values[first - 1], own = values[first], latest = ring[(first - 1) & mask]
  var halfway_before = ring[(first - width - 2) & mask], halfway = ring[(first - width - 1) & mask]
  for i in first..end {
    late = i - width - 1
    halfway_after = ring[(late + 1) & mask]
    later_average = average_at(late, Near {
      left: lefts(halfway_before, halfway),
      right: rights(halfway, halfway_after),
      above: ring[(late - width) & mask],
      below: latest,
    })

    after = values[i + 1]
    average = average_at(i, Near {
      left: lefts(before, own),
      right: rights(own, after),
      above: values[i - width],
      below: values[i + width],
    })

    values[late] = vector_by(k => halfway[k] + long_step * (later_average[k] - halfway[k]))
    latest = vector_by(k => own[k] + short_step * (average[k] - own[k]))
    ring[i & mask] = latest
    (before, own, halfway_before, halfway) = (own, after, halfway, halfway_after)
  }
}

fn Grid.coarser(self) -> Grid { Grid { width: @width.ceil_div(2), rows: @rows.ceil_div(2) } }
fn Grid.blank(self) -> List<Vector> { List.filled(@width * (@rows + 2 * margin), zeros) }
fn Grid.blank_work(self) -> Work { Work { values: @blank(), pull: @blank() } }

// Returns where a node is in a plane, counting in lanes.
fn Grid.place(self, node: Size, columns: Width) -> Size {
  (node / columns + margin) * lanes * @width + node % columns
}

// Calls `visit` with the vector and the lane on each side of a place.
inline fn Grid.each_beside(self, at: Size, visit: fn(Size, Size)) {
  for beside in [at - lanes * @width, at - 1, at + 1, at + lanes * @width] {
    visit(beside / lanes, beside % lanes)
  }
}

// A power of two that's enough for two rows and two vectors.
fn Grid.ring_size(self) -> Size { 2 << u64(@width).bit_width() }

// Returns the index of a row's first vector.
inline fn Grid.start(self, y: Size) -> Size { (y + margin) * @width }

inline fn block_sum(a: F32, b: F32, c: F32, d: F32) -> F32 { (a + b) + (c + d) }

// Sets each coarse node to the sum of its block.
inline fn Grid.gather(self, fine: [Vector], edit coarse: [Vector]) {
  @each_block(fine, edit coarse, block_sum)
}

// The same for any function of a block's four nodes, in reading order.
inline fn Grid.each_block(
  self,
  fine: [Vector],
  edit coarse: [Vector],
  combine: fn(F32, F32, F32, F32) -> F32,
) {
  for y in 0..(@rows + 1) / 2 {
    (upper, lower) = (fine.chunk(2 * y + margin, @width), fine.chunk(2 * y + margin + 1, @width))
    combine_rows(upper, lower, edit coarse.chunk(y + margin, (@width + 1) / 2), combine)
  }
}

inline fn combine_rows(
  upper: [Vector],
  lower: [Vector],
  edit coarse: [Vector],
  combine: fn(F32, F32, F32, F32) -> F32,
) {
  for i, edit out in coarse {
    (next_upper, next_lower) = if 2 * i + 1 < upper.size {
      (upper[2 * i + 1], lower[2 * i + 1])
    } else {
      (zeros, zeros)
    }

    (a, b) = (alternate(upper[2 * i], next_upper, 0), alternate(upper[2 * i], next_upper, 1))
    (c, d) = (alternate(lower[2 * i], next_lower, 0), alternate(lower[2 * i], next_lower, 1))
    out = vector_by(k => combine(a[k], b[k], c[k], d[k]))
  }
}

// Calls `visit` with the index of each vector of these rows, and the values of its nodes' blocks.
inline fn Grid.each_correction(
  self,
  coarse: [Vector],
  top: Size,
  bottom: Size,
  visit: fn(Size, Vector),
) {
  for y in top / 2..(min(bottom, @rows) + 1) / 2 {
    for i, corrections in coarse.chunk(y + margin, (@width + 1) / 2) {
      at = @start(2 * y) + 2 * i
      visit(at, doubled(corrections, 0))
      visit(at + @width, doubled(corrections, 0))
      if 2 * i + 1 < @width {
        visit(at + 1, doubled(corrections, 1))
        visit(at + 1 + @width, doubled(corrections, 1))
      }
    }
  }
}
