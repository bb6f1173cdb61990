// Fills a grid from a few held values, so that every other node is the average of its neighbors.
//
// Plain averaging carries a value only one node further in each sweep. So each cycle gathers what's
// still out of balance onto coarser and coarser grids, corrects it on the coarsest first, and
// averages a few times on each grid on the way back up. This is a multigrid solver.
//
// The decoder's pictures depend on every detail here, so a change to the arithmetic or the counts
// is a change to the file format. It only adds, multiplies and divides IEEE floats, in a fixed
// order, which gives the same bits on every machine.
import ./vectors { Vector, alternate, doubled, lanes, lefts, rights, vector_by, zeros }

const cycles = 10

// How far each sweep of a pair moves a node toward its neighbors' average. Together these two
// (Chebyshev's) remove the most of the ripples that a coarser grid can't see.
const short_step: F32 = 0.5625
const long_step: F32 = 1.375

// About how many vectors go through all of a cycle's steps together, while they're in the cache.
const band_size = 32

// How a grid's planes are laid out. A row is `width` vectors, padded with zeros, and there's a
// spare row above and below, so that a sweep needs no test for the edges.
data Grid { width: Width, rows: Width }

type Width = Int where 1 <= it <= 1 << 16

// A grid, and how strongly each node is tied to the next one in its row and to the one below it.
// `inverse` is 1 over the sum of all its ties, or 0 if it has none.
data Level { grid: Grid, east: List<Vector>, south: List<Vector>, inverse: List<Vector> }

// A level's part of one solution. `pull` is what the held values or the finer grid ask of a node.
data Work { values: List<Vector>, pull: List<Vector>, spare: List<Vector> }

// The grids for one set of held nodes. It can spread any values from those nodes.
//
// The finest grid needs no ties. Each is 1 or 0, and leaving a held node at 0 has the same effect.
pub type Spreader {
  columns: Width,
  pub readonly held: List<Size>,
  grid: Grid,
  inverse: List<Vector>,
  totals: List<[u8; lanes]>,  // each free node's number of neighbors, and 0 for any other
  coarse: List<Level>,        // from the finest to a single node
}

pub simd fn Spreader.new(columns: Width, rows: Width, take held: List<Size>) -> Spreader {
  // Each row ends in at least one zero, which keeps it apart from the next.
  grid = Grid { width: columns / lanes + 1, rows }
  var free = grid.blank(), leak = grid.blank()
  for y in 0..rows {
    for i, edit vector in free.chunk(y + 1, grid.width) {
      end = i32(columns - lanes * i)
      vector = vector_by(k => if i32(k) < end { 1.0 } else { 0.0 })
    }
  }

  for node in held {
    at = grid.place(node, columns)
    free[at / lanes][at % lanes] = 0.0
    grid.add_beside(edit leak, at, 1.0)
  }

  var east = grid.blank(), south = grid.blank()
  for i in grid.width..grid.width * (rows + 1) {
    (own, right, below) = (free[i], rights(free[i], free[i + 1]), free[i + grid.width])
    east[i] = vector_by(k => own[k] * right[k])
    south[i] = vector_by(k => own[k] * below[k])
  }

  for i, own in free { leak[i] = vector_by(k => own[k] * leak[i][k]) }

  var totals = List.filled(free.size, [u8(0); lanes])
  for i in grid.width..grid.width * (rows + 1) {
    total = grid.total_ties(east, south, leak, i)
    for k in 0..lanes { totals[i][k] = u8(total[k].to_int_clamped(0, 4)) }
    free[i] = inverted(total)
  }

  coarse = coarser_levels(grid, east, south, leak, u64(max(columns, rows) - 1).bit_width())
  Spreader { columns, held, grid, inverse: free, totals, coarse }
}

// Each coarse node stands for a block of 2 by 2. The ties between blocks are halved, since the
// blocks' centers are twice as far apart. `leak` has each node's ties to the held nodes beside it.
simd fn coarser_levels(
  fine: Grid,
  fine_east: [Vector],
  fine_south: [Vector],
  fine_leak: [Vector],
  count: Size,
) -> List<Level> {
  if count == 0 { return [] }
  grid = fine.coarser()
  var east = grid.blank(), south = grid.blank(), leak = grid.blank(), inverse = grid.blank()
  fine.each_block(fine_east, 0, fine.rows, edit east, (_, b, _, d) => 0.5 * b + 0.5 * d)
  fine.each_block(fine_south, 0, fine.rows, edit south, (_, _, c, d) => 0.5 * c + 0.5 * d)
  fine.gather(fine_leak, 0, fine.rows, edit leak)
  for i in grid.width..grid.width * (grid.rows + 1) {
    inverse[i] = inverted(grid.total_ties(east, south, leak, i))
  }

  var levels = coarser_levels(grid, east, south, leak, count - 1)
  levels.insert(0, Level { grid, east, south, inverse })
  levels
}

inline fn Grid.total_ties(
  self,
  east: [Vector],
  south: [Vector],
  leak: [Vector],
  i: Size,
) -> Vector {
  (left, right, above, below) = (lefts(east[i - 1], east[i]), east[i], south[i - @width], south[i])
  vector_by(k => leak[i][k] + left[k] + right[k] + above[k] + below[k])
}

inline fn inverted(total: Vector) -> Vector {
  vector_by(k => if total[k] > 0.0 { 1.0 / total[k] } else { 0.0 })
}

// Returns the value of every node, given those of the held ones, of which there's at least one.
pub simd fn Spreader.spread(self, held_values: [u8]) -> List<F32> {
  require held_values.size == @held.size, held_values.size > 0

  // It works on differences from one held value, so that a single color comes out exactly flat.
  base = F32(held_values[0])
  var work = @grid.blank_work(), coarse = @coarse.map(level => level.grid.blank_work())
  for i, value in held_values {
    if value == held_values[0] { continue }
    @grid.add_beside(edit work.pull, @grid.place(@held[i], @columns), F32(value) - base)
  }

  for i, edit pull in work.pull {
    inverse = @inverse[i]
    pull = vector_by(k => if inverse[k] == 0.0 { 0.0 } else { pull[k] })
  }

  if coarse.size > 0 {
    @grid.gather(work.pull, 0, @grid.rows, edit coarse[0].pull)
    for cycle in 1..=cycles {
      @solve_coarse(edit coarse)
      @smooth(edit work, edit coarse[0], cycle < cycles)
    }
  }

  var values = List<F32>()
  values.reserve(@columns * @grid.rows + 2 * lanes)
  for y in 0..@grid.rows {
    for solved in work.values.chunk(y + 1, @grid.width) {
      values.extend(vector_by(k => base + solved[k]))
    }

    values.truncate((y + 1) * @columns)
  }

  for i, node in @held { values[node] = F32(held_values[i]) }
  values
}

pub inline fn each_neighbor(node: Size, columns: Size, node_count: Size, visit: fn(Size)) {
  x = node % columns
  if x > 0 { visit(node - 1) }
  if x + 1 < columns { visit(node + 1) }
  if node >= columns { visit(node - columns) }
  if node + columns < node_count { visit(node + columns) }
}

// Finds the first coarse level's values from its pull.
simd fn Spreader.solve_coarse(self, edit works: [Work]) {
  for depth in 1..works.size {
    grid = @coarse[depth - 1].grid
    works.edit_two(depth - 1, depth, (edit fine, edit coarse) => {
      grid.gather(fine.pull, 0, grid.rows, edit coarse.pull)
    })
  }

  last = works.size - 1
  works[last].values.fill(zeros)
  @coarse[last].sweep_band(edit works[last], 0, 6)
  for depth in reverse 0..last {
    level = @coarse[depth]
    works.edit_two(depth, depth + 1, (edit work, edit coarse) => {
      level.grid.each_band((top, bottom) => {
        level.grid.each_correction(coarse.values, top, bottom, (i, correction) => {
          work.values[i] = correction
        })

        level.sweep_band(edit work, top, bottom)
      })
    })
  }
}

// Corrects the finest grid and sweeps it. If another cycle follows, it then gathers what's still
// out of balance.
simd fn Spreader.smooth(self, edit work: Work, edit coarse: Work, has_next: Bool) {
  grid = @grid
  grid.each_band((top, bottom) => {
    grid.each_correction(coarse.values, top, bottom, (i, correction) => {
      (value, inverse) = (work.values[i], @inverse[i])
      work.values[i] =
        vector_by(k => if inverse[k] == 0.0 { 0.0 } else { value[k] + correction[k] })
    })

    for lag in [1, 3] {
      @sweep(work.values, work.pull, short_step, top - lag, bottom - lag, edit work.spare)
      @sweep(work.spare, work.pull, long_step, top - lag - 1, bottom - lag - 1, edit work.values)
    }

    if has_next {
      @imbalance(work.values, work.pull, top - 5, bottom - 5, edit work.spare)
      grid.gather(work.spare, top - 6, bottom - 6, edit coarse.pull)
    }
  })
}

// Moves each node of these rows toward the average of its neighbors, by `step` times the way there.
inline fn Spreader.sweep(
  self,
  values: [Vector],
  pull: [Vector],
  step: F32,
  top: Int,
  bottom: Int,
  edit out: [Vector],
) {
  (first, count) = @grid.span(top, bottom)
  (pulls, inverses) = (pull[first..][..count], @inverse[first..][..count])
  @grid.map_nodes(
    values,
    first,
    edit out[first..][..count],
    (i, own, left, right, above, below) => {
      vector_by(k => {
        sum = pulls[i][k] + (left[k] + right[k]) + (above[k] + below[k])
        own[k] + step * (sum * inverses[i][k] - own[k])
      })
    },
  )
}

// Finds how far each node is from that average, times the sum of its ties.
inline fn Spreader.imbalance(
  self,
  values: [Vector],
  pull: [Vector],
  top: Int,
  bottom: Int,
  edit out: [Vector],
) {
  (first, count) = @grid.span(top, bottom)
  (pulls, totals) = (pull[first..][..count], @totals[first..][..count])
  @grid.map_nodes(
    values,
    first,
    edit out[first..][..count],
    (i, own, left, right, above, below) => {
      vector_by(k => {
        sum = pulls[i][k] + (left[k] + right[k]) + (above[k] + below[k])
        total = F32(totals[i][k])
        if total == 0.0 { 0.0 } else { sum - total * own[k] }
      })
    },
  )
}

// Sweeps four times, each a row behind the last, which leaves the result in `work.values`.
inline fn Level.sweep_band(self, edit work: Work, top: Int, bottom: Int) {
  for lag in [1, 3] {
    @sweep(work.values, work.pull, short_step, top - lag, bottom - lag, edit work.spare)
    @sweep(work.spare, work.pull, long_step, top - lag - 1, bottom - lag - 1, edit work.values)
  }
}

inline fn Level.sweep(
  self,
  values: [Vector],
  pull: [Vector],
  step: F32,
  top: Int,
  bottom: Int,
  edit out: [Vector],
) {
  (first, count) = @grid.span(top, bottom)
  (pulls, inverses) = (pull[first..][..count], @inverse[first..][..count])
  (before_ties, right_ties) = (@east[first - 1..][..count], @east[first..][..count])
  (above_ties, below_ties) = (@south[first - @grid.width..][..count], @south[first..][..count])
  @grid.map_nodes(
    values,
    first,
    edit out[first..][..count],
    (i, own, left, right, above, below) => {
      left_ties = lefts(before_ties[i], right_ties[i])
      vector_by(k => {
        across = left_ties[k] * left[k] + right_ties[i][k] * right[k]
        down = above_ties[i][k] * above[k] + below_ties[i][k] * below[k]
        own[k] + step * ((pulls[i][k] + across + down) * inverses[i][k] - own[k])
      })
    },
  )
}

fn Grid.coarser(self) -> Grid { Grid { width: @width.ceil_div(2), rows: @rows.ceil_div(2) } }
fn Grid.blank(self) -> List<Vector> { List.filled(@width * (@rows + 2), zeros) }
fn Grid.blank_work(self) -> Work { Work { values: @blank(), pull: @blank(), spare: @blank() } }

// Returns where a node is in a plane, counting in lanes.
fn Grid.place(self, node: Size, columns: Width) -> Size {
  (node / columns + 1) * lanes * @width + node % columns
}

inline fn Grid.add_beside(self, edit plane: [Vector], at: Size, amount: F32) {
  for beside in [at - lanes * @width, at - 1, at + 1, at + lanes * @width] {
    plane[beside / lanes][beside % lanes] += amount
  }
}

// Returns the first vector of those of these rows that exist, and how many vectors they have.
inline fn Grid.span(self, top: Int, bottom: Int) -> (Size, Size) {
  first = top.clamp(0, @rows)
  (@width * (first + 1), @width * (bottom.clamp(first, @rows) - first))
}

// Calls `visit` with each band's first row and its end, which are even. The last ends six rows or
// more past the grid, so that the steps which lag behind can finish.
inline fn Grid.each_band(self, visit: fn(Size, Size)) {
  height = (band_size / @width + 1).round_up(2)
  for top in 0..@rows by height {
    visit(top, if top + height < @rows { top + height } else { top + height + 6 })
  }
}

// Sets each vector of `out` from its index, and from the values at `first` plus that index and on
// their four sides.
inline fn Grid.map_nodes(
  self,
  values: [Vector],
  first: Size,
  edit out: [Vector],
  result_for: fn(Size, Vector, Vector, Vector, Vector, Vector) -> Vector,
) {
  count = out.size
  (above, below) = (values[first - @width..][..count], values[first + @width..][..count])
  following = values[first + 1..][..count]
  var before = values[first - 1], own = values[first]
  for i in 0..count {
    after = following[i]
    out[i] = result_for(i, own, lefts(before, own), rights(own, after), above[i], below[i])
    (before, own) = (own, after)
  }
}

// Sets each coarse node to the sum of its block, for the blocks that start in these rows.
inline fn Grid.gather(self, fine: [Vector], top: Int, bottom: Int, edit coarse: [Vector]) {
  @each_block(fine, top, bottom, edit coarse, (a, b, c, d) => (a + b) + (c + d))
}

// The same for any function of a block's four nodes, in reading order.
inline fn Grid.each_block(
  self,
  fine: [Vector],
  top: Int,
  bottom: Int,
  edit coarse: [Vector],
  combine: fn(F32, F32, F32, F32) -> F32,
) {
  for y in max(top, 0) / 2..(min(bottom, @rows) + 1) / 2 {
    (upper, lower) = (fine.chunk(2 * y + 1, @width), fine.chunk(2 * y + 2, @width))
    for i, edit out in coarse.chunk(y + 1, (@width + 1) / 2) {
      (next_upper, next_lower) = if 2 * i + 1 < @width {
        (upper[2 * i + 1], lower[2 * i + 1])
      } else {
        (zeros, zeros)
      }

      (a, b) = (alternate(upper[2 * i], next_upper, 0), alternate(upper[2 * i], next_upper, 1))
      (c, d) = (alternate(lower[2 * i], next_lower, 0), alternate(lower[2 * i], next_lower, 1))
      out = vector_by(k => combine(a[k], b[k], c[k], d[k]))
    }
  }
}

// Calls `visit` with the index of each vector of these rows, and the values of its nodes' blocks.
inline fn Grid.each_correction(
  self,
  coarse: [Vector],
  top: Size,
  bottom: Size,
  visit: fn(Size, Vector),
) {
  for y in top / 2..(min(bottom, @rows) + 1) / 2 {
    for i, corrections in coarse.chunk(y + 1, (@width + 1) / 2) {
      at = (2 * y + 1) * @width + 2 * i
      visit(at, doubled(corrections, 0))
      visit(at + @width, doubled(corrections, 0))
      if 2 * i + 1 < @width {
        visit(at + 1, doubled(corrections, 1))
        visit(at + 1 + @width, doubled(corrections, 1))
      }
    }
  }
}
