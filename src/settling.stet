// Spreads values through a window, from 1 at one node and 0 at the kept ones. The search spends
// more time here than anywhere else.
//
// The window is cut into 4 by 4 blocks, one for each lane. A vector holds the same node of every
// block, so its neighbors are whole vectors too, and only those at a block's edge need a shuffle.
import ./free_nodes { Pattern, window_side }
import ./vectors { Vector, lanes, vector_by, zeros }

// Each sweep moves a node past its neighbors' average, which settles far sooner (over-relaxation).
const sweeps = 18
const step: F32 = 1.7

const block_side = window_side / 4
const last = block_side - 1

// A vector for each row and column of a block.
type Blocks = [[Vector; block_side]; block_side]

// The window's rows, each padded with zeros.
pub type Shape = [[Vector; 2]; window_side]

// Fills in the shape, and returns a bit for each row that isn't all zeros.
pub inline fn settle(pattern: Pattern, edit shape: Shape) -> u32 {
  // A node that's held takes steps of 0.
  var steps = [[zeros; block_side]; block_side], values = [[zeros; block_side]; block_side]
  for i in 0..block_side {
    var free = [u32(0); lanes]
    for k in 0..lanes { free[k] = pattern.free[row_of(i, k)] >> column_of(0, k) }
    for j in 0..block_side {
      steps[i][j] = vector_by(k => if free[k] & (u32(1) << j) != 0 { step } else { 0.0 })
    }
  }

  touches = pattern.touches
  if touches.left or touches.right or touches.top or touches.bottom {
    relax_at_edge(edit values, steps, pattern)
  } else {
    relax_inside(edit values, steps)
  }

  put_in_rows(values, edit shape)
  reached_rows(values)
}

inline fn reached_rows(values: Blocks) -> u32 {
  var rows = [u32(0); lanes]
  for i in 0..block_side {
    for j in 0..block_side {
      for k in 0..lanes {
        rows[k] |= if values[i][j][k] != 0.0 { u32(1) << row_of(i, k) } else { 0 }
      }
    }
  }

  var reached = u32(0)
  for k in 0..lanes { reached |= rows[k] }
  reached
}

inline fn relax_at_edge(edit values: Blocks, steps: Blocks, pattern: Pattern) {
  (x, y) = (F32(pattern.x), F32(pattern.y))
  for i in 0..block_side {
    for j in 0..block_side {
      values[i][j] = vector_by(k => {
        if (F32(row_of(i, k)) == y) & (F32(column_of(j, k)) == x) { 1.0 } else { 0.0 }
      })
    }
  }

  shares = shares_of(pattern)
  for _ in 0..sweeps {
    for color in 0..2 {
      relax(
        edit values,
        steps,
        color,
        block_side,
        (i, j, k, sum, own) => shares[i][j][k] * sum - own,
      )
    }
  }
}

// Here the node is at the top left of a block, and each half sweep reaches one node further from
// it.
inline fn relax_inside(edit values: Blocks, steps: Blocks) {
  values[0][0] = vector_by(k => if k == 2 * 4 + 2 { 1.0 } else { 0.0 })
  for reach in 1..4 { relax(edit values, steps, reach % 2, reach, inner_gap) }
  for _ in 2..sweeps {
    for color in 0..2 { relax(edit values, steps, color, block_side, inner_gap) }
  }
}

// A quarter of a float is exact, so fusing this changes nothing.
inline fn inner_gap(_i: Size, _j: Size, _k: Size, sum: F32, own: F32) -> F32 {
  sum.mul_add(0.25, -own)
}

// Pairing the columns first takes half as many shuffles.
inline fn put_in_rows(values: Blocks, edit shape: Shape) {
  for i in 0..block_side {
    for half in 0..2 {
      var pairs = [zeros; block_side / 2]
      for j in 0..block_side / 2 {
        pairs[j] = vector_by(k => values[i][2 * j + k % 2][half * lanes / 2 + k / 2])
      }

      for band in 0..2 {
        y = (2 * half + band) * block_side + i
        shape[y][0] = vector_by(x => paired(pairs, band, x))
        shape[y][1] =
          vector_by(x => if lanes + x < window_side { paired(pairs, band, lanes + x) } else { 0.0 })
      }
    }
  }
}

inline fn paired(pairs: [Vector; block_side / 2], band: Size, x: Size) -> F32 {
  pairs[x % block_side / 2][8 * band + x / block_side * 2 + x % 2]
}

// Returns where lane `k` is in the window, for row `i` or column `j` of a block.
inline fn row_of(i: Size, k: Size) -> Size { k / 4 * block_side + i }
inline fn column_of(j: Size, k: Size) -> Size { k % 4 * block_side + j }

// Returns 1 over each node's number of neighbors in the lattice.
inline fn shares_of(pattern: Pattern) -> Blocks {
  touches = pattern.touches
  (left, right) = (edge(touches.left, 0), edge(touches.right, pattern.width - 1))
  (top, bottom) = (edge(touches.top, 0), edge(touches.bottom, pattern.height - 1))
  var shares = [[zeros; block_side]; block_side]
  for i in 0..block_side {
    down = vector_by(k => beside(F32(row_of(i, k)), top, bottom))
    for j in 0..block_side {
      across = vector_by(k => beside(F32(column_of(j, k)), left, right))

      // Only the node of a one-pixel picture has no neighbors.
      shares[i][j] = vector_by(k => 1.0 / max(down[k] + across[k], 1.0))
    }
  }

  shares
}

inline fn edge(is_touched: Bool, place: Size) -> F32 {
  if is_touched { F32(place) } else { -1.0 }
}

inline fn beside(place: F32, first_edge: F32, last_edge: F32) -> F32 {
  inner: F32 = if place == first_edge { 1.0 } else { 2.0 }
  if place == last_edge { inner - 1.0 } else { inner }
}

// Moves the nodes on one color of a checkerboard, which depend only on those on the other. It
// leaves out those that are further than `reach` from every block's top left.
//
// `gap` takes a node's row, column and lane, its neighbors' sum and its value, and returns how far
// it is below their average.
inline fn relax(
  edit values: Blocks,
  steps: Blocks,
  color: Size,
  reach: Size,
  gap: fn(Size, Size, Size, F32, F32) -> F32,
) {
  for i in 0..block_side {
    for j in 0..block_side {
      if (i + j) % 2 != color or min(i, block_side - i) + min(j, block_side - j) > reach {
        continue
      }

      left = if j > 0 { values[i][j - 1] } else { from_block(values[i][last], -1, 0) }
      right = if j < last { values[i][j + 1] } else { from_block(values[i][0], 1, 0) }
      above = if i > 0 { values[i - 1][j] } else { from_block(values[last][j], 0, -1) }
      below = if i < last { values[i + 1][j] } else { from_block(values[0][j], 0, 1) }
      own = values[i][j]
      values[i][j] = vector_by(k => {
        sum = (left[k] + right[k]) + (above[k] + below[k])
        own[k] + steps[i][j][k] * gap(i, j, k, sum, own[k])
      })
    }
  }
}

// Gives each block the value of the one that's this far to its right and below it, if there is one.
inline fn from_block(vector: Vector, right: Int, down: Int) -> Vector {
  vector_by(k => {
    if 0 <= k % 4 + right < 4 and 0 <= k / 4 + down < 4 {
      vector[k + 4 * down + right]
    } else {
      0.0
    }
  })
}
