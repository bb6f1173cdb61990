// How the picture around a node would change, if that node were held at another color.
//
// Spreading is linear, so one shape serves for every color and channel: the values that spread from
// 1 at the node and 0 at the other kept nodes. It's worked out only in a window around the node,
// which makes it an estimate, but hundreds of times quicker than restoring the picture.
import math
import ./spread { each_neighbor }
import ./target { Target, Window, add_scaled }

// A window's rows are a whole number of vectors.
const window_side = 24

// Each sweep moves a node past its neighbors' average, which settles far sooner (over-relaxation).
const sweeps = 18
const step: F32 = 1.7

// `weighed` is the shape's effect on the error's slopes, and `energy` is the error that it would
// add to a perfect picture.
pub data Influence { node: Size, window: Window, shape: List<F32>, weighed: List<F32>, energy: F32 }

// `shares` has 0 for each kept node, and for any other, 1 over its number of neighbors.
pub simd fn Influence.of(target: Target, shares: [F32], node: Size) -> Influence {
  (columns, rows) = (target.lattice.columns(), target.lattice.rows())
  window = window_around(node % columns, node / columns, columns, rows)
  var shape = window.blank()
  for y in 0..window.rows {
    shape[window.row_start(y)..][..window.columns].copy_from(row_of(shares, columns, window, y))
  }

  center = window.row_start(node / columns - window.top) + node % columns - window.left
  shape[center] = 0.0
  settle(edit shape, window.stride(), center)
  weighed = target.weigh_window(window, shape)
  Influence { node, window, shape, weighed, energy: math.dot(shape, weighed) }
}

fn window_around(x: Size, y: Size, columns: Size, rows: Size) -> Window {
  (wide, high) = (min(window_side, columns), min(window_side, rows))
  left = (x - wide / 2).clamp(0, columns - wide)
  Window { left, top: (y - high / 2).clamp(0, rows - high), columns: wide, rows: high }
}

inline fn row_of(plane: [F32], columns: Size, window: Window, y: Size) -> edit [F32] {
  plane[(window.top + y) * columns + window.left..][..window.columns]
}

// Takes a window's shares, and replaces them with the values that spread from 1 at `center`.
//
// The nodes at even and at odd indexes are the two colors of a checkerboard. Each color depends
// only on the other, so they're kept in two halves, where a sweep is a plain loop over vectors.
inline fn settle(edit cells: [F32], stride: Size, center: Size) {
  half = cells.size / 2
  first = stride / 2 + 1
  count = (half - 2 * first + 1).round_up(32)
  blank = List.filled(count + 2 * first + 1, F32(0))
  var even_shares = copy blank, odd_shares = copy blank, even = copy blank, odd = copy blank
  for i in 0..half {
    even_shares[i] = cells[2 * i]
    odd_shares[i] = cells[2 * i + 1]
  }

  if center % 2 == 0 { even[center / 2] = 1.0 } else { odd[center / 2] = 1.0 }
  for _ in 0..sweeps {
    sweep(edit even[first..][..count], even_shares[first..], odd, stride, first - 1)
    sweep(edit odd[first..][..count], odd_shares[first..], even, stride, first)
  }

  for i in 0..half {
    cells[2 * i] = even[i]
    cells[2 * i + 1] = odd[i]
  }
}

// The first of `own` has its left neighbor at `others[start]`.
inline fn sweep(edit own: [F32], all_shares: [F32], others: [F32], stride: Size, start: Size) {
  count = own.size
  shares = all_shares[..count]
  (left, right) = (others[start..][..count], others[start + 1..][..count])
  above = others[start - stride / 2..][..count]
  below = others[start + stride / 2 + 1..][..count]
  for i in 0..count {
    average = shares[i] * ((left[i] + right[i]) + (above[i] + below[i]))
    own[i] = if shares[i] == 0.0 { own[i] } else { own[i] + step * (average - own[i]) }
  }
}

// Returns the sum of the shape times a plane, which has a value for each node of the lattice.
pub simd fn Influence.dot(self, plane: [F32], columns: Size) -> F32 {
  var totals = [F32(0); window_side]
  for y in 0..@window.rows {
    values = row_of(plane, columns, @window, y)
    shape = @shape[@window.row_start(y)..][..values.size]
    edit sums = totals[..values.size]
    for x in 0..values.size { sums[x] += shape[x] * values[x] }
  }

  math.sum(totals)
}

// Changes one channel's values and slopes, as moving the node's value by `shift` would.
pub simd fn Influence.apply(
  self,
  shift: F32,
  edit values: [F32],
  edit slopes: [F32],
  columns: Size,
) {
  for y in 0..@window.rows {
    at = @window.row_start(y)
    add_scaled(edit row_of(edit values, columns, @window, y), @shape[at..], shift)
    add_scaled(edit row_of(edit slopes, columns, @window, y), @weighed[at..], shift)
  }
}

// Returns how far the node stands above the average of its neighbors in the shape, times their
// number.
pub fn Influence.stiffness(self, columns: Size, node_count: Size) -> F32 {
  var total = F32(0)
  each_neighbor(@node, columns, node_count, neighbor => {
    at = @window.row_start(neighbor / columns - @window.top) + neighbor % columns - @window.left
    total += 1.0 - @shape[at]
  })

  total
}

pub fn free_share(node: Size, columns: Size, node_count: Size) -> F32 {
  var neighbors = 0
  each_neighbor(node, columns, node_count, _ => { neighbors += 1 })
  1.0 / F32(max(neighbors, 1))  // Only the node of a one-pixel picture has none.
}
