// How the picture around a node would change, if that node were held at another color.
//
// Spreading is linear, so one shape serves for every color and channel: the values that spread from
// 1 at the node and 0 at the other kept nodes. It's worked out only in a window around the node,
// which makes it an estimate, but hundreds of times quicker than restoring the picture.
import math
import cpu/simd512
import ./free_nodes { FreeNodes, Pattern, window_side }
import ./lattice { Planes }
import ./picture { Side }
import ./settling { Shape, settle }
import ./target { Target, Tone, tone_by }
import ./vectors { Vector, lanes, lefts, load, rights, vector_by, zeros }

// A row of a window, padded with zeros.
type Row = [Vector; 2]

// `weighed` is the shape's effect on the error's slopes.
data Line { shape: Row, weighed: Row }

// `energy` is the error that the shape would add to a perfect picture. `stiffness` is how far the
// node stands above the average of its neighbors in the shape, times their number.
pub type Influence {
  pub readonly node: Size,
  pub readonly energy: F32,
  pub readonly stiffness: F32,
  columns: Side,
  corner: Size,       // the node where the first line starts
  lines: List<Line>,  // the window's rows, apart from any at the top and bottom that are all zeros
}

pub simd fn Influence.of(target: Target, free: FreeNodes, node: Size) -> Influence {
  pattern = free.around(node)
  var shape = [[zeros; 2]; window_side], reached = u32(1) << pattern.y
  if pattern.is_fenced() {
    shape[pattern.y][pattern.x / lanes][pattern.x % lanes] = 1.0
  } else {
    reached = settle(pattern, edit shape)
  }

  first = max(reached.trailing_zeros() - 1, 0)
  end = min(reached.bit_width() + 1, pattern.height)
  var lines = List<Line>(), sums = [zeros; 2]
  lines.reserve(end - first)

  before = row_from(target.across.before, pattern.left)
  own = row_from(target.across.own, pattern.left)
  after = row_from(target.across.after, pattern.left)
  var above = [zeros; 2], middle = weigh_across(shape[first], before, own, after)
  for y in first..end {
    below = if y + 1 < end { weigh_across(shape[y + 1], before, own, after) } else { [zeros; 2] }
    row = pattern.top + y
    (to_above, to_own) = (target.down.before[row], target.down.own[row])
    to_below = target.down.after[row]
    weighed =
      row_by((i, k) => to_above * above[i][k] + to_own * middle[i][k] + to_below * below[i][k])
    lines.push(Line { shape: shape[y], weighed })
    (above, middle) = (middle, below)

    // See `short_energy` for why the sums are turned.
    sums = row_by((i, k) => {
      turned = (lanes * i + k + window_side + 1) % (2 * lanes)
      sums[turned / lanes][turned % lanes] + shape[y][i][k] * weighed[i][k]
    })
  }

  is_whole = pattern.width == window_side and pattern.height == window_side
  Influence {
    node,
    energy: if is_whole { folded(sums) } else { short_energy(pattern, first, lines) },
    stiffness: stiffness_of(shape, pattern),
    columns: free.columns,
    corner: (pattern.top + first) * free.columns + pattern.left,
    lines,
  }
}

inline fn row_by(value_of: fn(Size, Size) -> F32) -> Row {
  [vector_by(k => value_of(0, k)), vector_by(k => value_of(1, k))]
}

inline fn row_from(values: [F32], start: Size) -> Row {
  last = load(values, start + window_side - lanes)
  [load(values, start), vector_by(k => if k < lanes / 2 { last[k + lanes / 2] } else { 0.0 })]
}

inline fn weigh_across(row: Row, before: Row, own: Row, after: Row) -> Row {
  left = [lefts(zeros, row[0]), lefts(row[0], row[1])]
  right = [rights(row[0], row[1]), rights(row[1], zeros)]
  row_by((i, k) => before[i][k] * left[i][k] + own[i][k] * row[i][k] + after[i][k] * right[i][k])
}

// Returns the energy in a window that a small lattice cuts short.
//
// The order of a sum decides its last bits, and so the file. This one goes over the window in a
// border. `math.sum` keeps 32 running sums, so in a whole window each row starts 25 further on.
fn short_energy(pattern: Pattern, first: Size, lines: [Line]) -> F32 {
  stride = (pattern.width + 1) | 1
  var products = List.filled((pattern.height + 2) * stride + 2, F32(0))
  for y, line in lines {
    for x in 0..pattern.width {
      products[(first + y + 1) * stride + 1 + x] =
        line.shape[x / lanes][x % lanes] * line.weighed[x / lanes][x % lanes]
    }
  }

  math.sum(products)
}

// Adds one half to the other until one number is left, which is the same however they're turned.
inline fn folded(sums: Row) -> F32 {
  var left = vector_by(k => sums[0][k] + sums[1][k])
  left = vector_by(k => left[k] + left[k ^ 8])
  left = vector_by(k => left[k] + left[k ^ 4])
  left = vector_by(k => left[k] + left[k ^ 2])
  left[0] + left[1]
}

inline fn stiffness_of(shape: Shape, pattern: Pattern) -> F32 {
  (x, y) = (pattern.x, pattern.y)
  var total = F32(0)
  if x > 0 { total += 1.0 - shape[y][(x - 1) / lanes][(x - 1) % lanes] }
  if x + 1 < pattern.width { total += 1.0 - shape[y][(x + 1) / lanes][(x + 1) % lanes] }
  if y > 0 { total += 1.0 - shape[y - 1][x / lanes][x % lanes] }
  if y + 1 < pattern.height { total += 1.0 - shape[y + 1][x / lanes][x % lanes] }
  total
}

// Returns the sum of the shape times each plane.
pub simd fn Influence.dot(self, planes: Planes) -> Tone {
  var totals = [[zeros; 2]; 3]
  for y, line in @lines {
    for channel in 0..3 {
      values = row_from(planes[channel], @corner + y * @columns)
      totals[channel] = row_by((i, k) => totals[channel][i][k] + line.shape[i][k] * values[i][k])
    }
  }

  // This is the order in which `math.sum` adds 24 columns.
  tone_by(channel => {
    [first, second] = totals[channel]
    fours = vector_by(k => {
      first[k % 4]
        + first[4 + k % 4]
        + first[8 + k % 4]
        + first[12 + k % 4]
        + second[k % 4]
        + second[4 + k % 4]
    })

    (fours[0] + fours[2]) + (fours[1] + fours[3])
  })
}

// Changes the colors and the slopes, as moving the node's color by `shift` would.
pub simd fn Influence.apply(self, shift: Tone, edit colors: Planes, edit slopes: Planes) {
  simd512.enable()
  for channel in 0..3 {
    edit color_plane = colors[channel][@corner..]
    edit slope_plane = slopes[channel][@corner..]
    for y, line in @lines {
      add_row(edit color_plane[y * @columns..][..window_side], line.shape, shift[channel])
      add_row(edit slope_plane[y * @columns..][..window_side], line.weighed, shift[channel])
    }
  }
}

inline fn add_row(edit values: [F32], row: Row, scale: F32) {
  for k in 0..lanes { values[k] += scale * row[0][k] }
  for k in 0..window_side - lanes { values[lanes + k] += scale * row[1][k] }
}
