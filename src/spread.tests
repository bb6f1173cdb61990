import random
import ./plain/spread as plain

type Small = Int where 1 <= it <= 12

fn spread_from(columns: Size, rows: Size, held: [(Size, u8)]) -> List<F32> {
  values = Map.of_pairs(held)
  nodes = values.keys().sorted()
  Spreader.new(columns, rows, nodes).spread(nodes.map(node => values.get(node) else 0))
}

// Averages neighbors on the one grid, until nothing changes.
fn averaged(columns: Size, rows: Size, held: [(Size, u8)]) -> List<F64> {
  fixed = Map.of_pairs(held)
  var values = List.filled_by(columns * rows, node => F64(fixed.get(node) else 0))
  var change = 1.0
  while change > 0.0001 {
    change = 0.0
    for node in 0..values.size {
      if fixed.has(node) { continue }
      (x, y) = (node % columns, node / columns)
      var sum = 0.0, count = 0.0
      for (near_x, near_y) in [(x - 1, y), (x + 1, y), (x, y - 1), (x, y + 1)] {
        if 0 <= near_x < columns and 0 <= near_y < rows {
          sum += values[near_y * columns + near_x]
          count += 1.0
        }
      }

      change = max(change, (sum / count - values[node]).abs())
      values[node] = sum / count
    }
  }

  values
}

test "it comes within half a shade of plain averaging" (
  columns: Small,
  rows: Small,
  first: (u8, u8),
  others: List<(u8, u8)>,
) {
  held: List<(Size, u8)> =
    ([first].list() + others).map(((node, value)) => { (Int(node) % (columns * rows), value) })

  expected = averaged(columns, rows, held)
  for node, value in spread_from(columns, rows, held) {
    expect (F64(value) - expected[node]).abs() < 0.5
  }
}

test "two held columns give an even ramp across a wide gap" {
  var held = List<(Size, u8)>()
  for y in 0..40 { held.extend([(256 * y, 0), (256 * y + 255, 255)]) }
  for node, value in spread_from(256, 40, held) { expect (value - F32(node % 256)).abs() < 0.5 }
}

test "one color fills the grid exactly" {
  expect spread_from(33, 7, [(5, 201), (99, 201)]).all(value => value == 201.0)
}

fn expect_plain_values(columns: Size, rows: Size, one_in: Size, seed: u8) {
  var rng = random.new(seed), held = List<(Size, u8)>()
  var expected = List.filled(columns * rows, F32(0)), is_held = List.filled(columns * rows, false)
  for _ in 0..=columns * rows / one_in {
    (node, value) = (rng.below(columns * rows), u8(rng.below(256)))
    (expected[node], is_held[node]) = (F32(value), true)
    held.push((node, value))
  }

  plain.Spreader.new(columns, rows, is_held).spread(edit expected)
  expect spread_from(columns, rows, held) == expected
}

type Length = Int where 1 <= it <= 70

test "it gives exactly the plain version's values" (
  columns: Length,
  rows: Length,
  one_in: Length,
  seed: u8,
) {
  expect_plain_values(columns, rows, one_in, seed)
}

test "it gives them at the ends of vectors and of bands" {
  (columns, rows) = each((1, 1), (1, 300), (16, 67), (31, 69), (32, 45), (1100, 29), (290, 61))
  expect_plain_values(columns, rows, 30, 1)
}
