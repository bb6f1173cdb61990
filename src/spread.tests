type Small = Int where 1 <= it <= 12

fn spread_from(columns: Size, rows: Size, held: [(Size, u8)]) -> List<F32> {
  var is_held = List.filled(columns * rows, false), values = List.filled(columns * rows, F32(0))
  for (node, value) in held {
    is_held[node] = true
    values[node] = F32(value)
  }

  Spreader.new(columns, rows, is_held).spread(edit values)
  values
}

// The plain version averages neighbors on the one grid, until nothing changes.
fn plain_spread(columns: Size, rows: Size, held: [(Size, u8)]) -> List<F64> {
  fixed = Map.of_pairs(held)
  var values = List.filled_by(columns * rows, node => F64(fixed.get(node) else 0))
  var change = 1.0
  while change > 0.0001 {
    change = 0.0
    for node in 0..values.size {
      if fixed.has(node) { continue }
      (x, y) = (node % columns, node / columns)
      var sum = 0.0, count = 0.0
      for (near_x, near_y) in [(x - 1, y), (x + 1, y), (x, y - 1), (x, y + 1)] {
        if 0 <= near_x < columns and 0 <= near_y < rows {
          sum += values[near_y * columns + near_x]
          count += 1.0
        }
      }

      change = max(change, (sum / count - values[node]).abs())
      values[node] = sum / count
    }
  }

  values
}

test "it comes within half a shade of plain averaging" (
  columns: Small,
  rows: Small,
  first: (u8, u8),
  others: List<(u8, u8)>,
) {
  held: List<(Size, u8)> =
    ([first].list() + others).map(((node, value)) => { (Int(node) % (columns * rows), value) })

  plain = plain_spread(columns, rows, held)
  for node, value in spread_from(columns, rows, held) {
    expect (F64(value) - plain[node]).abs() < 0.5
  }
}

test "two held columns give an even ramp across a wide gap" {
  var held = List<(Size, u8)>()
  for y in 0..40 { held.extend([(256 * y, 0), (256 * y + 255, 255)]) }
  for node, value in spread_from(256, 40, held) { expect (value - F32(node % 256)).abs() < 0.5 }
}

test "one color fills the grid exactly" {
  expect spread_from(33, 7, [(5, 201), (99, 201)]).all(value => value == 201.0)
}

test "with nothing held, nothing changes" {
  expect spread_from(3, 2, []).all(value => value == 0.0)
}
