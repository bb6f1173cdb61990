import codec
import math
import random
import ./judge { Request }
import ./lattice { Lattice }
import ./picture { Picture, white }
import ./plain/sketch_file as plain_file
import ./plain/spread as plain
import ./search
import ./sketch { Sketch, Version }
import ./sketch_file

type Small = Int where 1 <= it <= 12

fn spread_from(columns: Size, rows: Size, held: [(Size, u8)], version: Version) -> List<F32> {
  values = Map.of_pairs(held)
  nodes = values.keys().sorted()
  Spreader.new(columns, rows, nodes)
    .spread(nodes.map(node => values.get(node) else 0), version.extra_cycles)
}

// Averages neighbors on the one grid, until nothing changes.
fn averaged(columns: Size, rows: Size, held: [(Size, u8)]) -> List<F64> {
  fixed = Map.of_pairs(held)
  var values = List.filled_by(columns * rows, node => F64(fixed.get(node) else 0))
  var change = 1.0
  while change > 0.0001 {
    change = 0.0
    for node in 0..values.size {
      if fixed.has(node) { continue }
      (x, y) = (node % columns, node / columns)
      var sum = 0.0, count = 0.0
      for (near_x, near_y) in [(x - 1, y), (x + 1, y), (x, y - 1), (x, y + 1)] {
        if 0 <= near_x < columns and 0 <= near_y < rows {
          sum += values[near_y * columns + near_x]
          count += 1.0
        }
      }

      change = max(change, (sum / count - values[node]).abs())
      values[node] = sum / count
    }
  }

  values
}

test "it comes within half a shade of plain averaging" (
  columns: Small,
  rows: Small,
  first: (u8, u8),
  others: List<(u8, u8)>,
  version: Version,
) {
  held: List<(Size, u8)> =
    ([first].list() + others).map(((node, value)) => { (Int(node) % (columns * rows), value) })

  expected = averaged(columns, rows, held)
  for node, value in spread_from(columns, rows, held, version) {
    expect (F64(value) - expected[node]).abs() < 0.5
  }
}

// How far each free node is above its neighbors' average, times their number.
fn excess(columns: Size, is_held: [Bool], values: [F64]) -> List<F64> {
  List.filled_by(values.size, node => {
    var sum = 0.0
    if is_held[node] { return sum }
    if node % columns > 0 { sum += values[node] - values[node - 1] }
    if node % columns < columns - 1 { sum += values[node] - values[node + 1] }
    if node >= columns { sum += values[node] - values[node - columns] }
    if node < values.size - columns { sum += values[node] - values[node + columns] }
    sum
  })
}

// Returns what `averaged` would, which is too slow for a real lattice. This gets there from any
// values of the free nodes by conjugate gradients, and checks that each is then an average.
fn exactly_averaged(columns: Size, is_held: [Bool], start: [F32]) -> List<F64> {
  var values = start.map(value => F64(value))
  var left = excess(columns, is_held, values), direction = copy left, size = math.dot(left, left)
  while size > 1e-10 {
    change = excess(columns, is_held, direction)
    step = size / math.dot(direction, change)
    for node in 0..values.size {
      values[node] -= step * direction[node]
      left[node] -= step * change[node]
    }

    shrinking = math.dot(left, left) / size
    for node in 0..values.size { direction[node] = left[node] + shrinking * direction[node] }
    size *= shrinking
  }

  expect excess(columns, is_held, values).all(sum => sum.abs() < 1e-5)
  values
}

test "the quick way to the exact averages agrees with the slow one" {
  held: List<(Size, u8)> = [(3, 255), (40, 0), (41, 90), (131, 17)]
  start = List.filled_by(132, node => F32(held.first_where(pair => pair.0 == node)?.1 else 128))
  is_held = List.filled_by(132, node => held.any(pair => pair.0 == node))
  slow = averaged(12, 11, held)
  for node, value in exactly_averaged(12, is_held, start) {
    expect (value - slow[node]).abs() < 0.02
  }
}

// Returns how many shades the worst node of one channel is from plain averaging, before rounding.
fn worst_miss(sketch: Sketch, channel: Size) -> F64 {
  values = sketch.spread_colors()[channel]
  is_held = sketch.kept.map(shade => shade is not none)
  var worst = 0.0
  for node, exact in exactly_averaged(sketch.lattice.columns(), is_held, values) {
    if sketch.kept[node] is some(shade) { expect exact == F64(sketch.palette[shade][channel]) }
    worst = max(worst, (F64(values[node]) - exact).abs())
  }

  worst
}

const volcano: [u8] = embed "../samples/volcano.spx"

test "a real picture's 30,000 nodes come within a tenth of a shade" {
  set_time_limit(120s)
  expect worst_miss(sketch_file.decode(volcano), each(0..3)) < 0.1
}

// The owner accepts this file, whose worst pixel is 1.3 shades away once it's rounded.
test "a file that's slow to settle comes within one shade" {
  hex = "535001fd7fec7ffffdbb1d20abfecbe937c4a450ce77663234b33fc265dfdbf0489a4dad30aaa8763e84ee1005fe6c6d"
    + "ff44745c454c7613014ba8250d8cfd9f6262c8e68d0a466c37f130641cfbdbe71b06cac21a107d63a4789d5d58949621"
  sketch = sketch_file.decode(codec.from_hex(hex) else panic("it's hex"))
  expect sketch.lattice.columns() == 81 and sketch.lattice.rows() == 79
  expect worst_miss(sketch, each(0..3)) < 1.0
}

// The encoder made this from the chapter's smallest graph, when it only had the first version.
const unsettled: [u8] = embed "../samples/unsettled.spx"

fn expect_to_settle(sketch: Sketch, channel: Size) {
  settling = Sketch { ..sketch, version: :settling }
  expect worst_miss(settling, channel) < 1.0
  expect settling.spread_colors() == plain_file.decode(sketch_file.encode(settling)).spread_colors()
}

test "a real file that the first version leaves far from the averages settles in the second" {
  set_time_limit(120s)
  (sketch, channel) = (sketch_file.decode(unsettled), each(0..3))
  expect sketch.version == :first and worst_miss(sketch, channel) > 20.0
  expect_to_settle(sketch, channel)
}

// Diagrams and graphs keep their pixels in long lines, with wide gaps between them.
fn fences(seed: u8) -> Sketch {
  var rng = random.new(seed)
  lattice = Lattice { width: 60 + rng.below(270), height: 40 + rng.below(200), spacing: 1 }
  var kept = List<u8?>.filled(lattice.node_count(), none)
  for _ in 0..=rng.below(10) {
    (left, top, shade) = (rng.below(lattice.width), rng.below(lattice.height), u8(rng.below(3)))
    for x in left..=left + rng.below(lattice.width - left) { kept[top * lattice.width + x] = shade }
    for y in top..=top + rng.below(lattice.height - top) { kept[y * lattice.width + left] = shade }
  }

  Sketch { lattice, palette: [[0; 3], [255; 3], [90; 3]], kept }
}

test "fences on lattices of real sizes come within one shade" {
  set_time_limit(120s)
  expect_to_settle(fences(u8(each(0..40))), 0)
}

// On a lattice this thin, either version can swing far past the averages. The encoder leaves such a
// file behind for its error, unless the swing is past white or black, where it doesn't show.
test "what the encoder makes of a long, thin picture shows within one shade" {
  set_time_limit(120s)
  var rng = random.new(each(0..8)), strip = Picture.filled(1000, 2, white)
  for _ in 0..5 {
    (left, shade) = (rng.below(990), u8(rng.below(256)))
    for i in 0..2 + 2 * rng.below(10) { strip.paint(1000 * (i % 2) + left + i / 2, [shade; 3]) }
  }

  sketch = search.best_file(Request { original: strip, budget: 100, marked: [] }, 0).sketch()
  shown = sketch.spread_colors()[0].map(value => value.clamp(0.0, 255.0))
  is_held = sketch.kept.map(shade => shade is not none)
  expect is_held.has(true)
  for node, exact in exactly_averaged(sketch.lattice.columns(), is_held, shown) {
    expect (F64(shown[node]) - exact).abs() < 1.0
  }
}

test "two held columns give an even ramp across a wide gap" {
  var held = List<(Size, u8)>()
  for y in 0..40 { held.extend([(256 * y, 0), (256 * y + 255, 255)]) }
  for node, value in spread_from(256, 40, held, each(Version.all)) {
    expect (value - F32(node % 256)).abs() < 0.5
  }
}

test "one color fills the grid exactly" {
  expect spread_from(33, 7, [(5, 201), (99, 201)], each(Version.all)).all(value => value == 201.0)
}

fn expect_plain_values(columns: Size, rows: Size, one_in: Size, seed: u8) {
  var rng = random.new(seed), held = List<(Size, u8)>()
  var expected = List.filled(columns * rows, F32(0)), is_held = List.filled(columns * rows, false)
  for _ in 0..=columns * rows / one_in {
    (node, value) = (rng.below(columns * rows), u8(rng.below(256)))
    (expected[node], is_held[node]) = (F32(value), true)
    held.push((node, value))
  }

  for version in Version.all {
    plain.Spreader.new(columns, rows, is_held).spread(edit expected, version.extra_cycles)
    expect spread_from(columns, rows, held, version) == expected
  }
}

type Length = Int where 1 <= it <= 70

test "it gives exactly the plain version's values" (
  columns: Length,
  rows: Length,
  one_in: Length,
  seed: u8,
) {
  expect_plain_values(columns, rows, one_in, seed)
}

test "it gives them at the ends of vectors and of bands" {
  (columns, rows) = each((1, 1), (1, 300), (16, 67), (31, 69), (32, 45), (1100, 29), (290, 61))
  expect_plain_values(columns, rows, 30, 1)
}
