import random
import ./lattice { Lattice }
import ./plain/coder as plain_coder
import ./plain/kept_code as plain

type Node = Int where 0 <= it < 60

fn sketch_of(columns: Side, color_count: Size, kept: List<u8?>) -> Sketch {
  lattice = Lattice { width: columns, height: kept.size / columns, spacing: 1 }
  Sketch { lattice, palette: List.filled(color_count, [0; 3]), kept }
}

// Prices every node, and not just those that depend on one.
fn total_bits(model: Model) -> F32 {
  nodes = model.nodes
  var meter = Meter {}
  for node in 0..nodes.columns * nodes.rows {
    at = nodes.place(node)
    model.meter_node(edit meter, nodes.cells[at], nodes.shades_before(at), nodes.shades[at])
  }

  F32(meter.bits())
}

test "a change's price is what it does to the price of all the nodes" (
  start: List<(Node, u8)>,
  changes: List<(Node, u8?)>,
) {
  var kept = List<u8?>.filled(60, none)
  for (node, shade) in start { kept[node] = shade % 5 }

  var model = Model.of(sketch_of(10, 5, kept))
  for (node, any_shade) in changes {
    shade = any_shade.map(number => number % 5)
    (bits_after, bits_before) = model.bits_with(node, shade, kept[node])
    price = bits_after - bits_before
    before = total_bits(model)
    model.set(node, shade)
    kept[node] = shade
    expect (total_bits(model) - before - price).abs() < 0.01
  }

  expect model.nodes.cells == Model.of(sketch_of(10, 5, kept)).nodes.cells
}

test "a meter adds up bits, however many there are" {
  var meter = Meter {}
  for _ in 0..5000 { meter.add(0.5) }
  expect meter.bits().round() == 5000.0
}

type Length = Int where 1 <= it <= 40
type ColorCount = Int where 1 <= it <= 256

data Scatter { columns: Length, rows: Length, color_count: ColorCount, one_in: Length, seed: u8 }

fn Scatter.kept(self) -> List<u8?> {
  var rng = random.new(@seed)
  List.filled_by(@columns * @rows, _ => {
    if rng.below(@one_in) == 0 { u8(rng.below(@color_count)) } else { none }
  })
}

test "nodes are written as the plain version writes them, and read back" (scatter: Scatter) {
  (columns, color_count, kept) = (scatter.columns, scatter.color_count, scatter.kept())
  var writer = Writer.new(), plain_writer = plain_coder.Writer.new()
  Nodes.of(sketch_of(columns, color_count, kept)).write(edit writer)
  _ = plain.code(edit plain_writer, columns, color_count, kept)
  bytes = writer.finish()
  expect bytes == plain_writer.finish()

  var reader = Reader.new(bytes)
  expect read(edit reader, columns, scatter.rows, color_count) == kept
}

test "prices and nearby shades are exactly the plain version's" (
  scatter: Scatter,
  changes: List<(u16, u8?)>,
) {
  var model = Model.of(sketch_of(scatter.columns, scatter.color_count, scatter.kept()))
  var expected = plain.Model.of(scatter.columns, scatter.color_count, scatter.kept())
  for (any_node, any_shade) in changes {
    node = Int(any_node) % (scatter.columns * scatter.rows)
    shade = any_shade.map(number => u8(Int(number) % scatter.color_count))
    other = if node % 3 == 0 { none } else { u8(scatter.color_count - 1) }
    expect model.bits_with(node, shade, other)
      == (expected.bits_with(node, shade), expected.bits_with(node, other))
    expect model.metered_bits(model.nodes.place(node), shade) == expected.bits_with(node, shade)

    var nearby = List<u8>()
    model.each_shade_near(node, seen => nearby.push(seen))
    expect nearby == expected.shades_near(node)
    model.set(node, shade)
    expected.set(node, shade)
  }
}

test "the last shade of the largest palette isn't taken for a free node" {
  kept: List<u8?> = [255, none, 255, 7, 255, none]
  var expected = plain.Model.of(3, 256, kept)
  node = each(0..6)
  expect Model.of(sketch_of(3, 256, kept)).bits_with(node, 255, none)
    == (expected.bits_with(node, 255), expected.bits_with(node, none))
}
