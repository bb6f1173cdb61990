type Node = Int where 0 <= it < 60

// Prices every node, and not just those that depend on one.
fn total_bits(edit model: Model) -> F32 {
  var meter = Meter.new()
  for node in 0..model.kept.size { _ = model.code_node(edit meter, node, model.kept[node]) }
  F32(meter.bits())
}

test "a change's price is what it does to the price of all the nodes" (
  start: List<(Node, u8)>,
  changes: List<(Node, u8?)>,
) {
  var kept = List<u8?>.filled(60, none)
  for (node, shade) in start { kept[node] = shade % 5 }

  var model = Model.of(10, 5, kept)
  for (node, any_shade) in changes {
    shade = any_shade.map(number => number % 5)
    price = model.bits_with(node, shade) - model.bits_with(node, kept[node])
    before = total_bits(edit model)
    model.set(node, shade)
    kept[node] = shade
    expect (total_bits(edit model) - before - price).abs() < 0.01
  }

  expect model.surroundings == Model.of(10, 5, kept).surroundings
}
