type Number = Int where 0 <= it <= max_number
type Item = flag(Bool) | run(u8) | byte(u8) | count(Number)

// Returns what the coder says is in the file. A Reader is given only the kind of each item.
fn code_items<C: Coder>(edit coder: C, items: [Item]) -> List<Item> {
  var flag = Odds {}, counts = NumberOdds {}
  items.map(item => match item {
    :flag(bit) => Item.flag(coder.bit(edit flag, bit))
    :byte(value) => :byte(u8(plain_bits(edit coder, 8, value)))
    :count(value) => :count(number(edit coder, edit counts, value))
    :run(length) => {
      var coded = u8(0)
      while coder.bit(edit flag, coded < length) { coded += 1 }
      :run(coded)
    }
  })
}

fn blank(item: Item) -> Item {
  match item {
    :flag(_) => :flag(false)
    :run(_) => :run(0)
    :byte(_) => :byte(0)
    :count(_) => :count(0)
  }
}

fn written(items: [Item]) -> List<u8> {
  var writer = Writer.new()
  expect code_items(edit writer, items) == items
  writer.finish()
}

fn expect_round_trip(items: [Item]) {
  bytes = written(items)
  var reader = Reader.new(bytes)
  expect code_items(edit reader, items.map(blank)) == items
  expect reader.is_at_end()
}

test "what's written reads back" (items: List<Item>) { expect_round_trip(items) }

test "a long stream reads back, with rare bits and the largest number" {
  expect_round_trip(List.filled_by(40_000, i => match i % 2003 {
    0 => Item.flag(false)
    1 => :count(max_number - i / 2003)
    2..=300 => :byte(u8.wrap(i * i / 7))
    else => :flag(true)
  }))
}

test "likely bits are cheap, and plain ones cost what they should" {
  expect written(List.filled(10_000, Item.flag(true))).size <= 8
  expect written(List.filled_by(100, i => Item.byte(u8(i)))).size == 101
}

test "the chance is what dividing gives, for all odds" {
  for total in 0..=memory {
    for trues in 0..=total {
      expect Odds { trues: u32(trues), total: u32(total) }.chance()
        == 65_536 * (5 * trues + 2) / (5 * total + 4)
    }
  }
}

test "a range of only two values still has one for each bit" {
  odds = Odds { trues: each(0, memory), total: memory }
  var range = Range { low: 0x00ff_ffff, high: 0x0100_0000 }, bytes = List<u8>()
  bit = each(true, false)
  range.narrow(range.split(odds), bit, byte => bytes.push(byte))
  expect bytes.be32(0) == if bit { 0x00ff_ffff } else { 0x0100_0000 }
  expect range == Range {}
}
