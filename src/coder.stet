// A binary arithmetic coder that learns its odds as it goes, so that a likely bit costs far less
// than one bit of the file.
//
// Writing and reading share one trait, so a format is described once, and the two can't drift
// apart. Each call passes the value to write, which a Reader ignores, and returns the value that's
// in the file.

const certain_bits = 16

// Past this many bits, the counts are halved, so that the odds follow the part of the picture
// that's being coded.
const memory = 1024

// Numbers are below 2 to this power, which covers the pixels of the largest picture.
const max_bits = 27

pub const max_number = (1 << max_bits) - 2

type Count = u32 where it <= memory

// How often one kind of bit has been seen, and how often it was true.
pub type Odds { trues: Count = 0, total: Count = 0 }
  claim @trues <= @total

pub fn Odds.new() -> Odds { Odds {} }

// Multiplying by one of these and shifting gives exactly what dividing by `5 * total + 4` would.
const reciprocal_bits = 42
type Reciprocal = Int where 0 <= it <= 1 << reciprocal_bits

type Reciprocals = List<Reciprocal>
  where it.size == memory + 1
    and every total, reciprocal in it { reciprocal == (1 << reciprocal_bits) / (5 * total + 4) + 1 }

const reciprocals: Reciprocals =
  List.filled_by(memory + 1, total => (1 << reciprocal_bits) / (5 * total + 4) + 1)

// Returns the chance that the next bit is true, out of 2 to the `certain_bits`. Each side starts
// with 0.4 of a bit, so neither is ever ruled out.
inline fn Odds.chance(self) -> Int {
  claim 0 < result < 1 << certain_bits

  ((5 * Int(@trues) + 2) * reciprocals[@total]) >> (reciprocal_bits - certain_bits)
}

inline fn Odds.learn(edit self, bit: Bool) {
  trues = @trues + u32(bit)
  if @total < memory {
    (@trues, @total) = (trues, @total + 1)
  } else {
    (@trues, @total) = (trues.ceil_div(2), trues.ceil_div(2) + (memory + 1 - trues).ceil_div(2))
  }
}

pub trait Coder { bit(edit self, edit odds: Odds, bit: Bool) -> Bool }

// The values that the next four bytes of the file may still have.
type Range { low: u32 = 0, high: u32 = 0xffff_ffff }
  // Their first bytes differ, so there's always a value for each bit.
  claim @low >> 24 < @high >> 24

// Returns the highest value that stands for a true bit.
inline fn Range.split(self, odds: Odds) -> u32 {
  claim @low <= result < @high

  @low + u32((Int(@high - @low) * odds.chance()) >> certain_bits)
}

// Keeps the bit's part of the range, and calls `settle` with each byte that's now certain.
inline fn Range.narrow(edit self, split: u32, bit: Bool, settle: fn(u8)) {
  proved require @low <= split < @high

  if bit { @high = split } else { @low = split + 1 }
  while @low ^ @high < 1 << 24 {
    invariant @low <= @high

    settle(u8(@low >> 24))
    (@low, @high) = (@low <<% 8, (@high <<% 8) | 0xff)
  }
}

pub type Writer { range: Range, bytes: List<u8> }

pub fn Writer.new() -> Writer { Writer { range: Range {}, bytes: [] } }

pub Writer is Coder {
  inline fn bit(edit self, edit odds: Odds, bit: Bool) -> Bool {
    @range.narrow(@range.split(odds), bit, byte => @bytes.push(byte))
    odds.learn(bit)
    bit
  }
}

// Writes a false bit in each of these contexts. Most of a file's bits go through this loop.
pub inline fn Writer.falses(edit self, edit odds: [Odds], contexts: [u8]) {
  var range = @range
  for context in contexts {
    edit used = odds[context]
    range.narrow(range.split(used), false, byte => @bytes.push(byte))
    used.learn(false)
  }

  @range = range
}

// A Reader sees zeros past the end, and this byte followed by zeros is inside the range.
pub fn Writer.finish(take self) -> List<u8> { @bytes + [u8(@range.high >> 24)] }

pub type Reader { range: Range, bytes: [u8], settled: Size, window: u32 }

pub fn Reader.new(bytes: [u8]) -> Reader {
  var window = u32(0)
  for at in 0..4 { window = (window <<% 8) | u32(bytes.get(at) else 0) }
  Reader { range: Range {}, bytes, settled: 0, window }
}

pub Reader is Coder {
  inline fn bit(edit self, edit odds: Odds, _unknown: Bool) -> Bool {
    split = @range.split(odds)
    bit = @window <= split
    @range.narrow(split, bit, _ => {
      @window = (@window <<% 8) | u32(@bytes.get(@settled + 4) else 0)
      @settled += 1
    })

    odds.learn(bit)
    bit
  }
}

// Whether a Writer that finished now would have written exactly as many bytes as there are.
pub fn Reader.is_at_end(self) -> Bool { @settled + 1 == @bytes.size }

// Codes the low `width` bits of a value, at a bit each.
pub fn plain_bits<C: Coder>(edit coder: C, width: Size, value: Size) -> Size {
  require width <= max_bits

  var coded = 0
  for place in reverse 0..width {
    var even = Odds {}
    coded = 2 * coded + Int(coder.bit(edit even, (value >> place) & 1 == 1))
  }

  coded
}

// Codes true bits up to the first false one, but no more than `limit` bits in all. Returns how many
// were true, which for a Writer is `count` or else the limit.
pub fn trues<C: Coder>(edit coder: C, edit odds: Odds, count: Size, limit: Size) -> Size {
  var coded: Size = 0
  while coded < limit and coder.bit(edit odds, coded < count) { coded += 1 }
  coded
}

// What's been learned about the sizes of one kind of number.
pub data NumberOdds { is_longer: [Odds; max_bits] = [Odds {}; max_bits] }

// Codes a number's length in bits, and then those bits (an Elias gamma code).
pub fn number<C: Coder>(edit coder: C, edit odds: NumberOdds, value: Size) -> Size {
  require value <= max_number

  var width: Size = 0
  while width + 1 < max_bits and coder.bit(edit odds.is_longer[width], value + 1 >= 2 << width) {
    width += 1
  }

  (1 << width) + plain_bits(edit coder, width, value + 1) - 1
}
