// A binary arithmetic coder that learns its odds as it goes, so that a likely bit costs far less
// than one bit of the file.
//
// Writing and reading share one trait, so a format is described once, and the two can't drift
// apart. Each call passes the value to write, which a Reader ignores, and returns the value that's
// in the file.

const certain = 1 << 16

// Past this many bits, the counts are halved, so that the odds follow the part of the picture
// that's being coded.
const memory = 1024

// Numbers are below 2 to this power, which covers the pixels of the largest picture.
const max_bits = 27

pub const max_number = (1 << max_bits) - 2

// How often one kind of bit has been true and false.
pub data Odds { trues: Size = 0, falses: Size = 0 }

// Returns the chance that the next bit is true, out of `certain`. Each side starts with 0.4 of a
// bit, so neither is ever ruled out.
fn Odds.chance(self) -> Int { certain * (5 * @trues + 2) / (5 * (@trues + @falses) + 4) }

fn Odds.count(edit self, bit: Bool) {
  if bit { @trues += 1 } else { @falses += 1 }
}

fn Odds.learn(edit self, bit: Bool) {
  @count(bit)
  if @trues + @falses > memory {
    (@trues, @falses) = (@trues.ceil_div(2), @falses.ceil_div(2))
  }
}

pub trait Coder { bit(edit self, edit odds: Odds, bit: Bool) -> Bool }

// The values that the next four bytes of the file may still have.
type Range { low: u32 = 0, high: u32 = 0xffff_ffff } where low <= high

// Returns the highest value that stands for a true bit.
fn Range.split(self, odds: Odds) -> u32 { @low + u32(Int(@high - @low) * odds.chance() / certain) }

// Keeps the bit's part of the range, and calls `settle` with each byte that's now certain.
inline fn Range.narrow(edit self, split: u32, bit: Bool, settle: fn(u8)) {
  if bit { @high = split } else { @low = split + 1 }
  for _ in 0..4 {
    if @low >> 24 != @high >> 24 { break }
    settle(u8(@low >> 24))
    (@low, @high) = (@low <<% 8, (@high <<% 8) | 0xff)
  }
}

pub type Writer { range: Range, bytes: List<u8> }

pub fn Writer.new() -> Writer { Writer { range: Range {}, bytes: [] } }

pub Writer is Coder {
  fn bit(edit self, edit odds: Odds, bit: Bool) -> Bool {
    @range.narrow(@range.split(odds), bit, byte => @bytes.push(byte))
    odds.learn(bit)
    bit
  }
}

// A Reader sees zeros past the end, and this byte followed by zeros is inside the range.
pub fn Writer.finish(take self) -> List<u8> { @bytes + [u8(@range.high >> 24)] }

pub type Reader { range: Range, bytes: [u8], settled: Size, window: u32 }

pub fn Reader.new(bytes: [u8]) -> Reader {
  var window = u32(0)
  for at in 0..4 { window = (window <<% 8) | u32(bytes.get(at) else 0) }
  Reader { range: Range {}, bytes, settled: 0, window }
}

pub Reader is Coder {
  fn bit(edit self, edit odds: Odds, _unknown: Bool) -> Bool {
    split = @range.split(odds)
    bit = @window <= split
    @range.narrow(split, bit, _ => {
      @window = (@window <<% 8) | u32(@bytes.get(@settled + 4) else 0)
      @settled += 1
    })

    odds.learn(bit)
    bit
  }
}

// Whether a Writer that finished now would have written exactly as many bytes as there are.
pub fn Reader.is_at_end(self) -> Bool { @settled + 1 == @bytes.size }

// Writes nothing, and only counts each kind of bit, forgetting none.
pub data Census {}

pub Census is Coder {
  fn bit(edit self, edit odds: Odds, bit: Bool) -> Bool {
    odds.count(bit)
    bit
  }
}

// Writes and learns nothing, and only multiplies up how likely its bits were.
pub type Meter { likelihood: F64, earlier_bits: F64 }

pub fn Meter.new() -> Meter { Meter { likelihood: 1.0, earlier_bits: 0.0 } }

// Returns what a Writer would spend on those bits, at the same odds.
pub fn Meter.bits(self) -> F64 { @earlier_bits - @likelihood.log2() }

pub Meter is Coder {
  fn bit(edit self, edit odds: Odds, bit: Bool) -> Bool {
    same = if bit { odds.trues } else { odds.falses }
    @likelihood *= (F64(same) + 0.4) / (F64(odds.trues + odds.falses) + 0.8)

    // Logarithms are slow, so one is taken only before the product could underflow.
    if @likelihood < 1e-200 { (@earlier_bits, @likelihood) = (@bits(), 1.0) }
    bit
  }
}

// Codes the low `width` bits of a value, at a bit each.
pub fn plain_bits<C: Coder>(edit coder: C, width: Size, value: Size) -> Size {
  require width <= max_bits

  var coded = 0
  for place in reverse 0..width {
    var even = Odds {}
    coded = 2 * coded + Int(coder.bit(edit even, (value >> place) & 1 == 1))
  }

  coded
}

// Codes a value that's below `odds.size`, which is a power of two, and learns how common each is.
pub fn symbol<C: Coder>(edit coder: C, edit odds: [Odds], value: Size) -> Size {
  var branch = 1
  for place in reverse 0..u64(odds.size - 1).bit_width() {
    branch = 2 * branch + Int(coder.bit(edit odds[branch], (value >> place) & 1 == 1))
  }

  branch - odds.size
}

// What's been learned about the sizes of one kind of number.
pub data NumberOdds { is_longer: [Odds; max_bits] = [Odds {}; max_bits] }

// Codes a number's length in bits, and then those bits (an Elias gamma code).
pub fn number<C: Coder>(edit coder: C, edit odds: NumberOdds, value: Size) -> Size {
  require value <= max_number

  var width: Size = 0
  while width + 1 < max_bits and coder.bit(edit odds.is_longer[width], value + 1 >= 2 << width) {
    width += 1
  }

  (1 << width) + plain_bits(edit coder, width, value + 1) - 1
}
