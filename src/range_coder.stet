// A binary arithmetic coder. Its writer and its reader have the same method, so a model is written
// once and can't differ between the two directions.
import ./damage { Damage }

// The chance that a bit is 1, out of 65,536.
pub type Chance = Int where 0 < it < 1 << 16

pub trait Coder {
  // The writer writes `bit`, and the reader ignores it. Both return the bit that's in the stream.
  code(edit self, bit: Bool, chance: Chance) -> Bool

  // Whether a reader has needed more bytes than there are. What it has returned since is noise.
  is_overrun(self) -> Bool
}

// The codes that are still possible, without the leading bytes that they all share.
type Interval { low: u32 = 0, high: u32 = 0xffff_ffff }
  claim @low < @high

// Codes up to this one stand for a 1.
fn Interval.middle(self, chance: Chance) -> u32 {
  claim @low <= result < @high

  @low + u32((Int(@high - @low) * chance) >> 16)
}

// Keeps the part for `bit`, and calls `shift` with each leading byte that this settles.
inline fn Interval.narrow(edit self, bit: Bool, middle: u32, shift: fn(u8)) {
  proved require @low <= middle < @high

  if bit { @high = middle } else { @low = middle + 1 }
  while @low >> 24 == @high >> 24 {
    invariant @low <= @high
    decreases (1 << 32) - (@high - @low)

    shift(u8(@low >> 24))
    @low = @low <<% 8
    @high = (@high <<% 8) | 0xff
  }
}

pub type Writer { interval: Interval = Interval {}, output: List<u8> = [] }

pub fn Writer.new() -> Writer { Writer {} }

pub Writer is Coder {
  fn code(edit self, bit: Bool, chance: Chance) -> Bool {
    @interval.narrow(bit, @interval.middle(chance), byte => @output.push(byte))
    bit
  }

  fn is_overrun(self) -> Bool { false }
}

// The ends differ in their first byte, so one more byte, with zeros after it, falls between them.
pub fn Writer.finish(take self) -> List<u8> {
  @output.push(u8(@interval.high >> 24))
  take @output
}

// How many of those zeros the reader takes in.
const implied_zeros = 3

pub type Reader { input: [u8], position: Size, window: u32, interval: Interval = Interval {} }

pub fn Reader.new(input: [u8]) -> Reader {
  var window = u32(0)
  for at in 0..4 { window = (window << 8) | u32(input.get(at) else 0) }
  Reader { input, position: 4, window }
}

pub Reader is Coder {
  fn code(edit self, _bit: Bool, chance: Chance) -> Bool {
    middle = @interval.middle(chance)
    bit = @window <= middle
    @interval.narrow(bit, middle, _ => {
      @window = (@window <<% 8) | u32(@input.get(@position) else 0)
      if @position <= @input.size + implied_zeros { @position += 1 }  // Once overrun, it stays put.
    })

    bit
  }

  fn is_overrun(self) -> Bool { @position > @input.size + implied_zeros }
}

// Fails unless just the whole input has been read.
pub fn Reader.finish(self) {
  if @is_overrun() { fail Damage.cut_short }
  if @position < @input.size + implied_zeros { fail Damage.extra_bytes }
}
