// Predicts the bits of a value from several contexts at once, and learns which of them to trust
// (logistic mixing). It's all in integers, so that every machine makes the same predictions.
import ./damage { Damage }
import ./hashing { multiplier }
import ./range_coder { Chance, Coder }

// Log odds are in 256ths, and are kept within this far of even.
const max_odds = 11 * 256

// The chance for each log odds, from -max_odds up.
const chances: List<u16> = logistic_curve()

// The log odds for the top 12 bits of a chance.
const log_odds: List<i16> = List.filled_by(4096, top => {
  i16(chances.partition_point(chance => chance < 16 * top + 8) - max_odds)
})

fn logistic_curve() -> List<u16> {
  one = 1 << 30
  step = 1_069_555_701  // e to the power of -1/256
  var curve = List.filled(2 * max_odds + 1, u16(0)), power = one
  for odds in 0..=max_odds {
    chance = (one << 16) / (one + power)
    curve[max_odds + odds] = u16(chance)
    curve[max_odds - odds] = u16(65_536 - chance)
    power = (power * step) >> 30
  }

  curve
}

// A counter has a chance in its top 16 bits, and in the rest how often it has been used. It moves
// by 1/(uses + 1.5) of its error, until the uses reach their limit.
const fresh_counter: u32 = 1 << 31
const max_uses = 255
const rates: List<u16> = List.filled_by(max_uses + 1, uses => u16(2 * 65_536 / (2 * uses + 3)))

// A slot is a cache line with the 15 counters for four bits of a value, after a check on its hash.
const slot_size = 16

// The first bits of a value each have weights of their own, and later ones share the last.
const weighted_bits = 8

// This is part of the format, so old archives only open while it stays just as it is.
pub fn hash(context: u64, part: Int) -> u64 {
  mixed = (context +% u64.wrap(part) +% 1) *% multiplier
  mixed ^ (mixed >> 32)
}

// Mixes `n` contexts.
pub type Mixer<n> {
  counters: List<u32>,
  slot_bits: Int,
  weights: List<[i32; n]>,  // 65,536 is a weight of 1

  // These are about the value that's being coded.
  contexts: [u64; n],
  slots: [Int; n],  // where each context's slot starts
  node: Int = 1,    // a 1, and then the bits that have been coded in these slots
  next_weights: Int = 0,
  last_weights: Int = 0,
}
  claim 6 <= @slot_bits <= 17 and @counters.size == slot_size << @slot_bits
  claim every slot in @slots { 0 <= slot <= @counters.size - slot_size }
  claim 1 <= @node < 2 * slot_size and 0 <= @next_weights <= @last_weights < @weights.size

pub spec fn Mixer.situation_count(self) -> Int { @weights.size / weighted_bits }

// The table is sized for about `value_count` values. Each of `situations` has its own weights.
pub fn new<n>(value_count: Size, situations: Size) -> Mixer<n> {
  require situations > 0
  claim result.situation_count() == situations

  slot_bits = (u64(value_count).bit_width() + 2).clamp(6, 17)
  Mixer {
    counters: List.filled(slot_size << slot_bits, u32(0)),
    slot_bits,
    weights: List.filled(situations * weighted_bits, [i32(98_304 / n); n]),
    contexts: [0; n],
    slots: [0; n],
  }
}

// Starts a value. The contexts are hashes.
pub fn Mixer.begin(edit self, contexts: [u64; n], situation: Size) {
  require situation < @weights.size / weighted_bits
  claim @situation_count() == (old self).situation_count()

  @contexts = contexts
  @next_weights = situation * weighted_bits
  @last_weights = @next_weights + weighted_bits - 1
  @find_slots(0)
}

fn Mixer.find_slots(edit self, prefix: Int) {
  proved require 0 <= prefix < 2 * slot_size
  claim @node == 1

  for i in 0..n {
    @contexts[i] = hash(@contexts[i], prefix * n + i)
    @slots[i] = Int(@contexts[i] >> (64 - @slot_bits)) * slot_size
    @counters.prefetch(@slots[i])
  }

  for i in 0..n {
    edit slot = @counters[@slots[i]..@slots[i] + slot_size]
    check = u32.wrap(@contexts[i]) | 1
    if slot[0] != check {
      slot.fill(fresh_counter)
      slot[0] = check
    }
  }

  @node = 1
}

// Codes the value's next bit.
pub fn Mixer.code_bit<n, C: Coder>(edit self, edit coder: C, wanted: Bool) -> Bool {
  claim @situation_count() == (old self).situation_count()

  if @node >= slot_size { @find_slots(@node) }

  edit weights = @weights[@next_weights]
  var inputs = [0; n], sum = 0
  for i in 0..n {
    inputs[i] = log_odds[@counters[@slots[i] + @node] >> 20]
    sum += inputs[i] * weights[i]
  }

  chance = Chance(chances[(sum >> 16).clamp(-max_odds, max_odds) + max_odds])
  bit = coder.code(wanted, chance)

  target = if bit { 65_535 } else { 0 }

  // For a smaller error, as in most of a picture, every step would round to nothing.
  if (target - chance).abs() * max_odds >= 1 << 13 {
    for i in 0..n {
      step = (inputs[i] * (target - chance) + (1 << 13)) >> 14
      weights[i] = i32((weights[i] + step).clamp(-1 << 24, 1 << 24))
    }
  }

  for i in 0..n {
    edit counter = @counters[@slots[i] + @node]
    counter = updated(counter, target)
  }

  @node = 2 * @node + Int(bit)
  @next_weights = min(@next_weights + 1, @last_weights)
  bit
}

fn updated(counter: u32, target: Int) -> u32 {
  proved require 0 <= target <= 65_535

  chance = Int(counter >> 16)
  uses = Int(counter & max_uses)
  moved = chance + (((target - chance) * rates[uses]) >> 16)
  u32((moved << 16) + min(uses + 1, max_uses))
}

// Codes the lowest `width` bits of a number, the highest first.
pub fn Mixer.code_bits<n, C: Coder>(edit self, edit coder: C, wanted: Size, width: Size) -> Size {
  claim result < 1 << width and @situation_count() == (old self).situation_count()

  var number = 0
  for place in reverse 0..width {
    invariant 0 <= number < 1 << (width - place)
      and @situation_count() == (old self).situation_count()

    number = 2 * number + Int(@code_bit(edit coder, (wanted >> place) & 1 == 1))
  }

  number
}

// Codes a number below `end`, so that small ones take few bits (an Elias gamma code).
pub fn Mixer.code_number<n, C: Coder>(edit self, edit coder: C, wanted: Size, end: Size) -> Size {
  claim if succeeds { result < end }
  claim @situation_count() == (old self).situation_count()

  var width = 0
  while 2 << width <= end and @code_bit(edit coder, wanted + 1 >= 2 << width) { width += 1 }
  number = (1 << width) - 1 + @code_bits(edit coder, wanted + 1, width)
  if number >= end { fail Damage.bad_number }
  number
}
