// Collects bits as `bits.Writer` does, but lets a claim count them.
import cursor/bits

pub type Output { bytes: List<u8> = [], word: u64 = 0, pending: Int = 0 } where 0 <= pending < 32

pub fn Output.new() -> Output { Output {} }

pub spec fn Output.bit_count(self) -> Int { 8 * @bytes.size + @pending }

// Writes the lowest `count` bits of `value`.
pub inline fn Output.put(edit self, value: Int, count: Int) {
  require 0 <= count <= 32
  claim @bit_count() == (old self).bit_count() + count

  bits.append(edit @bytes, edit @word, edit @pending, u64.wrap(value), count)
}

pub fn Output.finish(take self) -> List<u8> {
  claim result.size == (old self).bit_count().ceil_div(8)

  bits.pad(edit @bytes, edit @word, edit @pending)
  take @bytes
}
