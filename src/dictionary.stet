// Numbers distinct words in order of their first use. Nearly all words are short, and one of those
// is found, or written out, as two machine words and without a branch on its size.
import ./hashing { multiplier }

pub const short_size = 16

// A word's number, with any flag that it was added with.
pub type Id = u32

pub const flag: Id = 1 << 31

pub inline fn index_of(id: Id) -> Size {
  claim result == if id >= flag { id - flag } else { id }

  id & (flag - 1)
}

// A short word's bytes, with zeros after them. A longer word has only the size `long`.
pub data Head { low: u64 = 0, high: u64 = 0, size: u32 = 0, id: Id = 0 }

pub const long = u32.max_value()

// Words by their numbers. Word 0 is the empty one.
pub type Words {
  pub readonly heads: List<Head> = [Head {}],
  bounds: List<Size> = [0, 0],
  text: List<u8> = [],
}
  claim 1 <= @heads.size <= flag and @heads[0].id == 0
  claim every index, head in @heads { index_of(head.id) == index }
  claim @bounds.size == @heads.size + 1
    and every index in 0..@heads.size { @bounds[index] <= @bounds[index + 1] <= @text.size }

// Whether this is a word's id, with the right flag.
pub spec fn Words.has(self, id: Id) -> Bool {
  index_of(id) < @heads.size and @heads[index_of(id)].id == id
}

pub fn Words.new() -> Words { Words {} }

pub fn Words.count(self) -> Size { @heads.size }

pub fn Words.text_size(self) -> Size { @text.size }

pub inline fn Words.text_of(self, id: Id) -> [u8] {
  @text[@bounds[index_of(id)]..@bounds[index_of(id) + 1]]
}

pub fn Words.texts(self) -> List<[u8]> { @heads.map(head => @text_of(head.id)) }

pub fn Words.push(edit self, word: [u8], is_flagged: Bool = false) -> Id {
  claim result == (old self).count() + if is_flagged { flag } else { 0 }
  claim @count() == (old self).count() + 1 and @has(result)
  claim every index, head in old @heads { @heads[index] == head }

  if @count() >= flag { run_out_of_ids() }

  id = u32(@count()) | if is_flagged { flag } else { 0 }
  @heads.push(Head { ..head_of(word), id })
  @text.extend(word)
  @bounds.push(@text.size)
  id
}

pub fn run_out_of_ids() -> never { panic("there are more distinct words than ids") }

inline fn head_of(word: [u8]) -> Head {
  if word.size > short_size { return Head { size: long } }
  Head {
    low: word.load_le64_padded(),
    high: word[min(word.size, 8)..].load_le64_padded(),
    size: u32(word.size),
  }
}

// How many slots are tried for a word. One that finds them all taken goes in a Map, so words that
// were chosen to collide can't make the search slow.
const max_probes = 8

pub type Dictionary {
  pub readonly words: Words = Words {},
  slots: List<u32> = List.filled(1 << 8, u32(0)),  // indexes of words, or 0
  shift: Int = 64 - 8,
  crowded_out: Map<List<u8>, Id> = Map(),
} where 0 < shift < 64
  claim 16 <= @shift and @slots.size == 1 << (64 - @shift)
  claim every index in @slots { index < @words.count() }
  claim @crowded_out.size <= @words.count()

pub fn Dictionary.new() -> Dictionary { Dictionary {} }

inline fn short_hash(low: u64, high: u64) -> u64 { (low +% high.rotate_left(29)) *% multiplier }

inline fn hash_of(word: [u8], head: Head) -> u64 {
  if word.size <= short_size { return short_hash(head.low, head.high) }

  var hash = word.load_le64(word.size - 8) *% multiplier
  for at in 0..word.size - 8 by 8 { hash = short_hash(word.load_le64(at), hash) }
  hash
}

// For each size, the masks that keep just that many bytes of a head.
const head_masks: List<(u64, u64)> = List.filled_by(65, size => {
  head = head_of(List.filled(size, u8(0xff)))
  (head.low, head.high)
})

// Does what `intern` does for the `size` bytes at `start`, if that word is short and is in the
// first slot that's tried. Otherwise it returns none.
pub inline fn Dictionary.find_quickly(self, source: [u8], start: Size, size: Size) -> Id? {
  require size <= 64, start + short_size <= source.size
  claim never panics

  (low_mask, high_mask) = head_masks[size]
  low = source.load_le64(start) & low_mask
  high = source.load_le64(start + 8) & high_mask
  head = @words.heads[@slots[Int(short_hash(low, high) >> @shift)]]
  if (head.low ^ low) | (head.high ^ high) | (u64(head.size) ^ u64(size)) == 0 {
    head.id
  } else {
    none
  }
}

// Returns the word's id, and adds the word if it's new.
pub fn Dictionary.intern(edit self, word: [u8], is_flagged: Bool = false) -> Id {
  claim never panics except [run_out_of_ids]

  if word.is_empty() { return 0 }

  wanted = head_of(word)
  home = Int(hash_of(word, wanted) >> @shift)
  for probe in 0..max_probes {
    index = @slots[(home + probe) & (@slots.size - 1)]
    if index == 0 { return @add(word, home, is_flagged) }

    head = @words.heads[index]
    is_alike = (head.low, head.high, head.size) == (wanted.low, wanted.high, wanted.size)
    if is_alike and (word.size <= short_size or @words.text_of(index) == word) { return head.id }
  }

  @crowded_out.get(word) else @add(word, home, is_flagged)
}

fn Dictionary.add(edit self, word: [u8], home: Size, is_flagged: Bool) -> Id {
  id = @words.push(word, is_flagged)

  // Most slots are kept empty, so that most words get the first that they try.
  if 6 * @words.count() <= @slots.size { @place(id, home) } else { @grow() }
  id
}

fn Dictionary.place(edit self, id: Id, home: Size) {
  proved require @words.has(id) and @crowded_out.size < @words.count()
  claim identical(@words, old @words) and @crowded_out.size <= old @crowded_out.size + 1

  for probe in 0..max_probes {
    edit slot = @slots[(home + probe) & (@slots.size - 1)]
    if slot == 0 {
      slot = u32(index_of(id))
      return
    }
  }

  @crowded_out[@words.text_of(id)] = id
}

fn Dictionary.grow(edit self) {
  proved require @slots.size < 6 * flag
  claim identical(@words, old @words)

  @shift -= 2
  @slots = List.filled(4 * @slots.size, u32(0))
  @crowded_out = Map()
  for index in 1..@words.count() {
    invariant identical(@words, old @words) and @crowded_out.size < index

    head = @words.heads[index]
    @place(head.id, Int(hash_of(@words.text_of(head.id), head) >> @shift))
  }
}
