// Compresses a list of words, such as the distinct names or the distinct comments.
//
// The words are joined, with a zero after each, and cut into blocks that are coded on all cores.
// Each block is its size as a varint, and then its length-prefixed code. A block that wouldn't
// shrink is stored as it is, which shows in the two sizes being equal.
import cursor
import leb128
import parallel
import ./budget { Budget }
import ./damage { Damage }
import ./dictionary
import ./mixer { hash }
import ./range_coder { Coder, Reader, Writer }

const block_size = 1 << 19

// In a word, a 0 or a 1 is written as this byte and then itself plus one.
const escape: u8 = 1

pub fn encode(words: [List<u8>]) -> List<u8> {
  plain = joined(words)
  blocks = plain.chunks(block_size).list()
  var output = List<u8>()
  for index, code in parallel.map(blocks, block => encode_block(block)) {
    leb128.put(edit output, u64(blocks[index].size))
    cursor.put_length_prefixed(edit output, code)
  }

  output
}

fn blocks_in(input: [u8]) -> List<(Size, [u8])> {
  var fields = cursor.new(input), blocks = List<(Size, [u8])>()
  while not fields.is_at_end() {
    blocks.push((fields.varint_size(), fields.length_prefixed())) catch _ { fail Damage.cut_short }
  }

  blocks
}

// Returns what's left of `room` after a list's text, without decoding it.
pub fn after_text(input: [u8], room: Budget) -> Budget fails Damage {
  var left = room
  for (size, _) in blocks_in(input) { left = left.after(size, budget.per_mixed_byte) }
  left
}

// `room` is for the words themselves, once `after_text` has allowed for their text.
pub fn decode(input: [u8], room: Budget = budget.unlimited) -> List<List<u8>> fails Damage {
  claim never panics
  claim if succeeds { result.size < dictionary.flag }

  var left = room
  words_in(decode_text(input), edit left)
}

// This is the slow half of `decode`, which several lists can do at once.
pub fn decode_text(input: [u8]) -> List<u8> fails Damage {
  claim never panics

  parallel.map(blocks_in(input), ((size, code)) => decode_block(code, size)).flatten()
}

// This is the other half, which takes what the words need out of `room`.
pub fn words_in(take plain: List<u8>, edit room: Budget) -> List<List<u8>> fails Damage {
  claim never panics
  claim if succeeds { result.size < dictionary.flag }

  room = room.after(plain.count(byte => byte == 0), budget.per_word)
  words = separated(plain)
  if words.size >= dictionary.flag { fail Damage.too_large }
  words
}

fn joined(words: [List<u8>]) -> List<u8> {
  var plain = List<u8>()
  for word in words {
    for byte in word {
      if byte <= escape { plain.extend([escape, byte + 1]) } else { plain.push(byte) }
    }

    plain.push(0)
  }

  plain
}

fn separated(plain: [u8]) -> List<List<u8>> {
  var words = List<List<u8>>(), word = List<u8>(), is_escaped = false
  for byte in plain {
    if is_escaped {
      if byte is not 1 | 2 { fail Damage.bad_number }
      word.push(byte - 1)
      is_escaped = false
    } else if byte == 0 {
      words.push(replace(edit word, []))
    } else if byte == escape {
      is_escaped = true
    } else {
      word.push(byte)
    }
  }

  if is_escaped or not word.is_empty() { fail Damage.cut_short }
  words
}

fn encode_block(block: [u8]) -> List<u8> {
  var writer = Writer.new(), bytes = copy block
  code_block(edit writer, edit bytes)
  code = writer.finish()
  if code.size < block.size { code } else { bytes }
}

fn decode_block(code: [u8], size: Size) -> List<u8> {
  if size > block_size { fail Damage.bad_number }
  if code.size == size { return code }

  var reader = Reader.new(code), bytes = List.filled(size, u8(0))
  code_block(edit reader, edit bytes)
  reader.finish()
  bytes
}

// A writer codes the bytes that are in `block`, and a reader fills it.
fn code_block<C: Coder>(edit coder: C, edit block: [u8]) {
  var model = mixer.new<5>(2 * block.size, 2)
  var recent = 0  // the last six bytes
  var word_start = 0, previous_start = 0

  // File names are sorted, so each mostly repeats the one before, column by column.
  var is_like_previous = false
  for at in 0..block.size {
    invariant model.situation_count() == 2 and 0 <= previous_start <= word_start <= at

    if coder.is_overrun() { return }

    above = if word_start > 0 { block[previous_start + at - word_start] } else { 0 }
    model.begin(
      [
        hash(0, recent & 0xff),
        hash(0, recent & 0xffff),
        hash(0, recent & 0xff_ffff),
        hash(0, recent),
        hash(u64(above) << 8, Int(is_like_previous)),
      ],
      Int(is_like_previous),
    )

    byte = u8(model.code_bits(edit coder, block[at], 8))
    block[at] = byte
    recent = ((recent & 0xff_ffff_ffff) << 8) + byte
    is_like_previous = byte == 0 or (byte == above and word_start > 0)
    if byte == 0 { (previous_start, word_start) = (word_start, at + 1) }
  }
}
