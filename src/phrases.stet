// Compresses a list of words, such as the distinct names or the distinct comments. The first byte
// of a list that isn't empty says which of two methods it's in.
//
// The quick method cuts each word into pieces, as "sum_even" into "sum" and "_even". It spells a
// piece the first time, and gives its number after that. The other is that of word_lists, which is
// some twenty times slower, and is for a list that isn't all text.
import ./budget { Budget }
import ./counter
import ./damage { Damage }
import ./dictionary { Dictionary, Id, Words }
import ./fields { Field, Reader, Width, Writer, number_field }
import ./lexer
import ./sequence { Sequence }
import ./word_lists

const by_pieces: u8 = 0
const by_mixing: u8 = 1

// The contexts. Each of a word's first pieces has its own, and so has a byte after each `Letter`.
const size_context = 0
const first_piece_context = 1
const piece_context_count = 5
const first_byte_context = first_piece_context + piece_context_count
const widths = List.filled(first_byte_context + Letter.all.size, Width(8))

type Letter = start | vowel | consonant | digit | other

const letters: List<Letter> = List.filled_by(256, code => {
  match u8(code).lower_ascii() {
    'a' | 'e' | 'i' | 'o' | 'u' => :vowel
    'a'..='z' => :consonant
    '0'..='9' => :digit
    else => :other
  }
})

inline fn piece_context(position: Size) -> Size {
  first_piece_context + min(position, piece_context_count - 1)
}

pub fn encode(words: [[u8]]) -> List<u8> {
  if words.is_empty() { return [] }

  // A word that isn't text is a whole file, and would only grow if it were cut up.
  if not words.all(word => lexer.is_text(word)) {
    return [by_mixing].list() + word_lists.encode(words.map(word => copy word))
  }

  var writer = Writer.new(widths), pieces = Dictionary.new(), sequence = Sequence.new()
  writer.write(number_field(size_context, words.size))
  for word in words {
    var at: Size = 0, position: Size = 0
    loop {
      piece = word[at..piece_end(word, at)]
      id = pieces.intern(piece)
      is_new = id == sequence.used_count()
      sequence.write(id, piece_context(position), edit writer)
      if is_new { spell(piece, edit writer) }
      if id == 0 { break }
      (at, position) = (at + piece.size, position + 1)
    }
  }

  [by_pieces].list() + writer.finish()
}

// A piece is any byte, and the run of digits or of small letters that follows it. The piece at the
// end of a word is empty.
inline fn piece_end(word: [u8], start: Size) -> Size {
  if start == word.size { return start }

  var at = start + 1
  if at < word.size and word[at].is_digit() {
    while at < word.size and word[at].is_digit() { at += 1 }
  } else {
    while at < word.size and word[at] >= 'a' { at += 1 }
  }

  at
}

fn spell(piece: [u8], edit writer: Writer) {
  writer.write(number_field(size_context, piece.size - 1))
  var last = Letter.start
  for byte in piece {
    writer.write(Field { context: first_byte_context + Int(last), symbol: byte })
    writer.adapt()
    last = letters[byte]
  }
}

// The words that it returns are numbered from 1.
pub fn decode(input: [u8], room: Budget = budget.unlimited) -> Words fails Damage {
  var words = Words.new()
  match input.first() {
    none => {}
    some(phrases.by_pieces) => read_pieces(input[1..], room, edit words)
    some(phrases.by_mixing) => {
      for word in word_lists.decode(input[1..], word_lists.after_text(input[1..], room)) {
        _ = words.push(word)
      }
    }
    else => fail Damage.bad_number
  }

  words
}

// Decodes a list, and takes what it needed out of `room`.
pub fn decode_within(input: [u8], edit room: Budget) -> Words fails Damage {
  words = decode(input, room)
  room =
    room.after(words.count() - 1, budget.per_word).after(words.text_size(), budget.per_word_byte)
  words
}

fn read_pieces(input: [u8], room: Budget, edit words: Words) {
  var reader = Reader.new(widths, input), pieces = Words.new(), sequence = Sequence.new()
  var word = List<u8>(), left = room
  for _ in 0..reader.number(size_context, dictionary.flag - 1) {
    invariant reader.context_count() == widths.size and pieces.count() == sequence.used_count()

    left = left.after(1, budget.per_word)
    word.clear()
    var position: Size = 0
    loop {
      id = sequence.read(piece_context(position), edit reader)
      if id == 0 { break }
      if id == pieces.count() { _ = pieces.push(read_spelling(edit reader)) }
      piece = pieces.text_of(id)
      left = left.after(piece.size, budget.per_word_byte)
      word.extend(piece)
      counter.add(edit position, 1)
    }

    _ = words.push(word)
  }

  reader.finish()
}

fn read_spelling(edit reader: Reader) -> List<u8> {
  proved require reader.context_count() == widths.size
  claim reader.context_count() == widths.size

  var piece = List<u8>(), last = Letter.start
  for _ in 0..=reader.number(size_context, Size.largest()) {
    byte = reader.symbol(first_byte_context + Int(last))
    reader.adapt()
    piece.push(byte)
    last = letters[byte]
  }

  piece
}
