// Cuts source text into pieces. There are no errors: whatever isn't valid in the language is still
// some piece, so every byte belongs to exactly one.
must not panic

pub type Kind =
  | spacing
  | comment
  | word     // a name or a keyword
  | literal  // a number or a quoted string
  | mark     // an operator, a bracket or a stray byte

pub data Piece { kind: Kind, end: Size }

const spaces = ascii_set(" \t\r\n")
const line_ends = ascii_set("\r\n")

// Bytes above ASCII count as letters, so that names can be written in any alphabet.
const is_word_byte: List<Bool> = List.filled_by(256, code => {
  byte = u8.wrap(code)
  byte.is_letter() or byte.is_digit() or byte == '_' or byte >= 0x80
})

// A file with a zero byte isn't text. It would only grow if it were cut into pieces, so it's stored
// as one literal.
pub inline fn is_text(source: [u8]) -> Bool { not source.has(0) }

// Returns the piece that begins at `start`.
pub fn piece_at(source: [u8], start: Size) -> Piece {
  require start < source.size

  // No piece is empty or reaches past the end, so a series of them covers the source.
  claim start < result.end <= source.size
  claim if result.kind == :spacing {
    every at in start..result.end { source[at].is_space() }
  }

  first = source[start]
  next = start + 1
  second = source.get(next)
  if spaces.has(first) {
    Piece { kind: :spacing, end: source.skip(next, spaces) }
  } else if first.is_digit() {
    Piece { kind: :literal, end: number_end(source, next) }
  } else if is_word_byte[first] {
    Piece { kind: :word, end: word_end(source, next) }
  } else if first is '"' | '\'' {
    Piece { kind: :literal, end: string_end(source, next, first) }
  } else if first == '#' or (first == '/' and second == '/') {
    Piece { kind: :comment, end: next + source[next..].find_in_or_end(line_ends) }
  } else if first == '/' and second == '*' {
    Piece { kind: :comment, end: block_comment_end(source, next + 1) }
  } else if second is some(byte) and is_two_byte_mark(first, byte) {
    Piece { kind: :mark, end: next + 1 }
  } else {
    Piece { kind: :mark, end: next }
  }
}

// A line ends at a newline, a carriage return, or a carriage return and then a newline. This calls
// `visit` with each line, without its end, and then with what follows the last, even if it's empty.
pub inline fn each_line(source: [u8], visit: fn([u8])) {
  var rest = source
  while rest.find_in(line_ends) is some(end) {
    visit(rest[..end])
    rest = rest[end..].strip_prefix("\r\n") else rest[end + 1..]
  }

  visit(rest)
}

table is_two_byte_mark(first: u8, second: u8) -> Bool {
  '=' or '!' or '<' or '>' or '+' or '-' or '*' or '/' | '=' => true
  '-' | '>' => true
  '.' | '.' => true
  '&' | '&' => true
  '|' | '|' => true
  _   | _   => false
}

fn word_end(source: [u8], from: Size) -> Size {
  require from <= source.size
  claim from <= result <= source.size

  var at = from
  while at < source.size and is_word_byte[source[at]] { at += 1 }
  at
}

// A dot is part of a number only before a digit, so that 0..9 is three pieces.
fn number_end(source: [u8], from: Size) -> Size {
  require from <= source.size
  claim from <= result <= source.size

  end = word_end(source, from)
  if end + 1 < source.size and source[end] == '.' and source[end + 1].is_digit() {
    word_end(source, end + 1)
  } else {
    end
  }
}

// A string that's never closed ends with its line, so that one slip doesn't hide the whole program.
fn string_end(source: [u8], from: Size, quote: u8) -> Size {
  require from <= source.size
  claim from <= result <= source.size

  var is_escaped = false
  for at in from..source.size {
    byte = source[at]
    if line_ends.has(byte) { return at }
    if byte == quote and not is_escaped { return at + 1 }
    is_escaped = byte == '\\' and not is_escaped
  }

  source.size
}

fn block_comment_end(source: [u8], from: Size) -> Size {
  require from <= source.size
  claim from <= result <= source.size

  if source[from..].find_bytes("*/") is some(offset) { from + offset + 2 } else { source.size }
}
