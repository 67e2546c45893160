// Splits files into streams just as `streams.Splitter` does, but 64 bytes at a time. Whatever takes
// more than a glance, such as a string or a comment, is left to the lexer.
//
// Here names and literals share one numbering, after the built-in tokens, and a name is flagged.
import masks
import ./dictionary { Dictionary, short_size }
import ./lexer
import ./streams { comment_mark }
import ./tokens { Token }

const window_size = 64

// A window and a word's head may both be read past the end of the file.
const padding = window_size + short_size

pub type Scanner {
  pub readonly words: Dictionary,
  pub readonly gap_words: Dictionary,
  pub readonly comment_words: Dictionary,

  // These are for the latest file. The first two have room to spare, beyond `count`.
  tokens: List<Token> = [],
  gaps: List<u32> = [],
  count: Size = 0,
  pub readonly comments: List<u32> = [],

  padded: List<u8> = [],
  gap: List<u8> = [],
}

pub fn Scanner.new() -> Scanner {
  var words = Dictionary.new()
  for text in tokens.built_in { _ = words.intern(text) }

  // The gaps that are empty or one space then have their sizes as their ids.
  var gap_words = Dictionary.new()
  _ = gap_words.intern(" ")
  Scanner { words, gap_words, comment_words: Dictionary.new() }
}

// The latest file's tokens, which end with `end_of_file`.
pub fn Scanner.file_tokens(self) -> [Token] { @tokens[..@count] }

// What comes before each of those.
pub fn Scanner.file_gaps(self) -> [u32] { @gaps[..@count] }

pub simd fn Scanner.scan(edit self, source: [u8]) {
  @count = 0
  @comments.clear()

  // A file with a zero byte isn't text, and would only grow if it were cut into tokens.
  if source.has(0) {
    @add(0, @words.intern(source))
    @add(0, tokens.end_of_file)
    return
  }

  @padded.clear()
  @padded.extend(source)
  @padded.grow_by(padding, 0)

  var at: Size = 0
  loop {
    @make_room(window_size)
    window = @padded[at..at + padding]
    bounds = bounds_in(window)
    @count += add_tokens(
      window,
      bounds,
      edit @words,
      edit @gap_words,
      edit @tokens[@count..@count + window_size],
      edit @gaps[@count..@count + window_size],
    )

    at += bounds.lasts.bit_width()
    if bounds.lasts == 0 or bounds.is_stopped { at = @add_by_lexer(source, at) else break }
  }
}

inline fn Scanner.make_room(edit self, more: Size) {
  if @count + more > @tokens.size {
    @tokens.grow_by(16 * window_size, 0)
    @gaps.grow_by(16 * window_size, 0)
  }
}

fn Scanner.add(edit self, gap: u32, token: Token) {
  @make_room(1)
  (@gaps[@count], @tokens[@count]) = (gap, token)
  @count += 1
}

// Each mask has a bit for each byte of a window that begins just after a token.
data Bounds {
  firsts: u64,       // the first byte of each token
  lasts: u64,        // the last byte of each token that's sure to be whole and plain
  letters: u64,      // the bytes that can begin a name
  gap_firsts: u64,   // the first byte of each gap that's more than one space
  gap_lasts: u64,    // and the last, if it's before one of those tokens
  is_stopped: Bool,  // whether something after those tokens needs the lexer
}

inline fn bounds_in(window: [u8]) -> Bounds {
  require window.size == padding

  digits = masks.bitmask_x64(k => is_digit(window[k]))
  letters = masks.bitmask_x64(k => is_letter(window[k]))
  spaces = masks.bitmask_x64(k => is_space(window[k]))
  blanks = masks.bitmask_x64(k => window[k] == ' ')
  pairs = masks.bitmask_x64(k => is_two_byte_mark(window[k], window[k + 1]))
  openings = masks.bitmask_x64(k => is_opening(window[k], window[k + 1]))
  decimal_points = masks.bitmask_x64(k => (window[k] == '.') & is_digit(window[k + 1]))

  words = digits | letters
  marks = ~(words | spaces)

  // Pairs overlap in a run such as "===". The window's last byte may not be its token's last.
  stops = openings | (decimal_points >> 1) | (pairs & (pairs >> 1))
  before_stop = (u64(1) << (stops | (1 << 63)).trailing_zeros()) - 1
  lasts = ((words & ~(words >> 1)) | (marks & ~pairs)) & before_stop
  wide_gaps = spaces & ~(blanks & ~(spaces >> 1) & ~(spaces <<% 1))
  Bounds {
    firsts: (words & ~(words <<% 1)) | (marks & ~(pairs <<% 1)),
    lasts,
    letters,
    gap_firsts: wide_gaps & ~(wide_gaps <<% 1),
    gap_lasts: wide_gaps & ~(wide_gaps >> 1) & ((u64(1) << lasts.bit_width()) - 1),
    is_stopped: stops != 0,
  }
}

// These say what the lexer's own tests do, in a form that has no branches.
inline fn is_digit(byte: u8) -> Bool { byte -% '0' < 10 }

inline fn is_letter(byte: u8) -> Bool {
  ((byte | 0x20) -% 'a' < 26) | (byte == '_') | (byte >= 0x80)
}

inline fn is_space(byte: u8) -> Bool { (byte == ' ') | (byte -% '\t' < 2) | (byte == '\r') }

inline fn is_two_byte_mark(first: u8, second: u8) -> Bool {
  can_precede_equals =
    (first -% '<' < 3) | (first -% '*' < 2) | ((first | 2) == '/') | (first == '!')
  can_double = (first == '.') | (first == '&') | (first == '|')
  (can_precede_equals & (second == '='))
    | (can_double & (second == first))
    | ((first == '-') & (second == '>'))
}

// Whether a string, a comment or the padding begins here.
inline fn is_opening(first: u8, second: u8) -> Bool {
  (first -% '"' < 2)
    | (first == '\'')
    | (first == 0)
    | ((first == '/') & ((second == '/') | (second == '*')))
}

// Returns how many tokens there were.
inline fn add_tokens(
  window: [u8],
  bounds: Bounds,
  edit words: Dictionary,
  edit gap_words: Dictionary,
  edit found: [Token],
  edit gaps: [u32],
) -> Size {
  require window.size == padding, found.size == window_size, gaps.size == window_size

  var missed = add_known_tokens(window, bounds.firsts, bounds.lasts, words, edit found, edit gaps)
  while missed != 0 {
    last = masks.first_set_bit(missed)
    first = (bounds.firsts & (missed ^ (missed - 1))).bit_width() - 1
    is_name = (bounds.letters >> first) & 1 == 1
    found[count_below(bounds.lasts, last)] = words.intern(window[first..last + 1], is_name)
    missed = masks.clear_first_set_bit(missed)
  }

  var firsts = bounds.gap_firsts, lasts = bounds.gap_lasts
  while lasts != 0 {
    (first, last) = (masks.first_set_bit(firsts), masks.first_set_bit(lasts))
    gaps[count_below(bounds.lasts, last)] = gap_words.find_quickly(window, first, last + 1 - first)
      else gap_words.intern(window[first..last + 1])
    (firsts, lasts) = (masks.clear_first_set_bit(firsts), masks.clear_first_set_bit(lasts))
  }

  bounds.lasts.count_ones()
}

inline fn count_below(mask: u64, place: masks.Lane64) -> Int {
  (mask & ((u64(1) << place) - 1)).count_ones()
}

// Gives each gap its size, and returns the last bytes of the tokens that weren't found quickly.
// This loop is most of the work, and is kept apart from any call so that it has the registers to
// itself.
fn add_known_tokens(
  window: [u8],
  all_firsts: u64,
  all_lasts: u64,
  words: Dictionary,
  edit found: [Token],
  edit gaps: [u32],
) -> u64 {
  require window.size == padding, found.size == window_size, gaps.size == window_size

  var firsts = all_firsts, lasts = all_lasts, done = 0, missed = u64(0)
  for index in 0..window_size {
    if lasts == 0 { break }
    (start, end) = (masks.first_set_bit(firsts), masks.first_set_bit(lasts) + 1)
    gaps[index] = u32(start - done)
    if words.find_quickly(window, start, end - start) is some(token) {
      found[index] = token
    } else {
      missed |= u64(1) << (end - 1)
    }

    (firsts, lasts) = (masks.clear_first_set_bit(firsts), masks.clear_first_set_bit(lasts))
    done = end
  }

  missed
}

// Adds one token with its gap, and returns where it ends, or none if it was the end of the file.
fn Scanner.add_by_lexer(edit self, source: [u8], start: Size) -> Size? {
  @gap.clear()
  var at = start
  while at < source.size {
    piece = lexer.piece_at(source, at)
    text = source[at..piece.end]
    at = piece.end
    match piece.kind {
      :spacing => @gap.extend(text)
      :comment => {
        @gap.push(comment_mark)
        @comments.push(@comment_words.intern(text))
      }
      :word | :literal | :mark => {
        @add(@gap_words.intern(@gap), @words.intern(text, piece.kind == :word))
        return at
      }
    }
  }

  @add(@gap_words.intern(@gap), tokens.end_of_file)
  none
}
