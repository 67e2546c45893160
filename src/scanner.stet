// Splits files into streams just as `streams.split` does, but 64 bytes at a time. Whatever takes
// more than a glance, such as a string or a comment, is left to the lexer.
//
// Here names and literals share one numbering, after the built-in tokens, and a name is flagged.
import masks
import ./dictionary { Dictionary, short_size }
import ./lexer
import ./streams { comment_mark }
import ./tokens { Token }

const window_size = 64

// A window and a word's head may both be read past the end of the file.
const padding = window_size + short_size

pub type Scanner {
  pub readonly words: Dictionary,
  pub readonly gap_words: Dictionary,
  pub readonly comment_words: Dictionary,

  // These are for the latest file. The first two have room to spare, beyond `count`.
  tokens: List<Token> = [],
  gaps: List<u32> = [],
  count: Size = 0,
  pub readonly comments: List<u32> = [],

  padded: List<u8> = [],
  gap: List<u8> = [],
}
  claim @count <= @tokens.size and @gaps.size == @tokens.size

pub fn Scanner.new() -> Scanner {
  var words = Dictionary.new()
  for text in tokens.built_in { _ = words.intern(text) }

  // The gaps that are empty or one space then have their sizes as their ids.
  var gap_words = Dictionary.new()
  _ = gap_words.intern(" ")
  Scanner { words, gap_words, comment_words: Dictionary.new() }
}

// The latest file's tokens, which end with `end_of_file`.
pub fn Scanner.file_tokens(self) -> [Token] { @tokens[..@count] }

// What comes before each of those.
pub fn Scanner.file_gaps(self) -> [u32] { @gaps[..@count] }

pub simd fn Scanner.scan(edit self, source: [u8]) {
  claim never panics except [dictionary.run_out_of_ids]
  claim terminates

  @count = 0
  @comments.clear()

  if not lexer.is_text(source) {
    @add(0, @words.intern(source))
    @add(0, tokens.end_of_file)
    return
  }

  @padded.clear()
  @padded.extend(source)
  @padded.grow_by(padding, 0)

  var at: Size = 0
  loop {
    // The padding's first zero stops every token, so each window lies inside `padded`.
    invariant at <= source.size and @padded.size == source.size + padding
    invariant @padded[source.size] == 0
    decreases source.size - at

    @make_room(window_size)
    window = @padded[at..at + padding]
    bounds = bounds_in(window)
    @count += add_tokens(
      window,
      bounds,
      edit @words,
      edit @gap_words,
      edit @tokens[@count..@count + window_size],
      edit @gaps[@count..@count + window_size],
    )

    at += bounds.lasts.bit_width()
    if bounds.lasts == 0 or bounds.is_stopped { at = @add_by_lexer(source, at) else break }
  }
}

inline fn Scanner.make_room(edit self, more: Size) {
  proved require more <= window_size

  if @count + more > @tokens.size {
    @tokens.grow_by(16 * window_size, 0)
    @gaps.grow_by(16 * window_size, 0)
  }
}

fn Scanner.add(edit self, gap: u32, token: Token) {
  @make_room(1)
  (@gaps[@count], @tokens[@count]) = (gap, token)
  @count += 1
}

// Each mask has a bit for each byte of a window that begins just after a token.
data Bounds {
  firsts: u64,       // the first byte of each token
  lasts: u64,        // the last byte of each token that's sure to be whole and plain
  letters: u64,      // the bytes that can begin a name
  gap_firsts: u64,   // the first byte of each gap that's more than one space
  gap_lasts: u64,    // and the last, if it's before one of those tokens
  is_stopped: Bool,  // whether something after those tokens needs the lexer
}

// Whether each last has a first of its own, at or below it and above the last before. There may be
// firsts left over. `joins` is then the bits of those stretches, apart from their lasts.
spec fn are_paired(firsts: u64, lasts: u64) -> Bool {
  used = firsts & up_to_highest(lasts)
  joins = lasts -% used
  joins & lasts == 0 and (joins <<% 1) & used == 0 and (joins <<% 1) | used == joins | lasts
}

// Sets every bit below the highest.
spec fn up_to_highest(mask: u64) -> u64 {
  by_2 = mask | (mask >> 1)
  by_4 = by_2 | (by_2 >> 2)
  by_8 = by_4 | (by_4 >> 4)
  by_16 = by_8 | (by_8 >> 8)
  by_32 = by_16 | (by_16 >> 16)
  by_32 | (by_32 >> 32)
}

// The lowest first and the lowest last are a pair, and the others are paired above them.
proof fn lowest_pair(firsts: u64, lasts: u64) {
  claim if are_paired(firsts, lasts) and lasts != 0 {
    firsts.trailing_zeros() <= lasts.trailing_zeros()
  } by bits

  claim if are_paired(firsts, lasts) and lasts != 0 {
    are_paired(firsts & (firsts -% 1), lasts & (lasts -% 1))
  } by bits

  claim if are_paired(firsts, lasts) and lasts & (lasts -% 1) != 0 {
    (firsts & (firsts -% 1)).trailing_zeros() > lasts.trailing_zeros()
  } by bits
}

inline fn bounds_in(window: [u8]) -> Bounds {
  require window.size == padding

  claim are_paired(result.firsts, result.lasts) and are_paired(result.gap_firsts, result.gap_lasts)

  // No token reaches into the padding.
  claim every k in 0..result.lasts.bit_width() { window[k] != 0 }

  digits = masks.bitmask_x64(k => is_digit(window[k]))
  letters = masks.bitmask_x64(k => is_letter(window[k]))
  spaces = masks.bitmask_x64(k => is_space(window[k]))
  blanks = masks.bitmask_x64(k => window[k] == ' ')
  pairs = masks.bitmask_x64(k => is_two_byte_mark(window[k], window[k + 1]))
  openings = masks.bitmask_x64(k => is_opening(window[k], window[k + 1]))
  decimal_points = masks.bitmask_x64(k => (window[k] == '.') & is_digit(window[k + 1]))

  words = digits | letters
  prove every k in 0..64 {
    not has_bit(pairs, k) or not (has_bit(words, k) or has_bit(spaces, k))
  }

  prove every k in 1..64 {
    not has_bit(pairs, k - 1) or not (has_bit(words, k) or has_bit(spaces, k))
  }

  // Pairs overlap in a run such as "===".
  stops = openings | (decimal_points >> 1) | (pairs & (pairs >> 1))
  bounds_of(words, letters, spaces, blanks, pairs, stops)
}

inline fn bounds_of(
  words: u64,
  letters: u64,
  spaces: u64,
  blanks: u64,
  pairs: u64,
  stops: u64,
) -> Bounds {
  proved require (pairs | (pairs <<% 1)) & (words | spaces) == 0
    and pairs & (pairs >> 1) & ~stops == 0

  claim are_paired(result.firsts, result.lasts) by bits
  claim are_paired(result.gap_firsts, result.gap_lasts) by bits
  claim result.lasts.bit_width() <= stops.trailing_zeros() by bits

  // The window's last byte may not be its token's last.
  marks = ~(words | spaces)
  before_stop = (u64(1) << (stops | (1 << 63)).trailing_zeros()) - 1
  lasts = ((words & ~(words >> 1)) | (marks & ~pairs)) & before_stop
  wide_gaps = spaces & ~(blanks & ~(spaces >> 1) & ~(spaces <<% 1))
  Bounds {
    firsts: (words & ~(words <<% 1)) | (marks & ~(pairs <<% 1)),
    lasts,
    letters,
    gap_firsts: wide_gaps & ~(wide_gaps <<% 1),
    gap_lasts: wide_gaps & ~(wide_gaps >> 1) & ((u64(1) << lasts.bit_width()) - 1),
    is_stopped: stops != 0,
  }
}

// These say what the lexer's own tests do, in a form that has no branches.
inline fn is_digit(byte: u8) -> Bool { byte -% '0' < 10 }

inline fn is_letter(byte: u8) -> Bool {
  ((byte | 0x20) -% 'a' < 26) | (byte == '_') | (byte >= 0x80)
}

inline fn is_space(byte: u8) -> Bool { (byte == ' ') | (byte -% '\t' < 2) | (byte == '\r') }

inline fn is_two_byte_mark(first: u8, second: u8) -> Bool {
  can_precede_equals =
    (first -% '<' < 3) | (first -% '*' < 2) | ((first | 2) == '/') | (first == '!')
  can_double = (first == '.') | (first == '&') | (first == '|')
  (can_precede_equals & (second == '='))
    | (can_double & (second == first))
    | ((first == '-') & (second == '>'))
}

// Whether a string, a comment or the padding begins here.
inline fn is_opening(first: u8, second: u8) -> Bool {
  (first -% '"' < 2)
    | (first == '\'')
    | (first == 0)
    | ((first == '/') & ((second == '/') | (second == '*')))
}

// Returns how many tokens there were.
inline fn add_tokens(
  window: [u8],
  bounds: Bounds,
  edit words: Dictionary,
  edit gap_words: Dictionary,
  edit found: [Token],
  edit gaps: [u32],
) -> Size {
  require window.size == padding, found.size == window_size, gaps.size == window_size
  proved require are_paired(bounds.firsts, bounds.lasts)
  proved require are_paired(bounds.gap_firsts, bounds.gap_lasts)

  claim result <= window_size
  claim never panics except [dictionary.run_out_of_ids]
  claim terminates

  var missed = add_known_tokens(window, bounds.firsts, bounds.lasts, words, edit found, edit gaps)
  while missed != 0 {
    last = masks.first_set_bit(missed)
    first = first_for(bounds.firsts, proof_only(bounds.lasts), missed)
    is_name = (bounds.letters >> first) & 1 == 1
    found[count_below(bounds.lasts, last)] = words.intern(window[first..last + 1], is_name)
    missed = masks.clear_first_set_bit(missed)
  }

  var firsts = bounds.gap_firsts, lasts = bounds.gap_lasts
  while lasts != 0 {
    invariant are_paired(firsts, lasts)

    proof lowest_pair(firsts, lasts)
    (first, last) = (masks.first_set_bit(firsts), masks.first_set_bit(lasts))
    gaps[count_below(bounds.lasts, last)] = gap_words.find_quickly(window, first, last + 1 - first)
      else gap_words.intern(window[first..last + 1])
    (firsts, lasts) = (masks.clear_first_set_bit(firsts), masks.clear_first_set_bit(lasts))
  }

  bounds.lasts.count_ones()
}

// Returns the first that goes with the lowest of `wanted`, which are some of the lasts.
inline fn first_for(firsts: u64, lasts: ProofOnly<u64>, wanted: u64) -> Int {
  proved require are_paired(firsts, lasts) and wanted != 0 and wanted & ~lasts == 0
  claim 0 <= result <= wanted.trailing_zeros() by bits

  (firsts & (wanted ^ (wanted - 1))).bit_width() - 1
}

inline fn count_below(mask: u64, place: masks.Lane64) -> Int {
  (mask & ((u64(1) << place) - 1)).count_ones()
}

// Gives each gap its size, and returns the last bytes of the tokens that weren't found quickly.
// This loop is most of the work, and is kept apart from any call so that it has the registers to
// itself.
fn add_known_tokens(
  window: [u8],
  all_firsts: u64,
  all_lasts: u64,
  words: Dictionary,
  edit found: [Token],
  edit gaps: [u32],
) -> u64 {
  require window.size == padding, found.size == window_size, gaps.size == window_size
  proved require are_paired(all_firsts, all_lasts)

  claim result & ~all_lasts == 0
  claim never panics

  var firsts = all_firsts, lasts = all_lasts, done = 0, missed = u64(0)
  for index in 0..window_size {
    invariant are_paired(firsts, lasts) and (lasts | missed) & ~all_lasts == 0
    invariant 0 <= done and (lasts == 0 or done <= masks.first_set_bit(firsts))

    if lasts == 0 { break }
    proof lowest_pair(firsts, lasts)
    (start, end) = (masks.first_set_bit(firsts), masks.first_set_bit(lasts) + 1)
    gaps[index] = u32(start - done)
    if words.find_quickly(window, start, end - start) is some(token) {
      found[index] = token
    } else {
      missed |= u64(1) << (end - 1)
    }

    (firsts, lasts) = (masks.clear_first_set_bit(firsts), masks.clear_first_set_bit(lasts))
    done = end
  }

  missed
}

// Adds one token with its gap, and returns where it ends, or none if it was the end of the file.
fn Scanner.add_by_lexer(edit self, source: [u8], start: Size) -> Size? {
  claim if result is some(end) { start < end <= source.size }
  claim @padded == old @padded

  @gap.clear()
  var at = start
  while at < source.size {
    piece = lexer.piece_at(source, at)
    text = source[at..piece.end]
    at = piece.end
    match piece.kind {
      :spacing => @gap.extend(text)
      :comment => {
        @gap.push(comment_mark)
        @comments.push(@comment_words.intern(text))
      }
      :word | :literal | :mark => {
        @add(@gap_words.intern(@gap), @words.intern(text, piece.kind == :word))
        return at
      }
    }
  }

  @add(@gap_words.intern(@gap), tokens.end_of_file)
  none
}
