// The grammar of the token stream: which fields stand for a token or a copy, and how they're read
// back. A copy is its distance, its length and a renaming table. The table has an entry for each
// distinct name in the source, in order of first use, which either keeps the name or spells its
// replacement.
//
// How a token is spelled depends only on the tokens before it, and not on how those were written.
// So the price of spelling out any passage is known without writing it.
import cursor/bits
import ./codebook { Codebook, Family, Field, number_family, number_field }
import ../damage { Damage }
import ../grammar { RenamedCopy }
import ../shapes { History }
import ../streams { Streams }
import ../tokens { Token, class_count, class_of, first_literal, first_name, is_name }

// A symbol below `recent_limit` is one of the file's latest names, by how many other names have
// been used since. A "new" symbol is the next word in its list, and a "known" one has its number
// after it.
const recent_limit = 32
const new_name = recent_limit
const known_name = new_name + 1
const new_literal = known_name + 1
const known_literal = new_literal + 1
const renamed_copy = known_literal + 1
const first_built_in = renamed_copy + 1

// A table entry is one of the symbols for names, or this.
const kept_name = known_name + 1

// The contexts, in the order of `new_codebook`.
const name_context = 0
const literal_context = 1
const distance_context = 2
const length_context = 3
const first_entry_context = 4
const entry_context_count = 2 * kept_name
const first_step_context = first_entry_context + entry_context_count

// How many of each there are in the whole stream.
pub data Totals { tokens: Size, names: Size, literals: Size }

pub fn Totals.of(parts: Streams) -> Totals {
  Totals {
    tokens: parts.tokens.size,
    names: parts.words.names.size,
    literals: parts.words.literals.size,
  }
}

// Whether there are few enough words for each to have a token.
pub fn Totals.fit(self) -> Bool {
  @names <= first_name and first_literal + @literals <= first_name
}

// Whether the token is built in, or is one of the words.
pub spec fn Totals.has(self, token: Token) -> Bool {
  if is_name(token) { token - first_name < @names } else { token - first_literal < @literals }
}

// Calls `visit` with each position below `end`, and the one that it was copied from, if any.
pub inline fn each_source<E>(copies: [RenamedCopy], end: Size, visit: fn(Size, Size?) fails E) {
  var upcoming = 0
  for at in 0..end {
    var source: Size? = none
    if copies.get(upcoming) is some(repeat) and at >= repeat.to {
      source = repeat.from + (at - repeat.to)
      if at + 1 == repeat.to + repeat.length { upcoming += 1 }
    }

    visit(at, source)
  }
}

// Whether each context has as many symbols as `new_codebook` gives it.
pub spec fn are_sizes(sizes: [Int]) -> Bool {
  sizes.size == first_step_context + 2 * class_count and every context, size in sizes {
    if context < first_entry_context {
      size <= codebook.most_number_symbols
    } else if context < first_step_context {
      size == kept_name + 1
    } else {
      size == first_built_in + first_literal
    }
  }
}

pub fn new_codebook(totals: Totals) -> Codebook {
  claim are_sizes(result.sizes())

  Codebook.new([
    number_family(totals.names),
    number_family(totals.literals),
    number_family(totals.tokens),
    number_family(min(totals.tokens, shapes.max_length)),
    Family { context_count: entry_context_count, symbol_count: kept_name + 1 },
    Family { context_count: 2 * class_count, symbol_count: first_built_in + first_literal },
  ])
}

// The tokens so far, and the symbol that spells each.
pub type Transcript {
  pub readonly totals: Totals,
  pub readonly history: History,
  symbols: List<u8> = [],
  recent: List<Token> = [],  // the latest first
  names_used: Size = 0,
  literals_used: Size = 0,
}
  claim @recent.size <= recent_limit

// What holds between the steps of a stream that's being read.
pub spec fn Transcript.is_sound(self) -> Bool {
  @totals.fit()
    and @names_used <= @totals.names
    and @literals_used <= @totals.literals
    and @symbols.size == @size()
    and (every name in @recent { is_name(name) and @has_used(name) })
    and every at, token in @history.tokens {
      @has_used(token) and (not is_name(token) or @symbols[at] <= known_name)
    }
}

spec fn Transcript.has_used(self, token: Token) -> Bool {
  if is_name(token) {
    token - first_name < @names_used
  } else {
    token - first_literal < @literals_used
  }
}

pub fn Transcript.new(totals: Totals) -> Transcript {
  Transcript { totals, history: History.new() }
}

pub fn Transcript.size(self) -> Size { @history.tokens.size }

spec fn Transcript.can_take(self, token: Token) -> Bool {
  @totals.has(token)
    and if is_name(token) {
      token - first_name <= @names_used
    } else {
      token - first_literal <= @literals_used
    }
}

// Names and literals have to be numbered in order of their first use.
pub fn Transcript.push(edit self, token: Token) {
  claim @history.tokens == old @history.tokens + [token] and @totals == old @totals
  claim if (old self).is_sound() and (old self).can_take(token) { @is_sound() }

  symbol = if is_name(token) {
    @use_name(token)
  } else if token >= first_literal {
    @use_literal(token)
  } else {
    first_built_in + Int(token)
  }

  @symbols.push(u8(symbol))
  @history.push(token)
  if token == tokens.end_of_file { @recent.clear() }
}

fn Transcript.use_name(edit self, name: Token) -> Int {
  if @recent.find(name) is some(rank) {
    @recent[..rank + 1].rotate_right(1)
    return rank
  }

  @recent.truncate(recent_limit - 1)
  @recent.insert(0, name)
  if name - first_name < @names_used { return known_name }
  @names_used += 1
  new_name
}

fn Transcript.use_literal(edit self, literal: Token) -> Int {
  if literal - first_literal < @literals_used { return known_literal }
  @literals_used += 1
  new_literal
}

// A name says little about what comes next, so after one, the token before it is the context.
fn Transcript.step_context(self, at: Size) -> Size {
  require at <= @size()

  all = @history.tokens
  if at == 0 { return first_step_context + class_of(tokens.end_of_file) }
  if at >= 2 and is_name(all[at - 1]) {
    first_step_context + class_count + class_of(all[at - 2])
  } else {
    first_step_context + class_of(all[at - 1])
  }
}

// A replacement tends to be spelled as the old name was, and a kept name tends to follow another.
fn Transcript.entry_context(self, source: Size, was_last_kept: Bool) -> Size {
  first_entry_context + 2 * Int(@symbols[source]) + Int(was_last_kept)
}

// Calls `emit` with the fields that spell out the token at `at`.
pub inline fn Transcript.spell(self, at: Size, emit: fn(Field)) {
  @spell_in(@step_context(at), at, emit)
}

inline fn Transcript.spell_in(self, context: Size, at: Size, emit: fn(Field)) {
  symbol = @symbols[at]
  emit(Field { context, symbol })
  if symbol == known_name {
    emit(number_field(name_context, @history.tokens[at] - first_name))
  } else if symbol == known_literal {
    emit(number_field(literal_context, @history.tokens[at] - first_literal))
  }
}

// Calls `emit` with the fields of a copy and its table.
pub inline fn Transcript.spell_copy(self, repeat: RenamedCopy, emit: fn(Field)) {
  RenamedCopy { from, to, length } = repeat
  emit(Field { context: @step_context(to), symbol: renamed_copy })
  emit(number_field(distance_context, to - from - 1))
  emit(number_field(length_context, length - 1))

  var is_kept = false
  for offset, shape in @history.shapes[to..to + length] {
    if shapes.within(shape, offset) != 0 { continue }
    context = @entry_context(from + offset, is_kept)
    is_kept = @history.tokens[from + offset] == @history.tokens[to + offset]
    if is_kept {
      emit(Field { context, symbol: kept_name })
    } else {
      @spell_in(context, to + offset, emit)
    }
  }
}

// A copy is priced and written from this one list.
pub fn Transcript.copy_fields(self, repeat: RenamedCopy) -> List<Field> {
  var fields = List<Field>()
  fields.reserve(16)
  @spell_copy(repeat, field => fields.push(field))
  fields
}

// Reads a token, or a copy that ends by `limit`, and returns the copy if it was one.
pub fn Transcript.read_step(
  edit self,
  limit: Size,
  edit book: Codebook,
  edit reader: bits.Reader,
) -> RenamedCopy? {
  proved require @is_sound()
    and are_sizes(book.sizes())
    and @size() < limit <= @size() + shapes.max_length

  claim @totals == old @totals and book.sizes() == (old book).sizes()
  claim if succeeds { @is_sound() and (old self).size() < @size() <= limit }
  claim if succeeds and result is some(repeat) { repeat.from < repeat.to and repeat.length > 0 }

  // No archive, however it was made, gets a copy past the reader that isn't one to one.
  claim if succeeds and result is some(repeat) {
    repeat.to == (old self).size()
      and repeat.to + repeat.length == @size()
      and shapes.is_renaming(@history.tokens, repeat.from, repeat.to, repeat.length)
  }

  to = @size()
  symbol = book.read_symbol(@step_context(to), edit reader)
  if symbol != renamed_copy {
    @push(@read_token(symbol, edit book, edit reader))
    return none
  }

  from = to - 1 - book.read_number(distance_context, to, edit reader)
  length = 1 + book.read_number(length_context, limit - to, edit reader)
  repeat = RenamedCopy { from, to, length }
  @read_table_and_copy(repeat, edit book, edit reader)
  if @history.match_length(from, to, length) < length { fail Damage.merged_names }
  repeat
}

fn Transcript.read_table_and_copy(
  edit self,
  repeat: RenamedCopy,
  edit book: Codebook,
  edit reader: bits.Reader,
) {
  proved require @is_sound() and are_sizes(book.sizes()) and repeat.from < @size()

  claim @totals == old @totals and book.sizes() == (old book).sizes()
  claim if succeeds { @is_sound() and @size() == (old self).size() + repeat.length }

  var is_kept = false
  for offset in 0..repeat.length {
    invariant @is_sound() and @size() == (old self).size() + offset

    source = repeat.from + offset
    original = @history.tokens[source]
    shape = shapes.within(@history.shapes[source], offset)
    if shape >= shapes.first_fixed {
      @push(original)
    } else if shape > 0 {
      @push(@history.tokens[@size() - shape])
    } else {
      symbol = book.read_symbol(@entry_context(source, is_kept), edit reader)
      is_kept = symbol == kept_name
      @push(if is_kept { original } else { @read_token(symbol, edit book, edit reader) })
    }
  }
}

fn Transcript.read_token(
  self,
  symbol: Size,
  edit book: Codebook,
  edit reader: bits.Reader,
) -> Token {
  proved require @is_sound() and are_sizes(book.sizes())
  proved require symbol != renamed_copy and symbol < first_built_in + first_literal

  claim book.sizes() == (old book).sizes() and (fails or @can_take(result))

  if symbol < recent_limit { return @recent.get(symbol) else fail Damage.bad_number }

  token = match symbol {
    transcript.new_name if @names_used < @totals.names => first_name + @names_used
    transcript.new_literal if @literals_used < @totals.literals => first_literal + @literals_used
    transcript.new_name | transcript.new_literal => fail Damage.bad_number
    transcript.known_name => first_name + book.read_number(name_context, @names_used, edit reader)
    transcript.known_literal =>
      first_literal + book.read_number(literal_context, @literals_used, edit reader)
    else => symbol - first_built_in
  }

  u32(token)
}
