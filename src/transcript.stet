// The grammar of the token stream: which fields stand for a token, and how they're read back.
//
// How a token is spelled depends only on the tokens before it, and not on how those were written.
// So the price of spelling out any passage is known without writing it.
import cursor/bits
import ./codebook { Codebook, Family, Field, number_family, number_field }
import ./damage { Damage }
import ./shapes { History }
import ./tokens { Token, class_count, class_of, first_literal, first_name, is_name }

// A symbol below `recent_limit` is one of the file's latest names, by how many other names have
// been used since. A "new" symbol is the next word in its list, and a "known" one has its number
// after it.
const recent_limit = 32
const new_name = recent_limit
const known_name = new_name + 1
const new_literal = known_name + 1
const known_literal = new_literal + 1
const first_built_in = known_literal + 1

// The contexts, in the order of `new_codebook`.
const name_context = 0
const literal_context = 1
const first_step_context = 2

// How many of each there are in the whole stream.
pub data Totals { tokens: Size, names: Size, literals: Size }

pub fn new_codebook(totals: Totals) -> Codebook {
  Codebook.new([
    number_family(totals.names),
    number_family(totals.literals),
    Family { context_count: 2 * class_count, symbol_count: first_built_in + first_literal },
  ])
}

// The tokens so far, and the symbol that spells each.
pub type Transcript {
  pub readonly totals: Totals,
  pub readonly history: History,
  symbols: List<u8> = [],
  recent: List<Token> = [],  // the latest first
  names_used: Size = 0,
  literals_used: Size = 0,
}

pub fn Transcript.new(totals: Totals) -> Transcript {
  Transcript { totals, history: History.new() }
}

pub fn Transcript.size(self) -> Size { @history.tokens.size }

// Names and literals have to be numbered in order of their first use.
pub fn Transcript.push(edit self, token: Token) {
  symbol = if is_name(token) {
    @use_name(token)
  } else if token >= first_literal {
    @use_literal(token)
  } else {
    first_built_in + Int(token)
  }

  @symbols.push(u8(symbol))
  @history.push(token)
  if token == tokens.end_of_file { @recent.clear() }
}

fn Transcript.use_name(edit self, name: Token) -> Int {
  if @recent.find(name) is some(rank) {
    @recent[..rank + 1].rotate_right(1)
    return rank
  }

  @recent.truncate(recent_limit - 1)
  @recent.insert(0, name)
  if name - first_name < @names_used { return known_name }
  @names_used += 1
  new_name
}

fn Transcript.use_literal(edit self, literal: Token) -> Int {
  if literal - first_literal < @literals_used { return known_literal }
  @literals_used += 1
  new_literal
}

// A name says little about what comes next, so after one, the token before it is the context.
fn Transcript.step_context(self, at: Size) -> Size {
  all = @history.tokens
  if at == 0 { return first_step_context + class_of(tokens.end_of_file) }
  if at >= 2 and is_name(all[at - 1]) {
    first_step_context + class_count + class_of(all[at - 2])
  } else {
    first_step_context + class_of(all[at - 1])
  }
}

// Calls `emit` with the fields that spell out the token at `at`.
pub inline fn Transcript.spell(self, at: Size, emit: fn(Field)) {
  @spell_in(@step_context(at), at, emit)
}

inline fn Transcript.spell_in(self, context: Size, at: Size, emit: fn(Field)) {
  symbol = @symbols[at]
  emit(Field { context, symbol })
  if symbol == known_name {
    emit(number_field(name_context, @history.tokens[at] - first_name))
  } else if symbol == known_literal {
    emit(number_field(literal_context, @history.tokens[at] - first_literal))
  }
}

// Reads the next token.
pub fn Transcript.read_step(edit self, edit book: Codebook, edit reader: bits.Reader) {
  symbol = book.read_symbol(@step_context(@size()), edit reader)
  @push(@read_token(symbol, edit book, edit reader))
}

fn Transcript.read_token(
  self,
  symbol: Size,
  edit book: Codebook,
  edit reader: bits.Reader,
) -> Token {
  if symbol < recent_limit { return @recent.get(symbol) else fail Damage.bad_number }

  token = match symbol {
    transcript.new_name if @names_used < @totals.names => first_name + @names_used
    transcript.new_literal if @literals_used < @totals.literals => first_literal + @literals_used
    transcript.new_name | transcript.new_literal => fail Damage.bad_number
    transcript.known_name => first_name + book.read_number(name_context, @names_used, edit reader)
    transcript.known_literal =>
      first_literal + book.read_number(literal_context, @literals_used, edit reader)
    else => symbol - first_built_in
  }

  u32(token)
}
