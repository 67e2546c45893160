// Reads the token stream, a file at a time.
import ./damage { Damage }
import ./dictionary { Words, index_of }
import ./fields { Reader }
import ./grammar { RenamedCopy }
import ./shapes
import ./tokens { Token, end_of_file, first_literal, is_name }

// When a name was last met in each way. Passages and copies are numbered from 1.
data Marks {
  used_in: Size = 0,     // the passage
  renamed_in: Size = 0,  // the passage in which a copy turned it into `renamed_to`
  taken_in: Size = 0,    // the copy that turned some name into it
  renamed_to: Token = 0,
}

// The words that haven't been met yet are those from `next` on.
type Supply { words: Words, next: Size = 1 }

pub type TokenReader {
  reader: Reader,
  names: Supply,
  literals: Supply,
  pub readonly words: Words,

  // These are about the latest file.
  pub readonly start: Size = 0,
  pub readonly copies: List<RenamedCopy> = [],
  is_kept: Bool = true,

  copy_number: Size = 0,
  last_copy: RenamedCopy = RenamedCopy { from: 0, to: 0, length: 0 },

  all: List<Token> = [],  // with room to spare, beyond `done`
  done: Size = 0,
  passage: Size = 0,
  locals: List<Token> = [],  // the passage's names, in order of first use

  // These are for each word. `mapped` has what it becomes in the copy that's being read, or else
  // `end_of_file`. `sources` has the names that the copy has mapped.
  marks: List<Marks>,
  mapped: List<Token>,
  sources: List<Size> = [],
}

pub fn TokenReader.new(input: [u8], take names: Words, take literals: Words) -> TokenReader {
  var words = Words.new()
  for text in tokens.built_in[1..] { _ = words.push(text) }
  TokenReader {
    reader: Reader.new(grammar.widths, input),
    names: Supply { words: names },
    literals: Supply { words: literals },
    words,
    marks: List.filled(first_literal, Marks {}),
    mapped: List.filled_by(first_literal, token => u32(token)),
  }
}

// The tokens of the files that have been kept, and of the latest.
pub fn TokenReader.tokens(self) -> [Token] { @all[..@done] }

// The tokens of the latest file.
pub fn TokenReader.file(self) -> [Token] { @all[@start..@done] }

pub fn TokenReader.read_file(edit self) {
  if not @is_kept { @done = @start }
  @start = @done
  @last_copy = grammar.carried_over(@last_copy, @start)
  @copies.clear()
  while not @read_passage() {}
  @is_kept = @reader.number(grammar.keep_context, 2) == 1
  @reader.adapt()
}

// Returns whether it's the last of its file.
fn TokenReader.read_passage(edit self) -> Bool {
  limit = @done + shapes.max_length
  @passage += 1
  @locals.clear()
  while @done < limit {
    @read_step(limit)
    @reader.adapt()
    if @all[@done - 1] == end_of_file { return true }
  }

  false
}

pub fn TokenReader.finish(self) { @reader.finish() }

inline fn TokenReader.make_room(edit self, size: Size) {
  if size > @all.size { @all.grow_to(size + 1024, 0) }
}

inline fn TokenReader.read_step(edit self, limit: Size) {
  to = @done
  context = grammar.step_context(@all, to, to == @last_copy.to + @last_copy.length)
  symbol = Int(@reader.symbol(context))
  if symbol is grammar.near_copy | grammar.far_copy | grammar.early_copy {
    return @read_copy(symbol, limit)
  }

  @make_room(to + 1)
  @all[to] = if symbol >= grammar.first_built_in {
    if symbol >= grammar.first_built_in + first_literal { fail Damage.bad_number }
    u32(symbol - grammar.first_built_in)
  } else if symbol == grammar.new_literal {
    @new_word(false)
  } else if symbol == grammar.known_literal {
    @known_word(grammar.literal_context, false)
  } else {
    @read_name(symbol, to)
  }

  @done += 1
}

inline fn TokenReader.read_name(edit self, symbol: Int, at: Size) -> Token {
  if symbol < grammar.local_limit {
    return @locals.get(@locals.size - 1 - symbol) else fail Damage.bad_number
  }

  name = match symbol {
    grammar.known_name => @known_word(grammar.name_context, true)
    grammar.new_name => @new_word(true)
    grammar.far_name => @all[at - 1 - @reader.number(grammar.far_name_context, at)]
    else => fail Damage.bad_number
  }

  if not is_name(name) { fail Damage.bad_number }
  @bring_in(name)
  name
}

inline fn TokenReader.bring_in(edit self, name: Token) {
  if replace(edit @marks[index_of(name)].used_in, @passage) != @passage { @locals.push(name) }
}

inline fn TokenReader.known_word(edit self, context: Size, wants_name: Bool) -> Token {
  index = first_literal + @reader.number(context, @words.count() - first_literal, :word)
  token = @words.heads[index].id
  if is_name(token) != wants_name { fail Damage.bad_number }
  token
}

fn TokenReader.new_word(edit self, wants_name: Bool) -> Token {
  edit supply = if wants_name { @names } else { @literals }
  if supply.next >= supply.words.count() { fail Damage.bad_number }

  token = @words.push(supply.words.text_of(u32(supply.next)), wants_name)
  supply.next += 1
  @marks.push(Marks {})
  @mapped.push(if wants_name { end_of_file } else { token })
  token
}

fn TokenReader.read_copy(edit self, symbol: Int, limit: Size) {
  to = @done
  from = if symbol == grammar.near_copy {
    nearness = @reader.number(grammar.near_context, grammar.near_limit)
    @last_copy.from + @last_copy.length + grammar.offset_of(nearness)
  } else if symbol == grammar.early_copy {
    @reader.number(grammar.position_context, to)
  } else {
    to - 1 - @reader.number(grammar.distance_context, to)
  }

  if not (0 <= from < to) { fail Damage.bad_number }
  length = 1 + @reader.number(grammar.length_context, limit - to)

  @make_room(to + length)
  @copy_number += 1

  var offset = 0, last = grammar.no_entry
  loop {
    offset += copy_mapped(edit @all[from + offset..to + length], to - from, @mapped)
    if offset == length { break }

    source = @all[from + offset]
    if source == end_of_file {
      if offset + 1 < length { fail Damage.bad_number }
      @all[to + offset] = end_of_file
      break
    }

    last = @read_entry(source, to + offset, last)
  }

  for index in @sources { @mapped[index] = end_of_file }
  @sources.clear()
  @last_copy = RenamedCopy { from, to, length }
  @copies.push(@last_copy)
  @done += length
}

// Fills `span` from `distance` on with what the tokens that far back become, until it comes to one
// that isn't mapped. Returns how many it filled.
inline fn copy_mapped(edit span: [Token], distance: Size, mapped: [Token]) -> Size {
  require distance <= span.size

  for offset in 0..span.size - distance {
    token = mapped[index_of(span[offset])]
    if token == end_of_file { return offset }
    span[offset + distance] = token
  }

  span.size - distance
}

// Reads and maps what the name `source` becomes, for the token at `at`.
inline fn TokenReader.read_entry(
  edit self,
  source: Token,
  at: Size,
  last: grammar.EntryKind,
) -> grammar.EntryKind {
  index = index_of(source)
  was_renamed = @marks[index].renamed_in == @passage
  symbol = Int(@reader.symbol(grammar.entry_context(last, was_renamed)))
  name = if symbol == grammar.as_before and was_renamed {
    @marks[index].renamed_to
  } else if symbol == grammar.kept_name {
    @bring_in(source)
    source
  } else {
    @read_name(symbol, at)
  }

  if replace(edit @marks[index_of(name)].taken_in, @copy_number) == @copy_number {
    fail Damage.merged_names
  }

  @marks[index].renamed_in = @passage
  @marks[index].renamed_to = name
  @mapped[index] = name
  @sources.push(index)
  grammar.entry_kind(symbol)
}
