// Reads the token stream, a file at a time.
import ./budget { Budget }
import ./counter
import ./damage { Damage }
import ./dictionary { Words, index_of }
import ./fields { Reader }
import ./grammar { RenamedCopy }
import ./shapes { is_renaming }
import ./tokens { Token, end_of_file, first_literal, is_name }

// When a name was last met in each way. Passages and copies are numbered from 1.
data Marks {
  used_in: Size = 0,     // the passage
  renamed_in: Size = 0,  // the passage in which a copy turned it into `renamed_to`
  taken_in: Size = 0,    // the copy that turned some name into it
  renamed_to: Token = 0,
}

// The words that haven't been met yet are those from `next` on.
type Supply { words: Words, next: Size = 1 }

pub type TokenReader {
  reader: Reader,
  names: Supply,
  literals: Supply,
  pub readonly words: Words,

  // These are about the latest file.
  pub readonly start: Size = 0,
  pub readonly copies: List<RenamedCopy> = [],
  is_kept: Bool = true,

  copy_number: Size = 0,
  last_copy: RenamedCopy = RenamedCopy { from: 0, to: 0, length: 0 },

  all: List<Token> = [],  // with room to spare, beyond `done`
  done: Size = 0,
  passage: Size = 0,
  locals: List<Token> = [],  // the passage's names, in order of first use

  // These are for each word. `mapped` has what it becomes in the latest copy, or else
  // `end_of_file`. `sources` has the names that the copy has mapped.
  marks: List<Marks>,
  mapped: List<Token>,
  sources: List<Size> = [],
}
  // No block, however it was made, gets a copy past the reader that isn't one to one.
  claim every repeat in @copies {
    repeat.to + repeat.length <= @done and is_renaming(@all, repeat.from, repeat.to, repeat.length)
  }

  claim grammar.are_in_order(@copies, @start, @done)
  claim @reader.context_count() == grammar.widths.size
  claim @last_copy.from + @last_copy.length <= @all.size

  // Every token is a word's.
  claim @start <= @done <= @all.size and every token in @all { @words.has(token) }
  claim @words.count() >= first_literal
    and every index in 0..first_literal { @words.heads[index].id == index }
  claim every name in @locals { is_name_in(@words, name) }
  claim @marks.size == @words.count() and every marks in @marks {
    marks.taken_in <= @copy_number
      and (marks.renamed_in == 0 or is_name_in(@words, marks.renamed_to))
  }

  // The table is one to one, because each name in it is marked as taken.
  claim is_table(@words, @mapped)
  claim every index, token in @mapped {
    if is_name(token) {
      @marks[index_of(token)].taken_in == @copy_number and @sources.has(index)
    }
  }
  claim every index in @sources { index < @words.count() and is_name(@words.heads[index].id) }

spec fn is_name_in(words: Words, token: Token) -> Bool { is_name(token) and words.has(token) }

// Whether `mapped` changes only names, and only to names, and no two to the same one.
spec fn is_table(words: Words, mapped: [Token]) -> Bool {
  mapped.size == words.count() and every index, token in mapped {
    if is_name(words.heads[index].id) {
      token == end_of_file
        or (is_name_in(words, token) and every other in 0..index { mapped[other] != token })
    } else {
      token == index
    }
  }
}

pub fn TokenReader.new(input: [u8], take names: Words, take literals: Words) -> TokenReader {
  var words = Words.new()
  for number, text in tokens.built_in[1..] {
    invariant words.count() == number + 1 and every index, head in words.heads { head.id == index }

    _ = words.push(text)
  }

  TokenReader {
    reader: Reader.new(grammar.widths, input),
    names: Supply { words: names },
    literals: Supply { words: literals },
    words,
    marks: List.filled(first_literal, Marks {}),
    mapped: List.filled_by(first_literal, token => u32(token)),
  }
}

// The tokens of the files that have been kept, and of the latest.
pub fn TokenReader.tokens(self) -> [Token] { @all[..@done] }

// The tokens of the latest file.
pub fn TokenReader.file(self) -> [Token] { @all[@start..@done] }

// Returns what's left of `room` after the most tokens that there have been, with a gap for each,
// and the latest file's copies.
pub fn TokenReader.after_tokens(self, room: Budget) -> Budget {
  room.after(@all.size, 8).after(@copies.size, budget.per_copy)
}

pub fn TokenReader.read_file(edit self, room: Budget = budget.unlimited) {
  if not @is_kept { @done = @start }
  @start = @done
  @last_copy = grammar.carried_over(@last_copy, @start)
  @copies.clear()
  while not @read_passage() { _ = @after_tokens(room) }
  @is_kept = @reader.number(grammar.keep_context, 2) == 1
  @reader.adapt()
}

// Returns whether it's the last of its file.
fn TokenReader.read_passage(edit self) -> Bool {
  limit = @done + shapes.max_length
  counter.add(edit @passage, 1)
  @locals.clear()
  while @done < limit {
    @read_step(limit)
    @reader.adapt()
    if @all[@done - 1] == end_of_file { return true }
  }

  false
}

pub fn TokenReader.finish(self) { @reader.finish() }

inline fn TokenReader.make_room(edit self, size: Size) {
  if size > @all.size { @all.grow_to(size + 1024, 0) }
}

inline fn TokenReader.read_step(edit self, limit: Size) {
  proved require @passage > 0 and @done < limit
  claim @passage == old @passage

  to = @done
  context = grammar.step_context(@all, to, to == @last_copy.to + @last_copy.length)
  symbol = Int(@reader.symbol(context))
  if symbol is grammar.near_copy | grammar.far_copy | grammar.early_copy {
    return @read_copy(symbol, limit)
  }

  @make_room(to + 1)
  token = if symbol >= grammar.first_built_in {
    if symbol >= grammar.first_built_in + first_literal { fail Damage.bad_number }
    u32(symbol - grammar.first_built_in)
  } else if symbol == grammar.new_literal {
    @new_word(false)
  } else if symbol == grammar.known_literal {
    @known_word(grammar.literal_context, false)
  } else {
    @read_name(symbol, to)
  }

  @all[to] = token
  @done += 1
}

inline fn TokenReader.read_name(edit self, symbol: Int, at: Size) -> Token {
  claim if succeeds { is_name_in(@words, result) }
  claim @only_adds_words(old self)

  if symbol < grammar.local_limit {
    return @locals.get(@locals.size - 1 - symbol) else fail Damage.bad_number
  }

  name = match symbol {
    grammar.known_name => @known_word(grammar.name_context, true)
    grammar.new_name => @new_word(true)
    grammar.far_name => @all[at - 1 - @reader.number(grammar.far_name_context, at)]
    else => fail Damage.bad_number
  }

  if not is_name(name) { fail Damage.bad_number }
  @bring_in(name)
  name
}

// What reading a name or a literal leaves alone.
spec fn TokenReader.only_adds_words(self, before: TokenReader) -> Bool {
  @all == before.all
    and (@done, @passage, @copy_number) == (before.done, before.passage, before.copy_number)
    and before.mapped.is_prefix_of(@mapped)
    and before.words.heads.is_prefix_of(@words.heads)
}

inline fn TokenReader.bring_in(edit self, name: Token) {
  proved require is_name_in(@words, name)
  claim @only_adds_words(old self)

  if replace(edit @marks[index_of(name)].used_in, @passage) != @passage { @locals.push(name) }
}

inline fn TokenReader.known_word(edit self, context: Size, wants_name: Bool) -> Token {
  proved require context < grammar.widths.size
  claim if succeeds { @words.has(result) }
  claim @only_adds_words(old self)

  index = first_literal + @reader.number(context, @words.count() - first_literal, :word)
  token = @words.heads[index].id
  if is_name(token) != wants_name { fail Damage.bad_number }
  token
}

fn TokenReader.new_word(edit self, wants_name: Bool) -> Token {
  claim if succeeds { @words.has(result) }
  claim @only_adds_words(old self)

  edit supply = if wants_name { @names } else { @literals }
  if supply.next >= supply.words.count() { fail Damage.bad_number }

  token = @words.push(supply.words.text_of(u32(supply.next)), wants_name)
  supply.next += 1
  @marks.push(Marks {})
  @mapped.push(if wants_name { end_of_file } else { token })
  token
}

fn TokenReader.read_copy(edit self, symbol: Int, limit: Size) {
  proved require @passage > 0 and @done < limit
  claim @passage == old @passage

  // The tokens that it adds are listed as a copy, so the claim on `copies` covers them.
  claim if succeeds {
    @copies == old @copies + [@last_copy]
      and @last_copy.to == old @done
      and @last_copy.to + @last_copy.length == @done
  }

  to = @done
  from = if symbol == grammar.near_copy {
    nearness = @reader.number(grammar.near_context, grammar.near_limit)
    @last_copy.from + @last_copy.length + grammar.offset_of(nearness)
  } else if symbol == grammar.early_copy {
    @reader.number(grammar.position_context, to)
  } else {
    to - 1 - @reader.number(grammar.distance_context, to)
  }

  if not (0 <= from < to) { fail Damage.bad_number }
  length = 1 + @reader.number(grammar.length_context, limit - to)

  @make_room(to + length)
  @clear_table()
  @fill_copy(from, length)
  proof table_makes_a_renaming(@words, @mapped, @all, from, to, length)
  @last_copy = RenamedCopy { from, to, length }
  @copies.push(@last_copy)
  @done += length
}

// Reads a copy's table, and puts its tokens after those that are done.
inline fn TokenReader.fill_copy(edit self, from: Size, length: Size) {
  proved require @passage > 0 and from < @done and length > 0 and @done + length <= @all.size

  claim @done == old @done and @passage == old @passage and @copies == old @copies
  claim @all.size == old @all.size
  claim if succeeds { is_mapped(@mapped, @all, from, @done, length) }

  to = @done
  var offset = 0, last = grammar.no_entry
  loop {
    invariant @done == to and @all.size == old @all.size and 0 <= offset < length
    invariant @passage == old @passage and @copies == old @copies
    invariant is_mapped(@mapped, @all, from, to, offset)

    prove every token in @mapped { @words.has(token) }
    offset += copy_mapped(edit @all, to + offset, to + length, to - from, @mapped)
    prove every token in @all { @words.has(token) }
    if offset == length { break }

    source = @all[from + offset]
    if source == end_of_file {
      if offset + 1 < length { fail Damage.bad_number }
      @all[to + offset] = end_of_file
      break
    }

    last = @read_entry(source, to + offset, last)
  }
}

// Whether the table has each of the `count` tokens at `from`, and makes them into those at `to`.
spec fn is_mapped(mapped: [Token], all: [Token], from: Int, to: Int, count: Int) -> Bool {
  0 <= from < to and to + count <= all.size and every at in from..from + count {
    after = all[at + to - from]
    mapped.get(index_of(all[at])) == after and (after != end_of_file or all[at] == end_of_file)
  }
}

proof fn table_makes_a_renaming(
  words: Words,
  mapped: [Token],
  all: [Token],
  from: Int,
  to: Int,
  length: Int,
) {
  require is_table(words, mapped), is_mapped(mapped, all, from, to, length)
  require every token in all { words.has(token) }

  claim is_renaming(all, from, to, length)
}

inline fn TokenReader.clear_table(edit self) {
  for done, index in @sources {
    invariant @mapped.size == old @mapped.size and every at, token in @mapped {
      token == if @sources[..done].has(at) { end_of_file } else { (old @mapped)[at] }
    }

    @mapped[index] = end_of_file
  }

  @sources.clear()
  counter.add(edit @copy_number, 1)
}

// Fills `all` from `start` to `end` with what the tokens `distance` back become, until it comes to
// one that isn't mapped. Returns how many it filled.
inline fn copy_mapped(
  edit all: [Token],
  start: Size,
  end: Size,
  distance: Size,
  mapped: [Token],
) -> Size {
  require 0 < distance <= start <= end <= all.size

  claim start + result <= end and is_filled(all, old all, start, start + result, distance, mapped)
  claim start + result == end or mapped[index_of(all[start + result - distance])] == end_of_file

  for at in start..end {
    invariant is_filled(all, old all, start, at, distance, mapped)

    token = mapped[index_of(all[at - distance])]
    if token == end_of_file { return at - start }
    all[at] = token
  }

  end - start
}

spec fn is_filled(
  all: [Token],
  before: [Token],
  start: Int,
  end: Int,
  distance: Int,
  mapped: [Token],
) -> Bool {
  require all.size == before.size, 0 < distance <= start

  every at, token in all {
    if start <= at < end {
      mapped.get(index_of(all[at - distance])) == token and token != end_of_file
    } else {
      token == before[at]
    }
  }
}

// Reads and maps what the name `source` becomes, for the token at `at`.
inline fn TokenReader.read_entry(
  edit self,
  source: Token,
  at: Size,
  last: grammar.EntryKind,
) -> grammar.EntryKind {
  proved require @passage > 0
  proved require is_name_in(@words, source) and @mapped[index_of(source)] == end_of_file

  claim @all == old @all and @done == old @done and @passage == old @passage
  claim @mapped.size >= old @mapped.size
    and every index, token in old @mapped { token == end_of_file or @mapped[index] == token }

  index = index_of(source)
  was_renamed = @marks[index].renamed_in == @passage
  symbol = Int(@reader.symbol(grammar.entry_context(last, was_renamed)))
  name = if symbol == grammar.as_before and was_renamed {
    @marks[index].renamed_to
  } else if symbol == grammar.kept_name {
    @bring_in(source)
    source
  } else {
    @read_name(symbol, at)
  }

  if replace(edit @marks[index_of(name)].taken_in, @copy_number) == @copy_number {
    fail Damage.merged_names
  }

  @marks[index].renamed_in = @passage
  @marks[index].renamed_to = name
  @mapped[index] = name
  @sources.push(index)
  grammar.entry_kind(symbol)
}
