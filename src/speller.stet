// Works out the fields that stand for a token or a copy, and writes them. Within a step, neither
// the fields nor their prices change, so what it would take to spell out a copy's tokens is known
// without writing them.
import masks
import ./dictionary { index_of }
import ./fields { Field, Writer, number_field }
import ./grammar { RenamedCopy }
import ./shapes { Shape, within }
import ./tokens { Token, first_literal, is_name }
import ./window { Window, is_in_one_file, lane_within }

// What a name became in the latest copy that had it, and the number of that copy's passage.
data Renaming { name: Token = 0, passage: Size = 0 }

// For 64 tokens of a passage: which of them bring in a name, and how many earlier tokens did.
data Arrivals { mask: u64, count_before: Int }

pub type Speller {
  pub readonly window: Window,
  pub readonly done: Size = 0,  // how many of the window's tokens have been written
  pub readonly last_copy: RenamedCopy = RenamedCopy { from: 0, to: 0, length: 0 },
  words_used: Size = first_literal,
  renamings: List<Renaming> = [],  // for each word

  // These are about the passage, which is the end of the window.
  passage_number: Size = 0,
  passage_start: Size = 0,
  arrivals: List<Arrivals> = [],
  places: List<u16> = [],  // for each of its names, how many it brought in before that one
}
  claim is_in_one_file(@window.tokens, @done, @window.tokens.size)

// A copy that's ready to be priced and written. Its lists are used again for the next.
pub type Draft {
  pub readonly repeat: RenamedCopy = RenamedCopy { from: 0, to: 0, length: 0 },
  pub readonly fields: List<Field> = [],
  entries: List<u16> = [],  // the offsets in the copy that its table's entries are for
}

pub fn Draft.new() -> Draft { Draft {} }

pub fn Speller.new() -> Speller { Speller { window: Window.new() } }

pub fn Speller.size(self) -> Size { @window.tokens.size }

// The bits of those of the 64 tokens from `offset` on that are the first use of a name in
// `passage`.
inline fn first_uses(passage: [Shape], offset: Size) -> u64 {
  require offset < passage.size <= shapes.max_length

  var mask = u64(0), lane = 0
  while lane < 64 and offset + lane + 16 <= passage.size {
    row = passage[offset + lane..offset + lane + 16]
    found = masks.bitmask_x16(k => lane_within(row[k], u32(offset + lane) +% u32(k)) == 0)
    mask |= u64(found) << lane
    lane += 16
  }

  for k in lane..min(64, passage.size - offset) {
    mask |= u64(within(passage[offset + k], offset + k) == 0) << k
  }

  mask
}

// Words have to be numbered in order of their first use, and there are `word_count` so far.
pub simd fn Speller.begin_passage(edit self, passage: [Token], word_count: Size) {
  require @done == @size(), passage.size <= shapes.max_length
  proved require is_in_one_file(passage, 0, passage.size)

  @passage_number += 1
  @passage_start = @done
  @window.extend(passage, word_count)
  @renamings.grow_to(word_count, Renaming {})
  @places.grow_to(word_count, 0)
  @arrivals.clear()

  var count = 0
  for offset in 0..passage.size by 64 {
    var mask = first_uses(@window.shapes[@passage_start..], offset)
    @arrivals.push(Arrivals { mask, count_before: count })
    while mask != 0 {
      @places[index_of(passage[offset + masks.first_set_bit(mask)])] = u16(count)
      count += 1
      mask = masks.clear_first_set_bit(mask)
    }
  }
}

inline fn Speller.step_context(self, at: Size) -> Size {
  grammar.step_context(@window.tokens, at, at == @last_copy.to + @last_copy.length)
}

// Calls `emit` with the fields that spell out the token at `at`.
pub inline fn Speller.spell(self, at: Size, emit: fn(Field)) {
  context = @step_context(at)
  token = @window.tokens[at]
  if token < first_literal {
    emit(Field { context, symbol: u8(grammar.first_built_in + token) })
  } else if is_name(token) {
    _ = @spell_name(context, at, emit)
  } else if token >= @words_used {
    emit(Field { context, symbol: grammar.new_literal })
  } else {
    emit(Field { context, symbol: grammar.known_literal })
    emit(number_field(grammar.literal_context, token - first_literal, :word))
  }
}

// Returns the name's symbol.
inline fn Speller.spell_name(self, context: Size, at: Size, emit: fn(Field)) -> u8 {
  index = index_of(@window.tokens[at])
  offset = at - @passage_start
  Arrivals { mask, count_before } = @arrivals[offset >> 6]
  bit = u64(1) << (offset & 63)
  later_count = count_before + (mask & (bit - 1)).count_ones() - 1 - @places[index]

  symbol = u8(
    if mask & bit == 0 {
      min(later_count, grammar.far_name)
    } else if index >= @words_used {
      grammar.new_name
    } else {
      grammar.known_name
    }
  )

  emit(Field { context, symbol })
  if symbol == grammar.known_name {
    emit(number_field(grammar.name_context, index - first_literal, :word))
  } else if symbol == grammar.far_name {
    emit(number_field(grammar.far_name_context, @window.shapes[at] - 1))
  }

  symbol
}

// Where the source of the last copy ended.
pub inline fn Speller.source_end(self) -> Size { @last_copy.from + @last_copy.length }

pub inline fn Speller.is_near(self, from: Size) -> Bool {
  grammar.nearness(from - @source_end()) < grammar.near_limit
}

// Fills `draft` with the fields of a copy and its table.
pub simd fn Speller.spell_copy(self, repeat: RenamedCopy, edit draft: Draft) {
  claim draft.repeat == repeat

  RenamedCopy { from, to, length } = repeat
  draft.repeat = repeat
  draft.fields.clear()
  draft.entries.clear()

  context = @step_context(to)
  if @is_near(from) {
    draft.fields.push(Field { context, symbol: grammar.near_copy })
    draft.fields.push(number_field(grammar.near_context, grammar.nearness(from - @source_end())))
  } else if from < to / 4 {
    draft.fields.push(Field { context, symbol: grammar.early_copy })
    draft.fields.push(number_field(grammar.position_context, from))
  } else {
    draft.fields.push(Field { context, symbol: grammar.far_copy })
    draft.fields.push(number_field(grammar.distance_context, to - from - 1))
  }

  draft.fields.push(number_field(grammar.length_context, length - 1))

  var last = grammar.no_entry
  for first in 0..length by 64 {
    var mask = first_uses(@window.shapes[to..to + length], first)
    while mask != 0 {
      offset = first + masks.first_set_bit(mask)
      draft.entries.push(u16(offset))
      last = @spell_entry(from + offset, to + offset, last, field => draft.fields.push(field))
      mask = masks.clear_first_set_bit(mask)
    }
  }
}

inline fn Speller.spell_entry(
  self,
  from: Size,
  to: Size,
  last: grammar.EntryKind,
  emit: fn(Field),
) -> grammar.EntryKind {
  (before, after) = (@window.tokens[from], @window.tokens[to])
  renaming = @renamings[index_of(before)]
  was_renamed = renaming.passage == @passage_number
  context = grammar.entry_context(last, was_renamed)
  is_as_before = was_renamed & (renaming.name == after)
  if not (is_as_before | (before == after)) {
    return grammar.entry_kind(@spell_name(context, to, emit))
  }

  symbol = u8(if is_as_before { grammar.as_before } else { grammar.kept_name })
  emit(Field { context, symbol })
  grammar.entry_kind(symbol)
}

// The bits that the token at `at` takes when it's spelled out.
pub inline fn token_price(speller: Speller, writer: Writer, at: Size) -> Int {
  claim result >= 1

  var price = 0
  speller.spell(at, field => { price += writer.price(field) })
  price
}

// Writes the next token, spelled out.
pub inline fn Speller.write_token(edit self, edit writer: Writer) {
  require @done < @size()
  claim writer.bit_count()
    == (old writer).bit_count() + token_price(old self, old writer, old @done)

  @spell(@done, field => writer.write(field))
  @words_used = max(@words_used, index_of(@window.tokens[@done]) + 1)
  @done += 1
  writer.adapt()
}

pub fn Speller.write_copy(edit self, draft: Draft, edit writer: Writer) {
  require draft.repeat.to == @done

  // No copy is written that isn't one to one.
  proved require shapes.is_renaming(@window.tokens, draft.repeat.from, @done, draft.repeat.length)

  claim writer.bit_count()
    == (old writer).bit_count() + draft.fields.sum(field => (old writer).exact_price(field))

  RenamedCopy { from, to, length } = draft.repeat
  for at, field in draft.fields {
    invariant writer.has_prices_of(old writer)
    invariant writer.bit_count()
      == (old writer).bit_count() + draft.fields[..at].sum(each => (old writer).exact_price(each))

    writer.write(field)
  }

  for offset in draft.entries {
    name = @window.tokens[to + offset]
    @renamings[index_of(@window.tokens[from + offset])] = Renaming {
      name,
      passage: @passage_number,
    }

    @words_used = max(@words_used, index_of(name) + 1)
  }

  @last_copy = draft.repeat
  @done += length
  writer.adapt()
}

// Ends the file that began at `start`.
pub fn Speller.end_file(edit self, start: Size, is_kept: Bool, edit writer: Writer) {
  writer.write(Field { context: grammar.keep_context, symbol: u8(Int(is_kept)) })
  writer.adapt()
  if not is_kept { @window.truncate(start) }
  @done = @size()
  @last_copy = grammar.carried_over(@last_copy, @done)
}
