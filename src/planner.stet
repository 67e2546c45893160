// Chooses between copying and spelling out, and writes the token stream. At each token it takes the
// longest match that it finds, if that beats spelling out its tokens.
import masks
import ./chains { Chains }
import ./effort { Effort }
import ./fields { Writer }
import ./grammar { RenamedCopy }
import ./keeping { Tally, Written }
import ./shapes
import ./situations
import ./speller { Draft, Speller, token_price }
import ./tokens { Token }
import ./unchanged { Lead }
import ./window

// How many tokens the passages have that each kind of chain links.
const wide = 12
const narrow = 6

// Among answers to one exercise, nearly any short passage matches somewhere, and seldom pays. So
// the search is only *thorough*, at every token and by the narrow chains too, while at least one
// token in this many is being spelled out.
const thorough_one_in = 4

// How many positions are tried from one chain.
const search_depth = 8

// A match that goes on from the last copy's source is taken without a search if it's this long.
const long_enough = 24

// Such a match has a cheaper position and table, which is worth about this many tokens.
const near_bonus = 8

const shortest_copy = 4

// A long file's last passage may be cheaper to spell than to copy, if it's shorter than this.
const short_tail = 256

// An attempt that changes no more tokens than this is copied from its base, and not from a twin.
const small_change = 64

pub type Planner {
  speller: Speller,
  writer: Writer,
  whole_chains: Chains,  // by the shapes of whole passages, and their places in their files
  wide_chains: Chains,
  narrow_chains: Chains,
  draft: Draft,
  tally: Tally,  // of the files that have been ended
  pub readonly file_start: Size = 0,
  pub readonly file_copies: List<RenamedCopy> = [],  // those of the latest file
}

pub fn Planner.new() -> Planner {
  Planner {
    speller: Speller.new(),
    writer: Writer.new(grammar.widths),
    whole_chains: Chains.new(),
    wide_chains: Chains.new(),
    narrow_chains: Chains.new(),
    draft: Draft.new(),
    tally: Tally.new(),
  }
}

// The tokens of the files that have been kept, and of any that hasn't been ended.
pub fn Planner.tokens(self) -> [Token] { @speller.window.tokens }

// Words have to be numbered in order of their first use, and there are `word_count` so far. A
// file `is_twin` if another may be the same but for its names. If it's an attempt, `stretches`
// are what it has left unchanged. The result is for `end_file`.
pub fn Planner.add_file(
  edit self,
  file: [Token],
  word_count: Size,
  is_twin: Bool,
  stretches: List<RenamedCopy>?,
) -> Written {
  require not file[..file.size - 1].has(tokens.end_of_file)

  // A copy is used only when it beats spelling out the tokens.
  claim before Speller.write_copy(by, copied, into) { beats_spelling(copied, by, into) }

  @file_copies.clear()
  @file_start = @speller.size()
  is_close =
    stretches is some(same) and file.size - same.sum(stretch => stretch.length) <= small_change
  is_thorough = thorough_one_in * @tally.spelled_count >= @tally.token_count
  hints = Hints { is_twin, is_close, is_thorough, stretches: stretches else [] }

  var is_repeat = true
  for number, passage in file.chunks(shapes.max_length) {
    start = @speller.size()
    @speller.begin_passage(passage, word_count)
    @write_passage(hints)
    is_one_copy = @speller.last_copy.to == start and @speller.last_copy.length == passage.size
    if not is_one_copy and (number == 0 or passage.size >= short_tail) { is_repeat = false }
  }

  spelled_count = file.size - @file_copies.sum(repeat => repeat.length)
  Written { token_count: file.size, spelled_count, is_twin, is_close, is_repeat }
}

// Returns the tokens of a file that was kept, given its `file_start`.
pub fn Planner.file_at(self, start: Size) -> [Token] {
  rest = @tokens()[start..]
  rest[..1 + (rest.find(tokens.end_of_file) else panic("a file that's kept has its end"))]
}

// Keeps the file as a source for later copies, or forgets it. The base of a later attempt is always
// kept.
pub fn Planner.end_file(edit self, written: Written, is_base: Bool) {
  is_kept = is_base or @tally.wants(written)
  @tally.count(written)
  @speller.end_file(@file_start, is_kept, edit @writer)
  if not is_kept {
    @whole_chains.truncate(@file_start)
    @wide_chains.truncate(@file_start)
    @narrow_chains.truncate(@file_start)
  }
}

pub fn Planner.finish(take self) -> List<u8> { (take @writer).finish() }

// What's known of a file before it's written.
data Hints {
  is_twin: Bool,
  is_close: Bool,            // an attempt with a small change
  is_thorough: Bool,         // how to search
  stretches: [RenamedCopy],  // that are as they were in its base
}

data Match { from: Size = 0, length: Size = 0, score: Int = 0 }

spec fn Match.is_renaming(self, speller: Speller) -> Bool {
  @length == 0 or shapes.is_renaming(speller.window.tokens, @from, speller.done, @length)
}

// The match can't go on past `end`.
inline fn Match.improve(edit self, speller: Speller, from: Size, end: Size) {
  require end <= speller.size()
  claim self == old self or @is_renaming(speller)

  to = speller.done
  length = speller.window.match_length(from, to, end - to)
  score = length + if speller.is_near(from) { near_bonus } else { 0 }
  if length >= shortest_copy and score > @score { self = Match { from, length, score } }
}

simd fn Planner.write_passage(edit self, hints: Hints) {
  var effort = Effort.new(@speller.done, @speller.size())
  var best = if hints.is_twin { @meet_twins(hints) } else { Match {} }
  while @speller.done < @speller.size() {
    invariant best.is_renaming(@speller)

    at = @speller.done
    lead = unchanged.lead_at(hints.stretches, at, @speller.size())
    @find_match(edit best, lead, effort.allows_search(at), hints)
    effort.spend(best.length)
    if best.length > 0 and @try_copy(best.from, best.length) {
      // What's inside a long copy can be found in its source.
      if hints.is_thorough and best.length < long_enough { @link(at, best.length) }
    } else {
      @spell_out(lead, hints)
    }

    best = Match {}
  }
}

// Returns the best match among the same passages of earlier twins, and links this one for later
// twins to find.
inline fn Planner.meet_twins(edit self, hints: Hints) -> Match {
  claim result.is_renaming(@speller)

  // A long file's passages may all have one shape, but only one has the same names.
  (start, end) = (@speller.done, @speller.size())
  hash = chains.hash_of_whole(@speller.window.shapes[start..]) +% u32.wrap(start - @file_start)

  var best = Match {}
  if not hints.is_close {
    @whole_chains.search(hash, search_depth, from => best.improve(@speller, from, end))
  }

  @whole_chains.add(hash, start)
  best
}

// Looks for a better match for the next tokens. Unless it `may_search`, as the ration allows, it
// only tries to go on with the last copy.
inline fn Planner.find_match(self, edit best: Match, lead: Lead, may_search: Bool, hints: Hints) {
  claim best == old best or best.is_renaming(@speller)

  // What an attempt has left unchanged comes from its base, and nowhere else.
  if lead.from is some(from) {
    if may_search { best.improve(@speller, from, lead.end) }
    return
  }

  // The last copy may have ended only because two names met, or one token was changed.
  (at, last) = (@speller.done, @speller.last_copy)
  if at <= last.to + last.length + 1 and last.from < last.to {
    best.improve(@speller, at - (last.to - last.from), lead.end)
  }

  if not may_search { return }
  if best.length < long_enough and is_anchor(@tokens(), at) { @search(edit best, lead.end) }
  if hints.is_thorough and best.length < wide { @search_narrowly(edit best, lead.end) }
}

// Spells out tokens up to the next place where a match may be found, and links the first of them.
inline fn Planner.spell_out(edit self, lead: Lead, hints: Hints) {
  (at, last) = (@speller.done, @speller.last_copy)
  if hints.is_thorough or at == last.to + last.length or lead.from is not none {
    @speller.write_token(edit @writer)
  } else {
    write_statement(edit @speller, edit @writer, lead.end)
  }

  if hints.is_thorough { @link(at, 1) } else { @link_widely(at) }
}

// Spells out a token, and any more that come before the next anchor or `end`.
fn write_statement(edit speller: Speller, edit writer: Writer, end: Size) {
  loop {
    speller.write_token(edit writer)
    if speller.done == end or is_anchor(speller.window.tokens, speller.done) { return }
  }
}

// Answers differ by whole statements, so a match is mostly looked for only where one begins.
inline fn is_anchor(all: [Token], at: Size) -> Bool {
  at == 0 or situations.begins_statement(all[at - 1], all[at])
}

inline fn Planner.search(self, edit best: Match, end: Size) {
  claim best == old best or best.is_renaming(@speller)

  all = @speller.window.shapes
  at = @speller.done

  // After a statement that was added, changed or dropped, the last source probably goes on.
  first = max(@speller.source_end() - 16, 0)
  if first + 64 <= at and at + shortest_copy <= all.size {
    var found =
      window.likely_starts(all[first..first + 64 + shortest_copy], all[at..at + shortest_copy])
    while found != 0 and best.length < long_enough {
      best.improve(@speller, first + masks.first_set_bit(found), end)
      found = masks.clear_first_set_bit(found)
    }
  }

  if best.length < long_enough and at + wide <= all.size {
    hash = chains.hash_of<wide>(all[at..])
    @wide_chains.search(hash, search_depth, from => best.improve(@speller, from, end))
  }
}

fn Planner.search_narrowly(self, edit best: Match, end: Size) {
  claim best == old best or best.is_renaming(@speller)

  rest = @speller.window.shapes[@speller.done..]
  if rest.size < narrow { return }
  @narrow_chains.search(
    chains.hash_of<narrow>(rest),
    search_depth,
    from => best.improve(@speller, from, end),
  )
}

inline fn Planner.link_widely(edit self, at: Size) {
  if is_anchor(@tokens(), at) and at + wide <= @speller.size() {
    @wide_chains.add(chains.hash_of<wide>(@speller.window.shapes[at..]), at)
  }
}

// Adds `count` positions to the chains of both widths.
simd fn Planner.link(edit self, start: Size, count: Size) {
  for at in start..start + count {
    @link_widely(at)
    if at + narrow <= @speller.size() {
      @narrow_chains.add(chains.hash_of<narrow>(@speller.window.shapes[at..]), at)
    }
  }
}

// Writes the copy and returns true, if it beats spelling out its tokens.
fn Planner.try_copy(edit self, from: Size, length: Size) -> Bool {
  proved require shapes.is_renaming(@tokens(), from, @speller.done, length)

  // What it really writes is fewer bits than those tokens would take.
  claim if result {
    @writer.bit_count() - (old @writer).bit_count()
      < spelled_price(old @speller, old @writer, old @speller.done, @speller.done)
  }

  repeat = RenamedCopy { from, to: @speller.done, length }
  @speller.spell_copy(repeat, edit @draft)
  if not beats_spelling(@draft, @speller, @writer) { return false }

  @speller.write_copy(@draft, edit @writer)
  @file_copies.push(repeat)
  true
}

// The bits that a copy takes, with its table.
fn copy_price(draft: Draft, writer: Writer) -> Int {
  claim result == draft.fields.sum(field => writer.exact_price(field))

  draft.fields.sum(field => writer.price(field))
}

// The bits that the tokens from `start` to `end` take when they're all spelled out. A token
// that couldn't be spelled without a panic counts as the least that any takes.
spec fn spelled_price(speller: Speller, writer: Writer, start: Size, end: Size) -> Int {
  if end <= start { return 0 }
  last = if token_price(speller, writer, end - 1) returns _ {
    token_price(speller, writer, end - 1)
  } else {
    1
  }

  spelled_price(speller, writer, start, end - 1) + last
}

fn beats_spelling(draft: Draft, speller: Speller, writer: Writer) -> Bool {
  claim result
    == (copy_price(draft, writer)
      < spelled_price(speller, writer, draft.repeat.to, draft.repeat.to + draft.repeat.length))

  start = draft.repeat.to
  end: Size = start + draft.repeat.length
  price = copy_price(draft, writer)

  // Each token takes at least a bit, so most of a long copy needn't be priced.
  var at_least = end - start
  for at in start..end {
    invariant at_least == spelled_price(speller, writer, start, at) + end - at

    if at_least > price {
      proof each_takes_a_bit(speller, writer, start, at, end)
      return true
    }

    at_least += token_price(speller, writer, at) - 1
  }

  at_least > price
}

proof fn each_takes_a_bit(speller: Speller, writer: Writer, start: Size, at: Size, end: Size) {
  require start <= at <= end

  claim spelled_price(speller, writer, start, end)
    >= spelled_price(speller, writer, start, at) + end - at

  if at < end { each_takes_a_bit(speller, writer, start, at, end - 1) }
}
