// Writes and reads the token stream.
//
// The stream is a series of passages, each of which is a file or part of a long one. A few passages
// make a round, and the codes are rebuilt after each round. Both grow with the stream, so that the
// codes learn quickly at first. Prices are fixed within a round, so its passages are planned on all
// cores at once.
import parallel
import cursor/bits
import ./chains { Chains }
import ./codebook { Codebook }
import ../bit_output { Output }
import ../counter
import ../damage { Damage }
import ./huffman
import ./planner
import ../shapes
import ../tokens { Token }
import ../grammar { RenamedCopy }
import ./transcript { Totals, Transcript }

// A passage that starts at `start` ends with its file, or else at this position. There's always
// room for a copy of everything before it, up to the longest that a copy can be.
fn passage_limit(start: Size, totals: Totals) -> Size {
  min(start + start.clamp(1024, shapes.max_length), totals.tokens)
}

// A round that starts at `start` ends with the first passage to reach this position.
fn round_goal(start: Size, totals: Totals) -> Size {
  min(start + (start / 4).clamp(64, 1 << 17), totals.tokens)
}

data Passage { start: Size, end: Size }

fn passages_of_round(all: [Token], round_start: Size, totals: Totals) -> List<Passage> {
  var passages = List<Passage>(), start = round_start
  while start < round_goal(round_start, totals) {
    limit = passage_limit(start, totals)
    end = if all[start..limit].find(tokens.end_of_file) is some(last) {
      start + last + 1
    } else {
      limit
    }

    passages.push(Passage { start, end })
    start = end
  }

  passages
}

pub data Encoded { bytes: List<u8>, copies: List<RenamedCopy> }
pub data Decoded { tokens: List<Token>, copies: List<RenamedCopy> }

// `stretches` are those of the attempts that are unchanged.
pub fn encode(all: [Token], totals: Totals, stretches: [RenamedCopy] = []) -> Encoded {
  require all.size == totals.tokens

  var script = Transcript.new(totals)
  for token in all { script.push(token) }
  chains = Chains.of(script.history.shapes, stretches)

  var book = transcript.new_codebook(totals), writer = Output.new(), done: Size = 0
  var copies = List<RenamedCopy>()
  while done < all.size {
    if done > 0 { book.rebuild() }
    passages = passages_of_round(all, done, totals)
    plans = parallel.map(passages, passage => {
      planner.plan(script, chains, book, passage.start, passage.end)
    })

    spec planned = book
    for index, passage in passages {
      write_passage(script, passage, plans[index], proof_only(planned), edit book, edit writer)
      copies.extend(plans[index])
      done = passage.end
    }
  }

  Encoded { bytes: writer.finish(), copies }
}

// Writes a passage's copies, and spells out each token between them.
fn write_passage(
  script: Transcript,
  passage: Passage,
  copies: [RenamedCopy],
  planned: ProofOnly<Codebook>,
  edit book: Codebook,
  edit writer: Output,
) {
  proved require book.codes == planned.codes
  proved require every repeat in copies { planner.is_allowed(script, planned, repeat) }
  claim book.codes == planned.codes

  var done = passage.start
  for repeat in copies {
    for at in done..repeat.to { write_token(script, at, edit book, edit writer) }
    write_copy(script, repeat, planned, edit book, edit writer)
    done = repeat.to + repeat.length
  }

  for at in done..passage.end { write_token(script, at, edit book, edit writer) }
}

inline fn write_token(script: Transcript, at: Size, edit book: Codebook, edit writer: Output) {
  claim book.codes == old book.codes
  claim writer.bit_count() == (old writer).bit_count() + planner.token_price(script, old book, at)

  script.spell(at, field => book.write(field, edit writer))
}

// `planned` is the book that the copy was chosen by.
fn write_copy(
  script: Transcript,
  repeat: RenamedCopy,
  planned: ProofOnly<Codebook>,
  edit book: Codebook,
  edit writer: Output,
) {
  // No copy is written unless it's one to one, and beats spelling in the codes that are in force.
  proved require planner.is_allowed(script, planned, repeat) and book.codes == planned.codes

  claim book.codes == old book.codes
  claim if planner.copy_price(script, planned, repeat) returns price {
    writer.bit_count() == (old writer).bit_count() + price
  }

  fields = script.copy_fields(repeat)
  for at, field in fields {
    invariant writer.bit_count()
      == (old writer).bit_count() + fields[..at].sum(each => planned.price(each))

    book.write(field, edit writer)
  }
}

spec fn is_reading(
  script: Transcript,
  book: Codebook,
  copies: [RenamedCopy],
  totals: Totals,
) -> Bool {
  script.is_sound()
    and script.totals == totals
    and script.size() <= totals.tokens
    and transcript.are_sizes(book.sizes())
    and grammar.are_in_order(copies, 0, script.size())
}

pub fn decode(input: [u8], totals: Totals) -> Decoded fails Damage {
  claim never panics except [
    counter.add,
    Codebook.rebuild,
    huffman.Code.new,
    huffman.depths,
    huffman.Code.read,
    prelude.Slice.sum,
  ]
  claim if succeeds {
    result.tokens.size == totals.tokens
      and (every token in result.tokens { totals.has(token) })
      and grammar.are_in_order(result.copies, 0, totals.tokens)
  }

  if not totals.fit() { fail Damage.bad_number }

  var script = Transcript.new(totals), book = transcript.new_codebook(totals)
  var reader = bits.reader(input), copies = List<RenamedCopy>()
  while script.size() < totals.tokens {
    invariant is_reading(script, book, copies, totals)

    if script.size() > 0 { book.rebuild() }
    goal = round_goal(script.size(), totals)
    while script.size() < goal {
      limit = passage_limit(script.size(), totals)
      loop {
        if script.read_step(limit, edit book, edit reader) is some(repeat) { copies.push(repeat) }
        if script.size() == limit or script.history.tokens.last() == tokens.end_of_file { break }
      }
    }
  }

  if reader.remaining() >= 8 { fail Damage.extra_bytes }
  Decoded { tokens: script.history.tokens, copies }
}
