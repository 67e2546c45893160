// Writes and reads the token stream.
//
// The stream is a series of passages, each of which is a file or part of a long one. A few passages
// make a round, and the codes are rebuilt after each round. Both grow with the stream, so that the
// codes learn quickly at first. Prices are fixed within a round, so its passages are planned on all
// cores at once.
import parallel
import cursor/bits
import ./chains { Chains }
import ./codebook { Field }
import ../damage { Damage }
import ./planner
import ../shapes
import ../tokens { Token }
import ../grammar { RenamedCopy }
import ./transcript { Totals, Transcript }

// A passage that starts at `start` ends with its file, or else at this position. There's always
// room for a copy of everything before it, up to the longest that a copy can be.
fn passage_limit(start: Size, totals: Totals) -> Size {
  min(start + start.clamp(1024, shapes.max_length), totals.tokens)
}

// A round that starts at `start` ends with the first passage to reach this position.
fn round_goal(start: Size, totals: Totals) -> Size {
  min(start + (start / 4).clamp(64, 1 << 17), totals.tokens)
}

data Passage { start: Size, end: Size }

fn passages_of_round(all: [Token], round_start: Size, totals: Totals) -> List<Passage> {
  var passages = List<Passage>(), start = round_start
  while start < round_goal(round_start, totals) {
    limit = passage_limit(start, totals)
    end = if all[start..limit].find(tokens.end_of_file) is some(last) {
      start + last + 1
    } else {
      limit
    }

    passages.push(Passage { start, end })
    start = end
  }

  passages
}

pub data Encoded { bytes: List<u8>, copies: List<RenamedCopy> }
pub data Decoded { tokens: List<Token>, copies: List<RenamedCopy> }

pub fn encode(all: [Token], totals: Totals) -> Encoded {
  require all.size == totals.tokens

  var script = Transcript.new(totals)
  for token in all { script.push(token) }
  chains = Chains.of(script.history.shapes)

  var book = transcript.new_codebook(totals), writer = bits.Writer.new(), done: Size = 0
  var copies = List<RenamedCopy>()
  while done < all.size {
    if done > 0 { book.rebuild() }
    passages = passages_of_round(all, done, totals)
    plans = parallel.map(passages, passage => {
      planner.plan(script, chains, book, passage.start, passage.end)
    })

    for index, passage in passages {
      each_field(script, passage, plans[index], field => book.write(field, edit writer))
      copies.extend(plans[index])
      done = passage.end
    }
  }

  Encoded { bytes: writer.finish(), copies }
}

// Calls `emit` with the fields of a passage: its copies, and each token between them spelled out.
inline fn each_field(script: Transcript, passage: Passage, copies: [RenamedCopy], emit: fn(Field)) {
  var done = passage.start
  for repeat in copies {
    for at in done..repeat.to { script.spell(at, emit) }
    script.spell_copy(repeat, emit)
    done = repeat.to + repeat.length
  }

  for at in done..passage.end { script.spell(at, emit) }
}

pub fn decode(input: [u8], totals: Totals) -> Decoded fails Damage {
  var script = Transcript.new(totals), book = transcript.new_codebook(totals)
  var reader = bits.reader(input), copies = List<RenamedCopy>()
  while script.size() < totals.tokens {
    if script.size() > 0 { book.rebuild() }
    goal = round_goal(script.size(), totals)
    while script.size() < goal {
      limit = passage_limit(script.size(), totals)
      loop {
        if script.read_step(limit, edit book, edit reader) is some(repeat) { copies.push(repeat) }
        if script.size() == limit or script.history.tokens.last() == tokens.end_of_file { break }
      }
    }
  }

  if reader.remaining() >= 8 { fail Damage.extra_bytes }
  Decoded { tokens: script.history.tokens, copies }
}
