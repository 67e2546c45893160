// Writes and reads the token stream.
//
// The stream is a series of passages, each of which is a file or part of a long one. A few passages
// make a round, and the codes are rebuilt after each round. Both grow with the stream, so that the
// codes learn quickly at first.
import cursor/bits
import ./damage { Damage }
import ./shapes
import ./tokens { Token }
import ./transcript { Totals, Transcript }

// A passage that starts at `start` ends with its file, or else at this position. There's always
// room for a copy of everything before it, up to the longest that a copy can be.
fn passage_limit(start: Size, totals: Totals) -> Size {
  min(start + start.clamp(1024, shapes.max_length), totals.tokens)
}

// A round that starts at `start` ends with the first passage to reach this position.
fn round_goal(start: Size, totals: Totals) -> Size {
  min(start + (start / 4).clamp(64, 1 << 17), totals.tokens)
}

data Passage { start: Size, end: Size }

fn passages_of_round(all: [Token], round_start: Size, totals: Totals) -> List<Passage> {
  var passages = List<Passage>(), start = round_start
  while start < round_goal(round_start, totals) {
    limit = passage_limit(start, totals)
    end = if all[start..limit].find(tokens.end_of_file) is some(last) {
      start + last + 1
    } else {
      limit
    }

    passages.push(Passage { start, end })
    start = end
  }

  passages
}

pub fn encode(all: [Token], totals: Totals) -> List<u8> {
  require all.size == totals.tokens

  var script = Transcript.new(totals)
  for token in all { script.push(token) }

  var book = transcript.new_codebook(totals), writer = bits.Writer.new(), done: Size = 0
  while done < all.size {
    if done > 0 { book.rebuild() }
    for passage in passages_of_round(all, done, totals) {
      for at in passage.start..passage.end {
        script.spell(at, field => book.write(field, edit writer))
      }

      done = passage.end
    }
  }

  writer.finish()
}

pub fn decode(input: [u8], totals: Totals) -> List<Token> fails Damage {
  var script = Transcript.new(totals), book = transcript.new_codebook(totals)
  var reader = bits.reader(input)
  while script.size() < totals.tokens {
    if script.size() > 0 { book.rebuild() }
    goal = round_goal(script.size(), totals)
    while script.size() < goal {
      limit = passage_limit(script.size(), totals)
      loop {
        _ = script.read_step(limit, edit book, edit reader)
        if script.size() == limit or script.history.tokens.last() == tokens.end_of_file { break }
      }
    }
  }

  if reader.remaining() >= 8 { fail Damage.extra_bytes }
  script.history.tokens
}
