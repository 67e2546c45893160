import ../bit_output { Output }
import ../samples { split_texts }

fn transcript_of(source: Str) -> Transcript {
  parts = split_texts([source])
  var script = Transcript.new(Totals.of(parts))

  for token in parts.tokens { script.push(token) }
  script
}

// Writes the tokens before the copy and then the copy, and returns the tokens that are read back.
fn read_back(script: Transcript, repeat: RenamedCopy, limit: Size) -> List<Token> {
  var book = new_codebook(script.totals), writer = Output.new()
  for at in 0..repeat.to { script.spell(at, field => book.write(field, edit writer)) }
  script.spell_copy(repeat, field => book.write(field, edit writer))
  bytes = writer.finish()

  var read = Transcript.new(script.totals), reader = bits.reader(bytes)
  for _ in 0..=repeat.to { _ = read.read_step(limit, edit book, edit reader) }
  read.history.tokens
}

test "a table has one entry for each distinct name" {
  var symbols = List<Size>()
  transcript_of("a = b + a * c; x = b + x * a;")
    .spell_copy(RenamedCopy { from: 0, to: 8, length: 8 }, field => symbols.push(field.symbol))

  // After the distance and the length, x is new, b stays, and a is the fourth most recent.
  expect symbols == [renamed_copy, 7, 7, new_name, kept_name, 3]
}

test "a copy reads back, with names that trade places" {
  script = transcript_of("a = b + a * 37; b = a + b * 37;")
  expect read_back(script, RenamedCopy { from: 0, to: 8, length: 8 }, 17)
    == script.history.tokens[..16]
}

test "a copy may overlap its source" {
  script = transcript_of("a = a; b = b; c = c; d = d;")
  expect read_back(script, RenamedCopy { from: 0, to: 4, length: 12 }, 17)
    == script.history.tokens[..16]
}

test "a table that gives two names the same new name is refused" {
  script = transcript_of("a + b; c + c;")
  var book = new_codebook(script.totals), writer = Output.new()
  for at in 0..4 { script.spell(at, field => book.write(field, edit writer)) }

  // The copy of "a + b" has an entry for a. The one that's added gives b the latest name, too.
  script.spell_copy(RenamedCopy { from: 0, to: 4, length: 3 }, field => {
    book.write(field, edit writer)
  })

  book.write(Field { context: script.entry_context(2, false), symbol: 0 }, edit writer)
  bytes = writer.finish()

  var read = Transcript.new(script.totals), reader = bits.reader(bytes)
  for _ in 0..4 { _ = read.read_step(9, edit book, edit reader) }
  expect read.read_step(9, edit book, edit reader) fails Damage.merged_names
}

test "a copy that passes the limit is refused" {
  script = transcript_of("a + b; c + d;")
  expect read_back(script, RenamedCopy { from: 0, to: 4, length: 4 }, 7) fails Damage.bad_number
}
