import cursor/bits
import ./damage { Damage }
import ./dictionary { Words }
import ./scanner { Scanner }
import ./token_reader { TokenReader }

// A speller that's about to write `source`, and the names and literals that a reader will need.
data Setup { speller: Speller, writer: Writer, names: Words, literals: Words }

fn set_up(source: [u8]) -> Setup {
  var scanner = Scanner.new(), speller = Speller.new()
  scanner.scan(source)
  words = scanner.words.words
  speller.begin_passage(scanner.file_tokens(), words.count())

  var names = Words.new(), literals = Words.new()
  for head in words.heads[first_literal..] {
    edit list = if is_name(head.id) { names } else { literals }
    _ = list.push(words.text_of(head.id))
  }

  Setup { speller, writer: Writer.new(grammar.widths), names, literals }
}

// Spells out the tokens before the copy, and returns its draft.
fn Setup.draft_at(edit self, from: Size, to: Size, length: Size) -> Draft {
  while @speller.done < to { @speller.write_token(edit @writer) }
  var draft = Draft.new()
  @speller.spell_copy(RenamedCopy { from, to, length }, edit draft)
  draft
}

// Spells out the rest, and returns the tokens that are read back.
fn Setup.read_back(take self) -> List<Token> {
  while @speller.done < @speller.size() { @speller.write_token(edit @writer) }
  @speller.end_file(0, true, edit @writer)
  bytes = (take @writer).finish()
  var reader = TokenReader.new(bytes, @names, @literals)
  reader.read_file()
  reader.finish()
  copy reader.tokens()
}

fn expect_read_back(source: Str, copies: [(Size, Size, Size)]) {
  var setup = set_up(source)
  for (from, to, length) in copies {
    draft = setup.draft_at(from, to, length)
    setup.speller.write_copy(draft, edit setup.writer)
  }

  all = copy setup.speller.window.tokens
  expect setup.read_back() == all
}

test "a table has one entry for each distinct name" {
  var setup = set_up("a = b + a * c; x = b + x * a;")
  first = setup.draft_at(0, 8, 6)

  // After the source and the length, x is new and b stays.
  expect first.fields.map(field => Int(field.symbol))
    == [grammar.near_copy, 0, 5, grammar.new_name, grammar.kept_name]

  // Three names have been brought in since a.
  setup.speller.write_copy(first, edit setup.writer)
  expect setup.draft_at(6, 14, 2).fields.map(field => Int(field.symbol))
    == [grammar.near_copy, 0, 1, 3]
}

test "tokens read back, with more names than count as local" {
  expect_read_back(List.filled_by(600, i => "v{i * i % 101} {i % 70}").join(" + "), [])
}

test "a copy reads back, with names that trade places" {
  expect_read_back("a = b + a * 37; b = a + b * 37;", [(0, 8, 8)])
}

test "a copy may overlap its source, and rename as the last one did" {
  expect_read_back("a = a; b = b; c = c; d = d; a = a;", [(0, 4, 4), (0, 8, 8), (2, 18, 2)])
  expect_read_back("a = b; a = b; c = d; c = d;", [(0, 8, 4), (4, 12, 4)])
}

test "a table that gives two names the same new name is refused" {
  var setup = set_up("a + b; c + c;")

  // The copy of "a + b" has an entry for a. The one that's added gives b the latest name, too.
  var draft = setup.draft_at(0, 4, 3)
  context = grammar.entry_context(grammar.entry_kind(grammar.new_name), false)
  draft.fields.push(Field { context, symbol: 0 })
  setup.speller.write_copy(draft, edit setup.writer)
  expect setup.read_back() fails Damage.merged_names
}

test "a copy that goes on past the end of a file is refused" {
  var speller = Speller.new(), draft = Draft.new()
  var writer = Writer.new(grammar.widths)
  speller.begin_passage([1, 0], first_literal)
  for _ in 0..2 { speller.write_token(edit writer) }
  speller.end_file(0, true, edit writer)

  speller.begin_passage([1, 0, 1, 0], first_literal)
  speller.spell_copy(RenamedCopy { from: 0, to: 2, length: 4 }, edit draft)
  speller.write_copy(draft, edit writer)
  speller.end_file(2, true, edit writer)

  bytes = writer.finish()
  var reader = TokenReader.new(bytes, Words.new(), Words.new())
  reader.read_file()
  expect reader.read_file() fails Damage.bad_number
}

test "any symbols are refused, or give tokens whose words exist" (symbols: List<u8>) {
  Setup { names, literals, .. } = set_up("a b 37")
  var writer = bits.Writer.new()
  for _ in 0..2 { writer.put(grammar.new_name, 7) }
  for symbol in symbols { writer.put(symbol % 48, 7) }
  bytes = writer.finish()
  var reader = TokenReader.new(bytes, names, literals)
  reader.read_file() catch _ {}  // The steps before a bad one have to be sound too.
  expect reader.tokens().all(token => reader.words.heads[index_of(token)].id == token)
}
