import ../bit_output { Output }
import ./codebook { Field }
import ../samples { Fragment, is_one_to_one, source_of, split }
import ./transcript { Totals }

data Setup { script: Transcript, chains: Chains, book: Codebook }

// If `is_trained`, the codes have already learned to spell these very tokens.
fn set_up(source: [u8], is_trained: Bool) -> Setup {
  parts = split([source])
  totals = Totals.of(parts)

  var script = Transcript.new(totals), book = transcript.new_codebook(totals)
  for token in parts.tokens { script.push(token) }
  if is_trained {
    var writer = Output.new()
    for at in 0..script.size() { script.spell(at, field => book.write(field, edit writer)) }
    book.rebuild()
  }

  Setup { chains: Chains.of(script.history.shapes), script, book }
}

fn Setup.plan_all(self) -> List<RenamedCopy> { plan(@script, @chains, @book, 0, @script.size()) }

// Writes the fields, and counts the bits that came out.
fn bits_written(take book: Codebook, fields: [Field]) -> Int {
  var writer = Output.new()
  for field in fields { book.write(field, edit writer) }
  writer.put(1, 1)
  bytes = writer.finish()
  8 * bytes.size - 1 - u64(bytes[bytes.size - 1]).trailing_zeros()
}

test "each copy is one to one, and writes fewer bits than its tokens would" (
  fragments: List<Fragment>,
  is_trained: Bool,
) {
  setup = set_up(source_of(fragments), is_trained)
  all = setup.script.history.tokens
  for repeat in setup.plan_all() {
    RenamedCopy { from, to, length } = repeat
    expect is_one_to_one(all[from..from + length], all[to..to + length])

    var copied = List<Field>(), spelled = List<Field>()
    setup.script.spell_copy(repeat, field => copied.push(field))
    for at in to..to + length { setup.script.spell(at, field => spelled.push(field)) }
    expect bits_written(setup.book, copied) < bits_written(setup.book, spelled)
  }
}

test "a match is passed over when its table would cost more than it saves" {
  // Every passage of new names matches every other, but its table has to spell them all. (In
  // untrained codes an entry is shorter than a token, so there the copy would rightly win.)
  expect set_up("a b c d e f g h i j k l m n o p", true).plan_all() == []
  expect set_up("a=b+a; c=d+c; e=f+e; g=h+g;", false).plan_all()
    == [RenamedCopy { from: 0, to: 6, length: 18 }]
}

test "a match is passed over once its tokens have become cheap to spell" {
  source = "while (x) \{ } ; while (y) \{ } ."
  expect set_up(source, false).plan_all().size == 1
  expect set_up(source, true).plan_all() == []
}
