import ./fields { Field }
import ./samples { Fragment, is_one_to_one, source_of }
import ./scanner { Scanner }

// Returns the planner after the files, and all its copies.
fn planned(sources: [List<u8>]) -> (Planner, List<RenamedCopy>) {
  var scanner = Scanner.new(), planner = Planner.new(), copies = List<RenamedCopy>()
  for source in sources {
    scanner.scan(source)
    written = planner.add_file(scanner.file_tokens(), scanner.words.words.count(), true, none)
    copies.extend(planner.file_copies)
    planner.end_file(written, false)
  }

  (planner, copies)
}

fn copies_in(sources: [Text]) -> List<RenamedCopy> {
  planned(sources.map(text => copy text.bytes)).1
}

// Writes the fields, and counts the bits that came out.
fn bits_written(take writer: Writer, fields: [Field]) -> Int {
  for field in fields { writer.write(field) }
  writer.write(Field { context: 0, symbol: 0, extra: 1, extra_bits: 1 })
  bytes = writer.finish()
  8 * bytes.size - u64(bytes[bytes.size - 1]).trailing_zeros()
}

test "each copy is one to one, and writes fewer bits than its tokens would" (
  fragments: List<Fragment>,
) {
  source = source_of(fragments)
  (planner, copies) = planned([source])
  all = planner.tokens()

  // This takes the same steps again, to see the codes as they were at each copy.
  var speller = Speller.new(), draft = Draft.new()
  var writer = Writer.new(grammar.widths)
  speller.begin_passage(all, all.size + tokens.first_literal)
  for repeat in copies {
    RenamedCopy { from, to, length } = repeat
    expect is_one_to_one(all[from..from + length], all[to..to + length])

    while speller.done < to { speller.write_token(edit writer) }
    var spelled = List<Field>()
    for at in to..to + length { speller.spell(at, field => spelled.push(field)) }
    speller.spell_copy(repeat, edit draft)
    expect bits_written(writer, draft.fields) < bits_written(writer, spelled)
    speller.write_copy(draft, edit writer)
  }

  while speller.done < all.size { speller.write_token(edit writer) }
  speller.end_file(0, true, edit writer)
  expect writer.finish() == planner.finish()
}

test "a renamed program is one copy, behind many that only begin like it" {
  var files: List<Text> = [samples.total]
  for i in 0..3 * search_depth { files.push(samples.total.replace("100", "{i}")) }
  files.push(samples.renamed_total)
  last = copies_in(files).last() else panic("it has copies")
  expect last.from == 0 and last.length == 43
}

test "a match is passed over when its table would cost more than it saves" {
  // Every passage of new names matches every other, but its table has to spell them all.
  var scanner = Scanner.new(), speller = Speller.new(), draft = Draft.new()
  var writer = Writer.new(grammar.widths)
  scanner.scan(List.filled_by(60, i => "v{i}").join(" "))
  speller.begin_passage(scanner.file_tokens(), scanner.words.words.count())
  while speller.done < 30 { speller.write_token(edit writer) }
  speller.spell_copy(RenamedCopy { from: 0, to: 30, length: 30 }, edit draft)
  expect not beats_spelling(draft, speller, writer)

  expect copies_in(["a=b+a; c=d+c; e=f+e; g=h+g;"]) == [RenamedCopy { from: 0, to: 6, length: 18 }]
}

test "a changed statement is all that's spelled out" {
  sources = [samples.answer(1, 0), samples.answer(1, 11)]
  (planner, copies) = planned(sources)
  start = samples.split(sources[..1]).tokens.size
  copied = copies.filter(repeat => repeat.to >= start).sum(repeat => repeat.length)
  expect planner.tokens().size - start - copied < 20
}
