import ./samples { Fragment, is_one_to_one, source_of }

fn texts(sources: [Text]) -> List<List<u8>> { sources.map(text => copy text.bytes) }

fn encoded(sources: [List<u8>]) -> List<u8> { encode(sources, sources.map(_ => Kin {})) }

fn read_all(bytes: [u8], count: Size) -> List<List<u8>> {
  var reader = BlockReader.new(bytes)
  files = List.filled_by(count, _ => {
    reader.read_file()
    copy reader.file()
  })

  reader.finish()
  files
}

// Checks the round trip, and returns the size of the spacing stream.
fn spacing_size(sources: [List<u8>]) -> Size {
  bytes = encoded(sources)
  expect read_all(bytes, sources.size) == sources

  unpacked = unpack(bytes, sources.map(_ => "".bytes))
  all = unpacked.streams.tokens
  expect unpacked.streams.join() == sources
  for repeat in unpacked.copies {
    RenamedCopy { from, to, length } = repeat
    expect is_one_to_one(all[from..from + length], all[to..to + length])
  }

  BlockReader.new(bytes).section_sizes[5]
}

test "any files come back exactly" (sources: List<List<u8>>) { _ = spacing_size(sources) }

test "programs come back exactly, valid or not" (sources: List<List<Fragment>>) {
  _ = spacing_size(sources.map(source => source_of(source)))
}

test "so does a file of several passages, with long words and deep braces" {
  line = "a_name_that_is_longer_than_a_head = b + 1; \{ }} \{\{\n                    "
  _ = spacing_size(texts([samples.total, line.repeat(6500), samples.renamed_total]))
}

test "a copy that's laid out like its source adds next to nothing" {
  odd = samples.total.replace("= 0", "=  0").replace("(n", "( n")
  expect spacing_size(texts([odd, odd.replace("numbers", "nums")]))
    <= spacing_size(texts([odd])) + 2
}

test "a copy may have spacing and comments of its own" {
  comments = each("", "/* a */", "/* b */ /* skip the odd ones */ /* a */")
  edited = samples.renamed_total.replace("/* skip the odd ones */", comments)
  _ = spacing_size(texts([samples.total, edited.replace("  ", each("  ", "\t")), samples.total]))
}

test "a steady layout costs little more for being longer" {
  short = spacing_size(texts([List.filled_by(3, i => "f({i}, x + 1);\n").join("")]))
  expect spacing_size(texts([List.filled_by(300, i => "f({i}, x + 1);\n").join("")])) <= short + 2
}

test "reading back notices other files, more files or fewer" {
  bytes = encoded(texts(["a", "b"]))
  expect not gives_back(bytes, each(texts(["a", "c"]), texts(["a"]), texts(["a", "b", ""])))
}

test "a forged block is refused or has the same contents" (changes: List<(u16, u8)>) {
  sources = texts([samples.total, "", samples.renamed_total, samples.total])
  var bytes = encoded(sources)
  for (place, byte) in changes.first_items(3) { bytes[Int(place) % bytes.size] = byte }
  expect (read_all(bytes, sources.size) catch _ { return }) == sources
  expect unpack(bytes, sources.map(_ => "".bytes)).streams.join() == sources
}

test "more styles than there are slots for" {
  lines =
    List.filled_by(150, i => "a{" ".repeat(i % 70)}= b;{if i % 3 == 0 { " f(x, y)" } else { "" }}")
  _ = spacing_size(texts(lines))
}

test "a style that has been seen costs next to nothing" {
  styles = [samples.total, samples.total.replace("  ", "\t").replace(" = ", "=")]
  files = List.filled_by(
    100,
    i => styles[i % 2].replace("0;", "{i};").replace("/* skip the odd ones */", ""),
  )
  expect spacing_size(texts(files)) - spacing_size(texts(files[..50])) < 50 * 3
}

test "a renamed program costs little more than its names, however many came between" {
  between = List.filled_by(60, student => samples.answer(1, student))
  odd = samples.answer(1, 61).replace("print", "return")
  sources = between + [odd] + between
  twinned = List.filled_by(sources.size + 1, index => Kin {
    is_twin: index == between.size or index == sources.size,
  })

  renamed = odd.replace("v0_", "w0_")
  expect encode(sources + [renamed], twinned).size - encode(sources, twinned).size
    <= "w0_5 ".size + 16
}
