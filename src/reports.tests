import ./fixtures { pack_files }
import ./samples { Ending, Fragment, source_of, split_texts, with_endings }

test "lines are counted through comments, and start again in each file" {
  places = places_of(split_texts(["a /*\n*/ b\n#\nc\n\n", "\nd"]))
  expect places.map(place => (place.file, place.line))
    == [(0, 1), (0, 2), (0, 4), (0, 4), (1, 2), (1, 2)]
}

test "a token's line is the same however the lines end" (
  fragments: List<Fragment>,
  endings: [Ending; 3],
) {
  // With a space, no two endings run together into one.
  source = source_of(fragments).replace("\r", "").replace("\n", " \n")
  expect places_of(samples.split([with_endings(source, endings)]))
    == places_of(samples.split([source]))
}

test "a name can't control the terminal, or add a line" {
  file = fixtures.file("a\u{1b}[2J\nb", "")
  bytes = pack_files([file])
  text = listing(archive.open(bytes))
  expect not text.has('\u{1b}') and text.lines().size == 1

  line = version_line(Version { source: file.name, name: concat([file.name, "~2"]), previous: 0 })
  expect line == "{text.trim_prefix("         0  ").trim()} -> a\u{fffd}[2J\u{fffd}b~2"
}
