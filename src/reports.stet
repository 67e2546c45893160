// Describes what's in an archive, for people to read.
import printf
import ./archive { Archive }
import ./lexer
import ./streams { Streams, comment_mark }
import ./tokens { Token }
import ./unpacked { Section, Unpacked }
import ./grammar { RenamedCopy }
import ./versions { Version }

// Names come from students, so they mustn't be able to control a terminal.
fn shown(name: [u8]) -> Text { printf.replace_control_chars(name.utf8_lossy()) }

// Each file's size and name.
pub fn listing(opened: Archive) -> Text {
  var sizes = List.filled(opened.file_count(), 0)
  found = opened.map_parts((part, room) => {
    var part_sizes = List<(Size, Size)>()
    opened.each_file(part, room, (index, contents) => part_sizes.push((index, contents.size)))
    part_sizes
  })

  for (index, size) in found.flatten() { sizes[index] = size }

  var text = ""
  for index, size in sizes {
    text.add("{size.with_commas().pad_start(10)}  {shown(opened.name_of(index))}\n")
  }

  text
}

pub fn version_line(version: Version) -> Text { "{shown(version.source)} -> {shown(version.name)}" }

// How much was copied, and the size of each stream.
pub fn summary(opened: Archive) -> Text {
  parts = opened.map_parts((part, room) => {
    Unpacked { streams: part_streams, copies, section_sizes, .. } = opened.unpack(part, room)
    (part_streams.tokens.size, copies, section_sizes)
  })

  all_copies = parts.flat_map(((_, copies, _)) => copy copies)
  var text = "{copied_share(parts.sum(((count, _, _)) => count), all_copies)}\n"
  for index, section in Section.all {
    size = parts.sum(((_, _, sizes)) => sizes[index])
      + if section == :file_names { opened.names_size } else { 0 }
    text.add("{size.with_commas().pad_start(10)}  {section.title}\n")
  }

  text
}

fn copied_share(token_count: Int, copies: [RenamedCopy]) -> Text {
  copied = copies.sum(repeat => repeat.length)
  "{token_count.with_noun("token", "tokens")}, {copied.with_commas()} of them in "
    + copies.size.with_noun("copy", "copies")
}

// Where each copy in the file at `index` came from, and the names that it changed.
pub fn copies_of(unpacked: Unpacked, index: Size) -> Text {
  places = places_of(unpacked.streams)
  copies = unpacked.copies.filter(repeat => places[repeat.to].file == index)
  var text = "{copied_share(places.count(place => place.file == index), copies)}\n"
  for repeat in copies {
    source = shown(unpacked.files[places[repeat.from].file].name)
    text.add("{lines(places, repeat.to, repeat.length)}: {repeat.length} tokens from {source}, ")
    text.add("{lines(places, repeat.from, repeat.length)}\n")
    for before, after in changed_names(unpacked.streams.tokens, repeat) {
      words = unpacked.streams.words
      text.add("  {shown(words.text_of(before))} -> {shown(words.text_of(after))}\n")
    }
  }

  text
}

fn changed_names(all: [Token], repeat: RenamedCopy) -> Map<Token, Token> {
  var changes = Map<Token, Token>()
  for offset, before in all[repeat.from..repeat.from + repeat.length] {
    after = all[repeat.to + offset]
    if before != after { changes[before] = after }
  }

  changes
}

data Place { file: Int, line: Int }

// The end of a file counts as being on the line of its last token.
fn places_of(parts: Streams) -> List<Place> {
  var places = List<Place>(), here = Place { file: 0, line: 1 }, next_comment = 0
  for at, token in parts.tokens {
    if token == tokens.end_of_file { places.push(here) }
    gap = parts.words.gaps[parts.gaps[at]]
    here.line += line_end_count(gap)
    for _ in 0..gap.count(byte => byte == comment_mark) {
      here.line += line_end_count(parts.words.comments[parts.comments[next_comment]])
      next_comment += 1
    }

    if token == tokens.end_of_file {
      here = Place { file: here.file + 1, line: 1 }
    } else {
      places.push(here)
    }
  }

  places
}

fn line_end_count(text: [u8]) -> Int {
  var line_count = 0
  lexer.each_line(text, _ => { line_count += 1 })
  line_count - 1
}

fn lines(places: [Place], start: Size, length: Size) -> Text {
  (first, last) = (places[start].line, places[start + length - 1].line)
  if first == last { "line {first}" } else { "lines {first}-{last}" }
}
