// A block holds the contents of some files that are much alike, and is coded without the help of
// any other block. It is:
//
//   1 byte     0, which no archive begins with
//   sections   each `Section` from :names on, with its length before it as a varint
//   4 bytes    the CRC-32 of the files' contents, lowest byte first
import crc
import cursor
import ./budget { Budget }
import ./comment_order { CommentWriter }
import ./counter
import ./damage { Damage }
import ./dictionary
import ./grammar { RenamedCopy }
import ./joiner { Joiner }
import ./phrases
import ./planner { Planner }
import ./prefix_code
import ./scanner { Scanner }
import ./shapes
import ./spacing { SpacingReader, SpacingWriter }
import ./streams { Streams, Vocabulary }
import ./token_reader { TokenReader }
import ./tokens { Token, first_literal, is_name }
import ./unchanged { Attempt }
import ./unpacked { File, Unpacked }

// A source `is_twin` if another may be the same but for its names. If it's an attempt, its `base`
// is the position of the earlier one that it changes.
pub data Kin { is_twin: Bool = false, base: Size? = none }

// There's a `Kin` for each source.
pub fn pack(sources: [List<u8>], kin: [Kin]) -> List<u8> {
  // People delete what they've packed, so no block is returned until it has been read back.
  claim gives_back(result, sources)

  bytes = encode(sources, kin)
  if not gives_back(bytes, sources) { panic("a block doesn't give back its files") }
  bytes
}

pub fn gives_back(bytes: [u8], sources: [List<u8>]) -> Bool {
  {
    var reader = BlockReader.new(bytes)
    for source in sources {
      reader.read_file()
      if reader.file() != source { return false }
    }

    reader.finish()
    true
  } catch _ {
    false
  }
}

fn encode(sources: [List<u8>], kin: [Kin]) -> List<u8> {
  var scanner = Scanner.new(), planner = Planner.new(), spacing = SpacingWriter.new()
  var comments = CommentWriter.new(), checksum = u32(0)
  var starts = List<Size>()
  bases = Set.of(kin.filter_map(one => one.base))
  for index, source in sources {
    Kin { is_twin, base } = kin[index]
    checksum = crc.crc32(checksum, source)
    scanner.scan(source)
    stretches = base.map(earlier => {
      (start, kept) = (starts[earlier], planner.file_at(starts[earlier]))
      unchanged.stretches(
        Attempt { start, tokens: kept, layout: spacing.gaps[start..][..kept.size] },
        Attempt {
          start: planner.tokens().size,
          tokens: scanner.file_tokens(),
          layout: scanner.file_gaps(),
        },
      )
    })

    written =
      planner.add_file(scanner.file_tokens(), scanner.words.words.count(), is_twin, stretches)
    starts.push(planner.file_start)
    gap_words = scanner.gap_words.words
    spacing.add_file(scanner.file_gaps(), planner.tokens(), planner.file_copies, gap_words)
    planner.end_file(written, bases.has(index))
    comments.add_file(scanner.comments)
  }

  var output: List<u8> = [0]
  for list in word_lists(scanner) {
    cursor.put_length_prefixed(edit output, phrases.encode(list))
  }

  for stream in [planner.finish(), spacing.finish(), comments.finish()] {
    cursor.put_length_prefixed(edit output, stream)
  }

  output.put_le32(checksum)
  output.shrink_to_fit()
  output
}

// Returns the names, the literals, the gaps and the comments.
fn word_lists(scanner: Scanner) -> List<List<[u8]>> {
  var names = List<[u8]>(), literals = List<[u8]>()
  for head in scanner.words.words.heads[first_literal..] {
    edit list = if is_name(head.id) { names } else { literals }
    list.push(scanner.words.words.text_of(head.id))
  }

  [names, literals, scanner.gap_words.words.texts()[1..], scanner.comment_words.words.texts()[1..]]
}

// Reads a block's files in order.
pub type BlockReader {
  pub readonly section_sizes: List<Size>,
  pub readonly tokens: TokenReader,
  pub readonly spacing: SpacingReader,
  pub readonly joiner: Joiner,
  checksum: u32 = 0,
  wanted_checksum: u32,
  room: Budget,  // for the tokens and the text
}
  claim @spacing.word_count == @joiner.gap_words.count()

const section_count = 7

pub fn BlockReader.new(input: [u8], room: Budget = budget.unlimited) -> BlockReader fails Damage {
  claim never panics except [counter.add, dictionary.run_out_of_ids, prefix_code.miss_a_rebuild]

  body = input.strip_prefix([0]) else fail Damage.bad_number
  var fields = cursor.new(body), sections = List<[u8]>()
  wanted_checksum = {
    for _ in 0..section_count { sections.push(fields.length_prefixed()) }
    fields.le32()
  } catch _ {
    fail Damage.cut_short
  }

  if not fields.is_at_end() { fail Damage.extra_bytes }

  [names, literals, gap_words, comment_words, token_stream, spacing, comments] =
    sections else panic("every section has been read")
  var left = room
  token_reader = TokenReader.new(
    token_stream,
    phrases.decode_within(names, edit left),
    phrases.decode_within(literals, edit left),
  )
  joiner = Joiner.new(
    phrases.decode_within(gap_words, edit left),
    phrases.decode_within(comment_words, edit left),
    comments,
  )
  BlockReader {
    section_sizes: sections.map(section => section.size),
    tokens: token_reader,
    spacing: SpacingReader.new(spacing, joiner.gap_words),
    joiner,
    wanted_checksum,
    room: left,
  }
}

pub fn BlockReader.read_file(edit self) fails Damage {
  claim never panics except [counter.add, dictionary.run_out_of_ids, prefix_code.miss_a_rebuild]

  @tokens.read_file(@joiner.after_text(@room))
  left = @tokens.after_tokens(@room)
  @spacing.read_file(@tokens.tokens(), @tokens.start, @tokens.copies, @joiner.gap_words, left)
  file = @tokens.file()
  @joiner.join(file, @spacing.gaps[@tokens.start..][..file.size], @tokens.words, left)
  @checksum = crc.crc32(@checksum, @file())
}

// The latest file's contents. They may be wrong, unless `finish` goes on to succeed.
pub fn BlockReader.file(self) -> [u8] { @joiner.file() }

pub fn BlockReader.finish(self) fails Damage {
  claim never panics

  @tokens.finish()
  @spacing.finish()
  @joiner.finish()
  if @checksum != @wanted_checksum { fail Damage.wrong_files }
}

// Reads a block whole, as the plain streams that reports are made from.
pub fn unpack(input: [u8], names: [[u8]], room: Budget = budget.unlimited) -> Unpacked
    fails Damage {
  // No block, however it was made, gets a copy past the reader that isn't one to one.
  tested claim if succeeds {
    every repeat in result.copies {
      shapes.is_renaming(result.streams.tokens, repeat.from, repeat.to, repeat.length)
    }
  }

  // Half is for the reader, and half for the files that it has finished with.
  var left = room.share(2)
  var reader = BlockReader.new(input, left), files = List<File>(), copies = List<RenamedCopy>()
  var all = Streams {}, origins = List<Size>()  // where each of the reader's tokens is in `all`
  for name in names {
    reader.read_file()
    left =
      left.after(reader.file().size).after(reader.tokens.file().size, budget.per_unpacked_token)
    files.push(File { name, contents: reader.file() })
    origins.truncate(reader.tokens.start)
    for offset in 0..reader.tokens.file().size { origins.push(all.tokens.size + offset) }
    for repeat in reader.tokens.copies {
      copies.push(RenamedCopy { ..repeat, from: origins[repeat.from], to: origins[repeat.to] })
    }

    all.tokens.extend(reader.tokens.file())
    all.gaps.extend(reader.spacing.gaps[reader.tokens.start..origins.size])
  }

  reader.finish()
  words = copies_of(reader.tokens.words)
  all.comments = reader.joiner.comments
  all.words = Vocabulary {
    literals: copy words[first_literal..],
    names: words,
    gaps: copies_of(reader.joiner.gap_words),
    comments: copies_of(reader.joiner.comment_words),
  }

  Unpacked { files, streams: all, copies, section_sizes: [Size(0)].list() + reader.section_sizes }
}

fn copies_of(words: dictionary.Words) -> List<List<u8>> { words.texts().map(text => copy text) }
