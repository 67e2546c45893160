// Packs and unpacks an archive of the first format, which is slow, and suits files of any kind. It
// is:
//
//   4 bytes    "NSK" and the format's version, 1
//   a varint   the number of tokens
//   sections   each of `Section` in order, with its length before it as a varint
//   4 bytes    the CRC-32 of the files' contents, lowest byte first
//   4 bytes    the CRC-32 of all the archive's bytes before these
import crc
import cursor
import leb128
import parallel
import ../attempts { Lines }
import ../budget { Budget }
import ./comments
import ../damage { Damage }
import ../grammar { RenamedCopy }
import ../mixer
import ./spacing
import ../streams { Streams, Vocabulary }
import ./token_stream
import ../tokens
import ./transcript { Totals }
import ../unchanged { Attempt }
import ../unpacked { File, Section, Unpacked, is_sealed }
import ../word_lists

pub const magic = "NSK\u{1}"

pub fn pack(files: [File]) -> List<u8> {
  // People delete what they've packed, so no archive is returned until it has been read back.
  claim gives_back(result, files)

  bytes = encode(files)
  if not gives_back(bytes, files) { panic("the archive doesn't give back the files") }
  bytes
}

pub fn gives_back(bytes: [u8], files: [File]) -> Bool {
  unpacked = unpack(bytes) catch _ { return false }
  unpacked.files == files
}

fn encode(files: [File]) -> List<u8> {
  parts = streams.split(files.map(file => file.contents[..]))

  (lists, coded) = parallel.both_complete(
    () => encode_word_lists(files, parts.words),
    () => encode_streams(files, parts),
  )

  var output = copy magic.bytes
  leb128.put(edit output, u64(parts.tokens.size))
  for section in lists + coded { cursor.put_length_prefixed(edit output, section) }
  output.put_le32(checksum_of(files))
  output.put_le32(crc.crc32(0, output))
  output
}

// Returns the sections from :file_names to :comment_words.
fn encode_word_lists(files: [File], words: Vocabulary) -> List<List<u8>> {
  [
    word_lists.encode(files.map(file => file.name)),
    word_lists.encode(words.names),
    word_lists.encode(words.literals),
    word_lists.encode(words.gaps),
    word_lists.encode(words.comments),
  ]
}

// Returns the sections from :tokens on.
fn encode_streams(files: [File], parts: Streams) -> List<List<u8>> {
  encoded = token_stream.encode(parts.tokens, Totals.of(parts), stretches_in(files, parts))
  [
    encoded.bytes,
    spacing.encode(parts.gaps, parts.tokens, encoded.copies, parts.words.gaps),
    comments.encode(parts.comments, parts.gaps, encoded.copies, parts.words),
  ]
}

// Returns what each attempt has kept of the closest earlier one.
fn stretches_in(files: [File], parts: Streams) -> List<RenamedCopy> {
  all = parts.tokens
  var bounds: List<Size> = [0], found = List<RenamedCopy>()
  for at, token in all {
    if token == tokens.end_of_file { bounds.push(at + 1) }
  }

  layout = layout_of(parts)
  each_file = List.filled_by(files.size, file => {
    (start, end) = (bounds[file], bounds[file + 1])
    Attempt { start, tokens: all[start..end], layout: layout[start..end] }
  })

  for file, links in attempts.earlier_links(files.map(file => Lines.of(file.contents))) {
    base = links.first()?.file else continue
    found.append(unchanged.stretches(each_file[base], each_file[file]))
  }

  found
}

// Returns each token's gap, or if that has comments, a hash of it and them.
fn layout_of(parts: Streams) -> List<u32> {
  mark_counts = comments.mark_counts_of(parts.words)
  var layout = copy parts.gaps, next = 0
  for edit gap in layout {
    count = mark_counts[gap]
    for comment in parts.comments[next..next + count] {
      gap = u32.wrap(mixer.hash(u64(gap) << 32, comment))
    }

    next += count
  }

  layout
}

fn checksum_of(files: [File]) -> u32 {
  var checksum = u32(0)
  for file in files { checksum = crc.crc32(checksum, file.contents) }
  checksum
}

data Frame { token_count: Size, sections: List<[u8]>, checksum: u32 }

fn read_frame(input: [u8]) -> Frame {
  body = input.strip_prefix(magic) else fail Damage.not_archive
  if not is_sealed(input) { fail Damage.bad_checksum }

  var fields = cursor.new(body), sections = List<[u8]>()
  frame = {
    token_count = fields.varint_size()
    for _ in Section.all { sections.push(fields.length_prefixed()) }
    checksum = fields.le32()
    _ = fields.le32()
    Frame { token_count, sections, checksum }
  } catch _ {
    fail Damage.cut_short
  }

  if not fields.is_at_end() { fail Damage.extra_bytes }
  frame
}

fn Frame.section(self, section: Section) -> [u8] { @sections[Int(section)] }

pub fn unpack(input: [u8], room: Budget = budget.unlimited) -> Unpacked fails Damage {
  // Nothing is unpacked from an archive whose checksum is wrong.
  claim if succeeds { is_sealed(input) }

  frame = read_frame(input)

  // A token takes about this many bytes, with its shape, its symbol and its gap.
  var left = room.after(frame.token_count, 16)
  for list in frame.sections[..Int(Section.tokens)] { left = word_lists.after_text(list, left) }

  var lists = List<List<List<u8>>>()
  texts = parallel.map(frame.sections[..Int(Section.comment_words)], word_lists.decode_text)
  for text in take texts { lists.push(word_lists.words_in(text, edit left)) }
  [file_names, names, literals, gap_words] = lists else panic("four lists come before the comments")
  left = left.after(file_names.size, budget.per_file)
  totals = Totals { tokens: frame.token_count, names: names.size, literals: literals.size }

  // The text of the comments is the slowest list to read, and these streams don't need it.
  (comment_text, (tokens, copies, gaps)) = parallel.both_complete(
    () => word_lists.decode_text(frame.section(:comment_words)),
    () => {
      token_stream.Decoded { tokens, copies } = token_stream.decode(frame.section(:tokens), totals)
      gaps = spacing.decode(frame.section(:spacing), tokens, copies, gap_words)
      (tokens, copies, gaps)
    },
  )

  comment_words = word_lists.words_in(comment_text, edit left)
  words = Vocabulary { names, literals, gaps: gap_words, comments: comment_words }
  left = comments.after_marks(gaps, words, left.after(copies.size, budget.per_copy))
  used_comments = comments.decode(frame.section(:comments), gaps, copies, words)
  parts = Streams { words, tokens, gaps, comments: used_comments }

  room_taken = parts.after_joining(left).taken_since(room)
  contents = parts.join()
  if contents.size != file_names.size { fail Damage.wrong_files }
  var files = List<File>()
  for index, bytes in take contents {
    files.push(File { name: file_names[index], contents: bytes })
  }

  if checksum_of(files) != frame.checksum { fail Damage.wrong_files }

  section_sizes: List<Size> = frame.sections.map(bytes => bytes.size)
  Unpacked { files, streams: parts, copies, section_sizes, room_taken }
}
