// Packs files into an archive, and unpacks them. An archive is:
//
//   4 bytes    "NSK" and the format's version, 1
//   a varint   the number of tokens
//   sections   each of `Section` in order, with its length before it as a varint
//   4 bytes    the CRC-32 of the files' contents, lowest byte first
//   4 bytes    the CRC-32 of all the archive's bytes before these
import crc
import cursor
import leb128
import parallel
import ./comments
import ./damage { Damage }
import ./spacing
import ./streams { Splitter, Streams, Words }
import ./token_stream
import ./transcript { RenamedCopy, Totals }
import ./word_lists

const magic = "NSK\u{1}"

pub data File { name: List<u8>, contents: List<u8> }

pub table Section | title: Str {
  file_names      | "file names"
  names           | "names"
  literals        | "literals"
  gap_words       | "distinct gaps"
  comment_words   | "comment text"
  tokens          | "tokens and copies"
  spacing         | "spacing"
  comments        | "comment order"
}

// All that an archive holds.
pub data Unpacked {
  files: List<File>,
  streams: Streams,
  copies: List<RenamedCopy>,
  section_sizes: List<Size>,
}

pub fn pack(files: [File]) -> List<u8> {
  // People delete what they've packed, so no archive is returned until it has been read back.
  claim gives_back(result, files)

  bytes = encode(files)
  if not gives_back(bytes, files) { panic("the archive doesn't give back the files") }
  bytes
}

fn gives_back(bytes: [u8], files: [File]) -> Bool {
  unpacked = unpack(bytes) catch _ { return false }
  unpacked.files == files
}

fn encode(files: [File]) -> List<u8> {
  var splitter = Splitter.new()
  for file in files { splitter.add_file(file.contents) }
  parts = splitter.finish()

  token_stream.Encoded { bytes: token_bytes, copies } =
    token_stream.encode(parts.tokens, Totals.of(parts))
  sections = parallel.map(Section.all, section => match section {
    :file_names => word_lists.encode(files.map(file => file.name))
    :names => word_lists.encode(parts.words.names)
    :literals => word_lists.encode(parts.words.literals)
    :gap_words => word_lists.encode(parts.words.gaps)
    :comment_words => word_lists.encode(parts.words.comments)
    :tokens => token_bytes
    :spacing => spacing.encode(parts.gaps, parts.tokens, copies, parts.words.gaps)
    :comments => comments.encode(parts.comments, parts.gaps, copies, parts.words)
  })

  var output = copy magic.bytes
  leb128.put(edit output, u64(parts.tokens.size))
  for section in sections { cursor.put_length_prefixed(edit output, section) }
  output.put_le32(checksum_of(files))
  output.put_le32(crc.crc32(0, output))
  output
}

fn checksum_of(files: [File]) -> u32 {
  var checksum = u32(0)
  for file in files { checksum = crc.crc32(checksum, file.contents) }
  checksum
}

// Whether the last four bytes are the checksum of the others.
fn is_sealed(input: [u8]) -> Bool {
  input.size >= 4 and input.le32(input.size - 4) == crc.crc32(0, input[..input.size - 4])
}

data Frame { token_count: Size, sections: List<[u8]>, checksum: u32 }

fn read_frame(input: [u8]) -> Frame {
  body = input.strip_prefix(magic) else fail Damage.not_archive
  if not is_sealed(input) { fail Damage.bad_checksum }

  var fields = cursor.new(body), sections = List<[u8]>()
  frame = {
    token_count = fields.varint_size()
    for _ in Section.all { sections.push(fields.length_prefixed()) }
    checksum = fields.le32()
    _ = fields.le32()
    Frame { token_count, sections, checksum }
  } catch _ {
    fail Damage.cut_short
  }

  if not fields.is_at_end() { fail Damage.extra_bytes }
  frame
}

fn Frame.section(self, section: Section) -> [u8] { @sections[Int(section)] }

pub fn unpack(input: [u8]) -> Unpacked fails Damage {
  // Nothing is unpacked from an archive whose checksum is wrong.
  claim if succeeds { is_sealed(input) }

  frame = read_frame(input)
  file_names = word_lists.decode(frame.section(:file_names))
  words = Words {
    names: word_lists.decode(frame.section(:names)),
    literals: word_lists.decode(frame.section(:literals)),
    gaps: word_lists.decode(frame.section(:gap_words)),
    comments: word_lists.decode(frame.section(:comment_words)),
  }

  totals = Totals {
    tokens: frame.token_count,
    names: words.names.size,
    literals: words.literals.size,
  }

  token_stream.Decoded { tokens, copies } = token_stream.decode(frame.section(:tokens), totals)
  gaps = spacing.decode(frame.section(:spacing), tokens, copies, words.gaps)
  used_comments = comments.decode(frame.section(:comments), gaps, copies, words)
  parts = Streams { words, tokens, gaps, comments: used_comments }

  contents = parts.join()
  if contents.size != file_names.size { fail Damage.wrong_files }
  var files = List<File>()
  for index, bytes in take contents {
    files.push(File { name: file_names[index], contents: bytes })
  }

  if checksum_of(files) != frame.checksum { fail Damage.wrong_files }

  Unpacked { files, streams: parts, copies, section_sizes: frame.sections.map(bytes => bytes.size) }
}
