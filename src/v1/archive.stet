// Unpacks an archive of the first format, which is:
//
//   4 bytes    "NSK" and the format's version, 1
//   a varint   the number of tokens
//   sections   each of `Section` in order, with its length before it as a varint
//   4 bytes    the CRC-32 of the files' contents, lowest byte first
//   4 bytes    the CRC-32 of all the archive's bytes before these
import crc
import cursor
import parallel
import ./comments
import ../damage { Damage }
import ./spacing
import ../streams { Streams, Words }
import ./token_stream
import ./transcript { Totals }
import ../unpacked { File, Section, Unpacked, is_sealed }
import ../word_lists

pub const magic = "NSK\u{1}"

fn checksum_of(files: [File]) -> u32 {
  var checksum = u32(0)
  for file in files { checksum = crc.crc32(checksum, file.contents) }
  checksum
}

data Frame { token_count: Size, sections: List<[u8]>, checksum: u32 }

fn read_frame(input: [u8]) -> Frame {
  body = input.strip_prefix(magic) else fail Damage.not_archive
  if not is_sealed(input) { fail Damage.bad_checksum }

  var fields = cursor.new(body), sections = List<[u8]>()
  frame = {
    token_count = fields.varint_size()
    for _ in Section.all { sections.push(fields.length_prefixed()) }
    checksum = fields.le32()
    _ = fields.le32()
    Frame { token_count, sections, checksum }
  } catch _ {
    fail Damage.cut_short
  }

  if not fields.is_at_end() { fail Damage.extra_bytes }
  frame
}

fn Frame.section(self, section: Section) -> [u8] { @sections[Int(section)] }

pub fn unpack(input: [u8]) -> Unpacked fails Damage {
  // Nothing is unpacked from an archive whose checksum is wrong.
  claim if succeeds { is_sealed(input) }

  frame = read_frame(input)
  lists =
    parallel.map(frame.sections[..Int(Section.comment_words)], bytes => word_lists.decode(bytes))
  [file_names, names, literals, gap_words] = lists else panic("four lists come before the comments")
  totals = Totals { tokens: frame.token_count, names: names.size, literals: literals.size }

  // The text of the comments is the slowest list to read, and these streams don't need it.
  (comment_words, (tokens, copies, gaps)) = parallel.both_complete(
    () => word_lists.decode(frame.section(:comment_words)),
    () => {
      token_stream.Decoded { tokens, copies } = token_stream.decode(frame.section(:tokens), totals)
      gaps = spacing.decode(frame.section(:spacing), tokens, copies, gap_words)
      (tokens, copies, gaps)
    },
  )

  words = Words { names, literals, gaps: gap_words, comments: comment_words }
  used_comments = comments.decode(frame.section(:comments), gaps, copies, words)
  parts = Streams { words, tokens, gaps, comments: used_comments }

  contents = parts.join()
  if contents.size != file_names.size { fail Damage.wrong_files }
  var files = List<File>()
  for index, bytes in take contents {
    files.push(File { name: file_names[index], contents: bytes })
  }

  if checksum_of(files) != frame.checksum { fail Damage.wrong_files }

  Unpacked { files, streams: parts, copies, section_sizes: frame.sections.map(bytes => bytes.size) }
}
