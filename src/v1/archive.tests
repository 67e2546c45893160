import leb128
import ../samples { Fragment, source_of }
import ../streams { Splitter }

// The program no longer writes this format. The tests do, to have old archives to open, and plain
// answers to compare with.
pub fn encode(files: [File]) -> List<u8> {
  var splitter = Splitter.new()
  for file in files { splitter.add_file(file.contents) }
  parts = splitter.finish()

  (lists, coded) =
    parallel.both_complete(() => encode_word_lists(files, parts.words), () => encode_streams(parts))

  var output = copy magic.bytes
  leb128.put(edit output, u64(parts.tokens.size))
  for section in lists + coded { cursor.put_length_prefixed(edit output, section) }
  output.put_le32(checksum_of(files))
  output.put_le32(crc.crc32(0, output))
  output
}

// Returns the sections from :file_names to :comment_words.
fn encode_word_lists(files: [File], words: Words) -> List<List<u8>> {
  [
    word_lists.encode(files.map(file => file.name)),
    word_lists.encode(words.names),
    word_lists.encode(words.literals),
    word_lists.encode(words.gaps),
    word_lists.encode(words.comments),
  ]
}

// Returns the sections from :tokens on.
fn encode_streams(parts: Streams) -> List<List<u8>> {
  encoded = token_stream.encode(parts.tokens, Totals.of(parts))
  [
    encoded.bytes,
    spacing.encode(parts.gaps, parts.tokens, encoded.copies, parts.words.gaps),
    comments.encode(parts.comments, parts.gaps, encoded.copies, parts.words),
  ]
}

fn named(sources: [List<u8>]) -> List<File> {
  List.filled_by(sources.size, i => File { name: copy "{i}.toy".bytes, contents: sources[i] })
}

fn named_texts(sources: [Text]) -> List<File> { named(sources.map(text => copy text.bytes)) }

fn sample_files() -> List<File> {
  named_texts([samples.total, "", samples.renamed_total, "\0\u{1}"])
}

test "any files come back exactly" (files: List<File>) {
  expect unpack(encode(files)).files == files
}

test "programs come back exactly, valid or not" (sources: List<List<Fragment>>) {
  files = named(sources.map(source => source_of(source)))
  expect unpack(encode(files)).files == files
}

test "no files, and empty ones" {
  files = named(List.filled(each(0, 1, 3), List<u8>()))
  expect unpack(encode(files)).files == files
}

test "a renamed program costs its new names and a few bytes" {
  alone = encode(named_texts([samples.total])).size
  both = encode(named_texts([samples.total, samples.renamed_total])).size
  expect both - alone <= "1.toy evens xs acc x ".size + 8
}

test "a change to any byte is refused, and so is an archive that's cut short or extended" {
  bytes = encode(sample_files())
  for at in 0..bytes.size {
    var changed = copy bytes
    changed[at] ^= 1 << (at % 8)
    expect unpack(changed) fails :not_archive | :bad_checksum
    expect unpack(bytes[..at]) fails :not_archive | :bad_checksum
  }

  expect unpack(bytes + [0]) fails :bad_checksum
}

// This gets past the archive's own checksum, as a forger would, and so reaches the decoders.
test "a forged archive is refused or has the same contents" (changes: List<(u16, u8)>) {
  var bytes = encode(sample_files())
  bytes.truncate(bytes.size - 4)
  for (place, byte) in changes.first_items(3) { bytes[Int(place) % bytes.size] = byte }
  bytes.put_le32(crc.crc32(0, bytes))

  unpacked = unpack(bytes) catch _ { return }
  expect unpacked.files.map(file => file.contents) == sample_files().map(file => file.contents)
}
