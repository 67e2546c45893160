// Builds files and archives for the tests, and reads them back. The texts are in samples.tests.
import crc
import ./archive
import ./packer
import ./samples
import ./sizing { Sizes }
import ./unpacked { File }

pub fn file(name: Str, contents: [u8]) -> File { File { name: copy name.bytes, contents } }

// Names the sources 0.toy, 1.toy and so on.
pub fn named(sources: [List<u8>]) -> List<File> {
  List.filled_by(sources.size, i => file("{i}.toy", sources[i]))
}

pub fn named_texts(sources: [Text]) -> List<File> { named(sources.map(text => copy text.bytes)) }

pub fn sample_files() -> List<File> {
  named_texts([samples.total, "", samples.renamed_total, "\0\u{1}"])
}

// A folder, such as e1, with just enough answers to count as alike.
pub fn exercise(number: Int) -> List<File> {
  List.filled_by(64, i => file("e{number}/{i.zero_pad(2)}", samples.answer(number, i, 12)))
}

// With these, any files count as alike, and so go in blocks.
const always_alike = Sizes { fewest_alike: 0, novel_eighths: 8 }

// The ways to pack a few files, which would otherwise get the first format. In those with many
// parts, only twins and attempts share one.
pub table Way        | sizes: Sizes {
  first_format       | Sizes {}
  first_format_parts | Sizes { block_bytes: 0, unlike_bytes: 0 }
  one_block          | always_alike
  many_blocks        | Sizes { ..always_alike, block_bytes: 0 }
}

pub fn Way.pack(self, files: [File]) -> List<u8> { pack_files(files, @sizes) }

pub fn pack_files(files: [File], sizes: Sizes = Sizes {}) -> List<u8> {
  packer.pack(files.map(one => copy one.name), sizes, index => copy files[index].contents).bytes
}

// Returns an archive's files, in order.
pub fn files_in(bytes: [u8]) -> List<File> {
  opened = archive.open(bytes)
  var files = opened.names().map(name => File { name, contents: [] })
  for part in 0..opened.part_count() {
    opened.each_file(part, opened.room, (index, contents) => { files[index].contents = contents })
  }

  files
}

// Sets up to three bytes. This gets past the archive's own checksum, as a forger would, and so
// reaches the decoders.
pub fn forged(take bytes: List<u8>, changes: [(u16, u8)]) -> List<u8> {
  bytes.truncate(bytes.size - 4)
  for (place, byte) in changes.first_items(3) { bytes[Int(place) % bytes.size] = byte }
  bytes.put_le32(crc.crc32(0, bytes))
  bytes
}
