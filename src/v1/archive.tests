import ../samples { Fragment, source_of }

fn named(sources: [List<u8>]) -> List<File> {
  List.filled_by(sources.size, i => File { name: copy "{i}.toy".bytes, contents: sources[i] })
}

fn named_texts(sources: [Text]) -> List<File> { named(sources.map(text => copy text.bytes)) }

fn sample_files() -> List<File> {
  named_texts([samples.total, "", samples.renamed_total, "\0\u{1}"])
}

test "any files come back exactly" (files: List<File>) {
  expect unpack(encode(files)).files == files
}

test "programs come back exactly, valid or not" (sources: List<List<Fragment>>) {
  files = named(sources.map(source => source_of(source)))
  expect unpack(encode(files)).files == files
}

test "no files, and empty ones" {
  files = named(List.filled(each(0, 1, 3), List<u8>()))
  expect unpack(pack(files)).files == files
}

test "a renamed program costs its new names and a few bytes" {
  alone = pack(named_texts([samples.total])).size
  both = pack(named_texts([samples.total, samples.renamed_total])).size
  expect both - alone <= "1.toy evens xs acc x ".size + 8
}

test "a change to any byte is refused, and so is an archive that's cut short or extended" {
  bytes = pack(sample_files())
  for at in 0..bytes.size {
    var changed = copy bytes
    changed[at] ^= 1 << (at % 8)
    expect unpack(changed) fails :not_archive | :bad_checksum
    expect unpack(bytes[..at]) fails :not_archive | :bad_checksum
  }

  expect unpack(bytes + [0]) fails :bad_checksum
}

// This gets past the archive's own checksum, as a forger would, and so reaches the decoders.
test "a forged archive is refused or has the same contents" (changes: List<(u16, u8)>) {
  var bytes = encode(sample_files())
  bytes.truncate(bytes.size - 4)
  for (place, byte) in changes.first_items(3) { bytes[Int(place) % bytes.size] = byte }
  bytes.put_le32(crc.crc32(0, bytes))

  unpacked = unpack(bytes) catch _ { return }
  expect unpacked.files.map(file => file.contents) == sample_files().map(file => file.contents)
}
