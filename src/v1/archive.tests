import ../fixtures { forged, named, named_texts, sample_files }
import ../samples { Fragment, source_of }

test "any files come back exactly" (files: List<File>) {
  expect unpack(encode(files)).files == files
}

test "programs come back exactly, valid or not" (sources: List<List<Fragment>>) {
  files = named(sources.map(source => source_of(source)))
  expect unpack(encode(files)).files == files
}

test "no files, and empty ones" {
  files = named(List.filled(each(0, 1, 3), List<u8>()))
  expect unpack(pack(files)).files == files
}

test "a renamed program costs its new names and a few bytes" {
  alone = pack(named_texts([samples.total])).size
  both = pack(named_texts([samples.total, samples.renamed_total])).size
  expect both - alone <= "1.toy evens xs acc x ".size + 8
}

test "a change to any byte is refused, and so is an archive that's cut short or extended" {
  bytes = pack(sample_files())
  for at in 0..bytes.size {
    var changed = copy bytes
    changed[at] ^= 1 << (at % 8)
    expect unpack(changed) fails :not_archive | :bad_checksum
    expect unpack(bytes[..at]) fails :not_archive | :bad_checksum
  }

  expect unpack(bytes + [0]) fails :bad_checksum
}

test "a forged archive is refused or has the same contents" (changes: List<(u16, u8)>) {
  unpacked = unpack(forged(encode(sample_files()), changes)) catch _ { return }
  expect unpacked.files.map(file => file.contents) == sample_files().map(file => file.contents)
}
