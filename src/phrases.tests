// Checks the round trip, and returns the list's size.
fn coded_size(words: [List<u8>]) -> Size {
  bytes = encode(words.map(word => word[..]))
  read = decode(bytes)
  expect List.filled_by(read.count() - 1, index => copy read.text_of(u32(index + 1))) == words
  bytes.size
}

test "any words read back" (words: List<List<u8>>) { _ = coded_size(words) }

test "any text reads back from pieces" (words: List<Text>) {
  _ = coded_size(words.map(word => word.bytes.replace("\0", "a1")))
}

test "pieces, worked by hand" {
  word = "# sumOf_all2 10".bytes
  var ends: List<Size> = [0]
  for i in 0..7 { ends.push(piece_end(word, ends[i])) }
  expect ends == [0, 1, 5, 7, 11, 12, 15, 15]
}

test "a sorted list of file names takes about a byte for each" {
  words = List.filled_by(2000, i => copy "ex_{i / 100}/student_{(i % 100).zero_pad(4)}.toy".bytes)
  expect coded_size(words) < 2400
}

test "a list that's cut short or extended is refused" {
  bytes = encode(["sum_even".bytes, "sum_odd".bytes])
  for size in 1..bytes.size { expect decode(bytes[..size]) fails Damage.cut_short }
  expect decode(bytes + [0]) fails Damage.extra_bytes
  expect decode([2]) fails Damage.bad_number
}

test "any bytes are refused or read, without a panic" (input: List<u8>, count: u8) {
  _ = decode([by_pieces, count % 8].list() + input) catch _ { return }
}
