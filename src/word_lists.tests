import random

test "any words read back" (words: List<List<u8>>) { expect decode(encode(words)) == words }

test "empty words, and the bytes that need escapes" {
  words: List<List<u8>> = [[], [0], [1], [1, 0, 2, 1, 1], []]
  expect decode(encode(words)) == words
  expect encode([]) == []
}

test "a sorted list of file names takes about a byte for each" {
  words = List.filled_by(300, i => copy "exercise_3/student_{i.zero_pad(4)}.toy".bytes)
  bytes = encode(words)
  expect decode(bytes) == words and bytes.size < 450
}

test "noise is stored as it is" {
  var rng = random.new(1)
  word = rng.bytes(2000)
  bytes = encode([word])
  expect decode(bytes) == [word] and bytes.size == joined([word]).size + 4
}

test "a list that's cut short is refused" {
  bytes = encode([copy "abababababababababababab".bytes])
  for size in 1..bytes.size { expect decode(bytes[..size]) fails Damage.cut_short }
  expect decode([1, 1, 'a']) fails Damage.cut_short
  expect decode([3, 3, escape, 3, 0]) fails Damage.bad_number
}

test "any bytes are refused or read, without a panic" (input: List<u8>) {
  _ = decode(input) catch _ { return }
}
