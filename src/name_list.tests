fn decoded(bytes: [u8], room: Budget = budget.unlimited) -> List<List<u8>> {
  var left = room
  decode_within(bytes, edit left).texts()[1..].map(name => copy name)
}

test "any names read back, with their versions apart or not" (drawn: List<List<u8>>) {
  names = drawn.map(picks => picks.map(pick => "ab/~2"[pick % 5]))
  expect decoded(encode(names.map(name => name[..]))) == names
  expect decoded(encode_apart(names.map(name => name[..]))) == names
}

test "a version's name costs a few bytes, wherever it is among a class's" {
  set_time_limit(120s)
  var names = List.filled_by(2000, i => "exercise_0{i / 500}/student_{(i % 500).zero_pad(4)}.toy")
  before = encode(names.map(name => name.bytes)).size
  at = 50 * each(0..40)
  names.insert(at + 1, "{names[at]}~2")
  expect encode(names.map(name => name.bytes)).size - before <= 25
}

test "any versions are refused or read, without a panic" (versions: List<u8>) {
  _ = decoded(encode_apart(["a".bytes, "b".bytes]) + versions.map(byte => byte % 4)) catch _ {
    return
  }
}

test "versions that share a long name count against the limit on memory" {
  names = List.filled_by(100, i => "{"a".repeat(1000)}~{i}")
  bytes = encode_apart(names.map(name => name.bytes))
  expect decoded(bytes, Budget.of(300_000)) succeeds
  expect decoded(bytes, Budget.of(100_000)) fails Damage.too_large
}
