fn written(steps: [(Bool, Chance)]) -> List<u8> {
  var writer = Writer.new()
  for (bit, chance) in steps { _ = writer.code(bit, chance) }
  writer.finish()
}

fn read_all(input: [u8], steps: [(Bool, Chance)]) -> List<Bool> {
  var reader = Reader.new(input)
  found = steps.map(((_, chance)) => reader.code(false, chance))
  reader.finish()
  found
}

test "bits read back, however wrong their chances were" (steps: List<(Bool, Chance)>) {
  expect read_all(written(steps), steps) == steps.map(((bit, _)) => bit)
}

test "likely bits take little room" {
  expect written(List.filled(100_000, (true, Chance(65_535)))).size == 1
  expect written(List.filled(800, (false, Chance(32_768)))).size == 101
}

test "input of the wrong length is refused" {
  steps = List.filled(80, (false, Chance(32_768)))
  bytes = written(steps)
  expect read_all(bytes[..bytes.size - 1], steps) fails Damage.cut_short
  expect read_all(bytes + [0], steps) fails Damage.extra_bytes
}
