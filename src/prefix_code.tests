// `repeats` says how often each symbol is used.
fn trained(repeats: [(Symbol, u16)]) -> Code {
  var code = Code.new()
  for (symbol, times) in repeats {
    for _ in 0..=Int(times) {
      if code.count(symbol, code.patterns[symbol] == 0) { code.rebuild() }
    }
  }

  code
}

fn expect_sound(code: Code) {
  var room = 0
  for symbol, pattern in code.patterns {
    length = length_of(pattern)
    if length == 0 { continue }
    room += all_room >> length

    // Whatever bits follow the pattern, it reads back.
    bits = u64(value_of(pattern)) << (64 - length)
    for after in [0, u64.max_value() >> length] {
      entry = code.entry_at(bits | after)
      expect value_of(entry) == symbol and length_of(entry) == length
    }
  }

  expect room == all_room and code.patterns[escape] != 0
}

test "a new code has only the escape, which takes no bits" {
  expect Code.new().entry_at(each(0, u64.max_value())) == escape << 4
}

test "a code, worked by hand" {
  var code = Code.new()
  for symbol in "aaaaaaaabbbbccc".bytes { _ = code.count(symbol, code.patterns[symbol] == 0) }
  code.rebuild()
  expect [Int('a'), Int('b'), Int('c'), escape].map(symbol => length_of(code.patterns[symbol]))
    == [1, 2, 3, 3]
}

test "every pattern reads back, and none is unused" (repeats: List<(Symbol, u8)>, last: u16) {
  expect_sound(
    trained(repeats.map(((symbol, times)) => (symbol, u16(times))) + [(0, 3), (7, last)])
  )
}

test "all the symbols fit, however they're weighted" {
  heavy = u16(each(0, 1, 700, 60_000))
  light = u16(each(0, 1))
  all = List.filled_by(256, symbol => (u8(symbol), light))
  var code = trained(all + [(9, heavy), (9, heavy)])
  code.rebuild()
  expect_sound(code)
}
