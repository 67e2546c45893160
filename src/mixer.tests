import ./range_coder { Reader, Writer }

// Codes each number in the context of the one before, and in no context.
fn code_all<C: Coder>(edit coder: C, wanted: [u32], end: Size) -> List<u32> {
  var model = new<2>(wanted.size, 1), previous = 0
  wanted.map(number => {
    model.begin([hash(0, previous), 0], 0)
    previous = model.code_number(edit coder, number, end)
    u32(previous)
  })
}

fn written(numbers: [u32], end: Size) -> List<u8> {
  var writer = Writer.new()
  _ = code_all(edit writer, numbers, end)
  writer.finish()
}

test "the curve is the logistic function, and log_odds undoes it" {
  expect chances[0] > 0 and chances[max_odds] == 32_768 and chances.is_sorted()
  expect chances[max_odds + 256] == 47_910  // 65,536 / (1 + 1/e)
  expect log_odds[47_900 >> 4] == 256  // It rounds up from the middle of each run of 16 chances.
}

test "numbers read back" (numbers: List<u32>) {
  end = Int(numbers.max() else 0) + 1
  bytes = written(numbers, end)
  var reader = Reader.new(bytes)
  expect code_all(edit reader, List.filled(numbers.size, u32(0)), end) == numbers
  reader.finish()
}

test "it learns a pattern that only one context shows" {
  expect written(List.filled_by(5000, i => u32(i * 7 % 20)), 20).size < 50
}

test "a number that's too large is refused" {
  bytes = written([5], 6)
  var reader = Reader.new(bytes)
  expect code_all(edit reader, [0], 5) fails Damage.bad_number
}
