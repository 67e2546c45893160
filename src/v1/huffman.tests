type Weights = List<u32> where it.size >= 2

fn expect_round_trip(code: Code) {
  var writer = Output.new()
  for symbol in 0..code.lengths.size { code.write(symbol, edit writer) }
  bytes = writer.finish()

  var reader = bits.reader(bytes)
  for symbol in 0..code.lengths.size { expect code.read(edit reader) == symbol }
  expect reader.position == code.lengths.sum(length => Int(length))
}

test "a code, worked by hand" {
  code = Code.new([1, 40, 1, 10])
  expect code.lengths == [3, 1, 3, 2] and code.patterns == [0b110, 0b0, 0b111, 0b10]
}

test "every symbol reads back, and no pattern is unused" (weights: Weights) {
  code = Code.new(weights.map(weight => Int(weight)))
  expect_round_trip(code)
  expect code.lengths.sum(length => 1 << (max_bits - length)) == 1 << max_bits
}

test "the weights that make the deepest tree still fit" {
  var weights: List<Int> = [1, 1]
  for i in 2..80 { weights.push(weights[i - 1] + weights[i - 2]) }
  expect_round_trip(Code.new(weights))
}

test "reading past the end fails" {
  var reader = bits.reader([])
  expect Code.new([1, 1]).read(edit reader) fails Damage.cut_short
}
