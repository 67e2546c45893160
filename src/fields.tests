test "numbers read back, and each takes exactly its price" (numbers: List<(Size, u32)>) {
  var writer = Writer.new([8, 8]), prices = List<Int>()
  for index, (amount, word) in numbers {
    fields = [number_field(0, amount), number_field(1, word, :word)]
    prices.push(fields.sum(field => writer.price(field)))
    for field in fields { writer.write(field) }
    if index % 3 == 0 { writer.adapt() }
  }

  bytes = writer.finish()
  var reader = Reader.new([8, 8], bytes)
  for index, (amount, word) in numbers {
    start = reader.position
    expect reader.number(0, amount + 1) == amount and reader.number(1, 1 << 32, :word) == word
    expect reader.position - start == prices[index]
    if index % 3 == 0 { reader.adapt() }
  }

  reader.finish()
}

test "a symbol gets cheaper with use in its own context, but only when the codes adapt" {
  var writer = Writer.new([8, 4])
  for _ in 0..100 { writer.write(Field { context: 0, symbol: 9 }) }
  expect writer.price(Field { context: 0, symbol: 9 }) == 8

  writer.adapt()
  expect writer.price(Field { context: 0, symbol: 9 }) == 1
  expect writer.price(Field { context: 0, symbol: 5 }) == 9
  expect writer.price(Field { context: 1, symbol: 9 }) == 4
}

test "a number that's too large is refused" {
  var writer = Writer.new([8])
  writer.write(each(number_field(0, 100), Field { context: 0, symbol: 255 }))
  bytes = writer.finish()
  var reader = Reader.new([8], bytes)
  expect reader.number(0, 100) fails Damage.bad_number
}

test "input of the wrong length is refused" {
  var reader = Reader.new([8], "a")
  expect reader.finish() fails Damage.extra_bytes
  expect reader.symbol(0) == 'a'
  reader.finish()
  _ = reader.symbol(0)
  expect reader.adapt() fails Damage.cut_short
  expect reader.finish() fails Damage.cut_short
}

test "a symbol that suddenly becomes common soon gets a pattern" {
  var writer = Writer.new([8])
  for symbol in List.filled(4100, u8(0)) + List.filled(150, u8(1)) {
    writer.write(Field { context: 0, symbol })
    writer.adapt()
  }

  expect writer.price(Field { context: 0, symbol: 1 }) < 8
}
