test "numbers read back, and each takes exactly its price" (numbers: List<Size>) {
  families = [number_family(numbers.max() else 0)]
  var book = Codebook.new(families), writer = Output.new(), prices = List<Int>()
  for index, number in numbers {
    prices.push(book.price(number_field(0, number)))
    book.write(number_field(0, number), edit writer)
    if index % 8 == 0 { book.rebuild() }
  }

  bytes = writer.finish()
  var reader = bits.reader(bytes)
  book = Codebook.new(families)
  for index, number in numbers {
    start = reader.position
    expect book.read_number(0, number + 1, edit reader) == number
    expect reader.position - start == prices[index]
    if index % 8 == 0 { book.rebuild() }
  }
}

test "a symbol gets cheaper with use, in its family's other contexts too, but only at a rebuild" {
  var book = Codebook.new([Family { context_count: 2, symbol_count: 64 }])
  var writer = Output.new()
  for _ in 0..100 { book.write(Field { context: 0, symbol: 9 }, edit writer) }
  expect book.price(Field { context: 0, symbol: 9 }) == 6

  book.rebuild()
  expect book.price(Field { context: each(0, 1), symbol: 9 }) == 1
}

test "a number that's too large is refused" {
  var book = Codebook.new([number_family(100)]), writer = Output.new()
  book.write(number_field(0, 100), edit writer)
  bytes = writer.finish()
  var reader = bits.reader(bytes)
  expect book.read_number(0, 100, edit reader) fails Damage.bad_number
}
