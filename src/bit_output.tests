test "it writes what the library's writer would" (fields: List<(Int, u8)>) {
  var output = Output.new(), writer = bits.Writer.new()
  for (value, count) in fields {
    output.put(value, count % 33)
    writer.put(value, count % 33)
  }

  expect output.finish() == writer.finish()
}
