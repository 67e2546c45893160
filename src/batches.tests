test "batches end between folders where they can" {
  names = ["a/1", "b/1", "b/2", "c/x/1", "c/y/1", "d", "e", "f", "g", "h", "i"]
  expect batches_of(names.map(name => copy name.bytes), Sizes { fewest_files: 2, most_files: 4 })
      .map(batch => (batch.end, batch.is_whole))
    == [(3, true), (5, true), (9, false), (11, false)]
}
