fn run(first: Int, count: Size) -> List<Id> { List.filled_by(count, i => u32(first + i)) }

fn encoded(files: [List<Id>]) -> List<u8> {
  var writer = CommentWriter.new()
  for comments in files { writer.add_file(comments) }
  writer.finish()
}

fn decoded(bytes: [u8], count: Size, end: Size) -> List<Id> {
  var reader = CommentReader.new(bytes), comments = List<Id>()
  for _ in 0..count { comments.push(reader.read(end)) }
  reader.finish()
  comments
}

test "any runs come back, even those that go on into new comments" (drawn: List<List<(u8, u8)>>) {
  var end = 1, files = List<List<Id>>()
  for runs in drawn.first_items(4) {
    var comments = List<Id>()
    for (pick, count) in runs.first_items(4) {
      first = 1 + Int(pick) % end
      comments.append(run(first, count))
      end = max(end, first + count)
    }

    files.push(comments)
  }

  all = files.flatten()
  expect decoded(encoded(files), all.size, end) == all
}

test "comments that come again take a few bytes, however many they are" {
  all = run(1, each(100, 5000))
  expect encoded([all, all]).size <= encoded([all]).size + 8
}

test "a run can't go past the last comment, or be left unfinished" {
  bytes = encoded([run(1, 100), run(1, 100)])
  expect decoded(bytes, 200, 101) succeeds
  expect decoded(bytes, 199, 101) fails Damage.bad_number

  var forger = CommentWriter.new()
  forger.add_file([1, run_mark])
  forger.writer.write(number_field(length_context, 0))
  expect decoded(forger.finish(), 2, 2) fails Damage.bad_number
}
