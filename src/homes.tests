import ./samples { Change, answer, changed, results }

fn homes_of(sources: [List<u8>], parts: [List<List<u8>>]) -> List<Size?> {
  newcomers = Newcomers.of(sources.map(source => sketch_of(source)))
  newcomers.homes(parts.map(part => {
    var likeness = Likeness.new()
    for source in part { likeness.note(source, newcomers) }
    likeness
  }))
}

// An answer whose names are its student's own.
fn own_answer(exercise: Int, student: Int) -> List<u8> {
  answer(exercise, student).replace("v", "s{student}v")
}

fn class(exercise: Int) -> List<List<u8>> {
  List.filled_by(6, student => answer(exercise, student))
}

test "an answer goes to the part with its exercise, and one to a new exercise has no home" {
  expect homes_of([2, 1, 3].map(exercise => own_answer(exercise, 9)), [class(1), class(2)])
    == [1, 0, none]
}

test "an attempt goes to the one that it changes, however like it another part is" (
  change: Change,
  line: u8,
) {
  attempt = changed(own_answer(1, 9), change, line, "print(7);")
  expect homes_of([attempt], [class(1), [own_answer(1, 9)], class(1)]) == [1]
}

test "a renamed file goes to its twin, and not to those that only look like it" {
  tables = List.filled_by(3, seed => [concat(["name\n", results(40, seed)])].list())
  expect homes_of([tables[1][0].replace("name", "other")], tables) == [1]
}

test "new attempts and twins follow the one that's closest to the archive" {
  var history = [own_answer(1, 9)].list()
  for line in 0..25 {
    history.push(changed(history[line], :replace, line, "print({line});"))
  }

  sources = [history[25].replace("s9", "other")].list() + history[1..].reversed()
  expect homes_of(sources, [class(1), [history[0]]]).all(home => home == 1)
}

test "with no new files or no parts" {
  expect homes_of([], [class(1)]) == []
  expect homes_of([[], answer(1, 0)], []) == [none, none]
}
