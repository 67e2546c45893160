import random
import ./samples { Change, Ending, answer, changed, results, with_endings }

fn lines_of(sources: [List<u8>]) -> List<Lines> { sources.map(source => Lines.of(source)) }

test "a change to one line is found, in a file of any length" (
  change: Change,
  line: u16,
  count: u8,
  seed: u8,
) {
  first = results(30 + Int(count), seed)
  expect earlier_links(lines_of([first, changed(first, change, line, "print(7);")]))
    == [[], [Link { changes: 1, file: 0 }]]
}

test "so is one among lines that end in any way" (
  endings: [Ending; 2],
  change: Change,
  line: u8,
  seed: u8,
) {
  first = results(60, seed)
  sources = [first, changed(first, change, line, "print(7);")]
  expect earlier_links(lines_of(sources.map(source => with_endings(source, endings))))
    == [[], [Link { changes: 1, file: 0 }]]
}

test "so is one beside a line that's most of the file" (change: Change, line: u8) {
  first = results(10, 1) + results(500, 2).replace("\n", ",")
  expect earlier_links(lines_of([first, changed(first, change, line % 10, "print(7);")]))[1].size
    == 1
}

test "files aren't linked for sharing a few short lines, or the same lines in another order" {
  header = results(10, 1)
  payloads = List.filled_by(20, seed => header + results(500, seed).replace("\n", ","))
  expect earlier_links(lines_of(payloads)).flatten() == []

  table = results(300, 1)
  var rng = random.new(1), lines = table.split('\n').list()
  rankings = List.filled_by(20, _ => {
    rng.shuffle(edit lines)
    lines.join("\n")
  })

  expect earlier_links(lines_of(rankings)).flatten() == []
  expect earlier_links(lines_of(List.filled_by(20, i => answer(i, 0)))).flatten() == []
}

test "each file is placed once, after its base" (files: List<(u8, u8)>) {
  sources = files.map(((seed, line)) => changed(results(40, seed % 3), :replace, line, "x"))
  order = arranged(lines_of(sources))
  expect order.map(placed => placed.file).sorted() == List.filled_by(files.size, i => i)
  for place, placed in order { expect (placed.base else -1) < place }
}

test "attempts are put back in order of arrival" {
  var history = [results(100, 1)].list()
  for i in 0..5 {
    history.push(changed(history[i], :replace, 10 * i, "print({i});"))
  }

  sources = [0, 4, 2, 5, 1, 3].map(i => copy history[i])
  expect arranged(lines_of(sources + [results(100, 2)])).map(placed => (placed.file, placed.base))
    == [(0, none), (4, 0), (2, 1), (5, 2), (1, 3), (3, 4), (6, none)]
}

test "many changes to one handout all have the first as their base" {
  handout = results(100, 1)
  sources = List.filled_by(200, i => changed(handout, :replace, 0, "student_{i / 2}"))
  expect arranged(lines_of(sources))[1..].count(placed => placed.base == 0) == 100
}

test "files that are in order of arrival stay in it" {
  var sources = List.filled_by(3, seed => results(100, seed))
  for i in 0..6 {
    sources.push(changed(sources[i], :replace, 10 * i, "print({i});"))
  }

  expect arranged(lines_of(sources)).map(placed => placed.file) == List.filled_by(9, i => i)
}
