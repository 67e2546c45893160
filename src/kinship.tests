import ./samples { answer }

fn sketches_of(sources: [List<u8>]) -> List<Sketch> { sources.map(source => Sketch.of(source)) }

test "the marks" {
  expect List.filled_by(256, code => u8(code)).filter(byte => is_mark(byte))
    == "%()*+-;<=>[]\{}".bytes
}

test "renamed programs are twins, whatever their length" (statement_count: u8) {
  [first, renamed] = sketches_of([answer(1, 2, statement_count), answer(1, 4, statement_count)])
    else panic("there are two")
  expect first.print == renamed.print and first.features == renamed.features
}

test "the answers to an exercise are brought together, with the commonest one first" {
  // Three exercises, in order of their students.
  sketches = sketches_of(List.filled_by(3 * 70, i => answer(i % 3, 1 + i / 3)))
  groups = groups_of(sketches, sizing.unlimited)
  expect groups.size == 1 and groups[0].members[..3] == [3, 4, 5]
  expect 8 * groups[0].novel < groups[0].size

  order = family_order(twins_among(sketches))
  all = twins_among(sketches)
  expect order.chunks_by(number => all[number].members[0] % 3).size == 3
}

test "unrelated files aren't alike" {
  groups = groups_of(sketches_of(List.filled_by(70, i => answer(i, 0))), sizing.unlimited)
  expect 2 * groups[0].novel > groups[0].size
}

test "each file is in one group, with all its twins" (files: List<(u8, u8)>, block_size: u16) {
  sketches = sketches_of(files.map(((exercise, student)) => answer(exercise % 5, student % 8, 12)))
  groups = groups_of(sketches, Capacity { bytes: block_size % 2000 })
  expect groups.flat_map(group => copy group.members).sorted() == List.filled_by(files.size, i => i)

  var homes = Map<u64, Size>()
  for index, group in groups {
    for member in group.members {
      expect homes.get_or_insert(sketches[member].print, index) == index
    }
  }
}

// Runs that differed only in their first marks once gave one feature twice, and the file was then
// taken for its own relative.
test "no two of a file's features are the same" {
  tail = each(";", "=", "*").repeat(15)
  sketch = Sketch.of(each("(", "-", "<") + tail + each(")", "+", "%") + tail)
  features = sketch.features.filter(feature => feature != no_feature)
  expect Set.of(features).size == features.size
}

test "a relative always comes earlier" (files: List<List<u8>>) {
  sources = files.map(picks => picks.flat_map(pick => concat([[pick], "();".repeat(pick % 7)])))
  for number, twins in twins_among(sketches_of(sources)) {
    expect (twins.relative else -1) < number
  }
}

test "of many twins, those that are spaced like another may be renamings" {
  sources = List.filled_by(6, i => concat([answer(1, 2), " ".repeat(min(i, 4))]))
  expect groups_of(sketches_of(sources), sizing.unlimited)[0].kin.map(one => one.is_twin)
    == [false, false, false, false, true, true]
  expect groups_of(sketches_of(sources[..2]), sizing.unlimited)[0].kin.map(one => one.is_twin)
    == [true, true]
}

// Each attempt has one more line of marks, so none are twins.
test "attempts are only parted where a group is several times the usual size" {
  var sources = List.filled_by(4, exercise => answer(exercise, 0, 12))
  for i in 0..4 * 59 { sources.push(concat([sources[i], "\nf({i});"])) }
  sketches = sketches_of(sources)

  groups = groups_of(sketches, Capacity { bytes: 20_000 })
  expect groups.map(group => Set.of(group.members.map(member => member % 4)).size) == [1, 1, 1, 1]
  expect groups.all(group => group.kin[1..].all(kin => kin.base is not none))
  expect groups_of(sketches, Capacity { bytes: 2000 }).all(group => group.members.size < 60)
}

test "a shape is changed by any token, but not by renaming or by layout" {
  shape = shape_of("a = b + a * 37; # one")
  expect shape_of("x=y + x*37;\n") == shape
  for other in ["a = b + b * 37;", "a = b + a * 38;", "a = b - a * 37;", "a = 5 + a * 37;"] {
    expect shape_of(other) != shape
  }
}

test "the count of tokens is close, without strings and comments" {
  expect Sketch.of("sum_1 = f(x, 417);\n").token_count == 10
  expect Sketch.of("a b c\0").token_count == 2
}
