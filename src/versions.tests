// Each file's name, and a number that stands for its bytes.
type Files = List<(Text, Int)>

fn plan_for(had: Files, given: Files) -> Plan {
  names = given.map(((name, _)) => copy name.bytes)
  histories = Histories.of(had.map(((name, _)) => name.bytes), names)
  same = histories.pairs().filter(pair => given[pair.given].1 == had[pair.stored].1)
  histories.plan(names, Set.of(same))
}

fn added_names(had: Files, given: Files) -> List<Text> {
  plan_for(had, given).names.map(name => name.utf8_lossy())
}

test "a file gets a new version unless it's the same as its latest" {
  expect added_names([], [("a", 1)]) == ["a"]
  expect added_names([("a", 1)], [("a", 1)]) == []
  expect added_names([("a", 1)], [("a", 2)]) == ["a~2"]
  expect added_names([("a", 1), ("a~2", 2)], [("a", 2)]) == []
  expect added_names([("a", 1), ("a~2", 2)], [("a", 1)]) == ["a~3"]
}

test "the latest has the highest number, however it's listed" {
  had: Files = [("a", 1), ("a~10", 3), ("a~9", 2)]
  expect added_names(had, [("a", 3)]) == []
  expect added_names(had, [("a", 2)]) == ["a~11"]
  expect added_names([("a", 1), ("a~{"9".repeat(30)}", 2)], [("a", 1)]) == ["a~1{"0".repeat(30)}"]
}

test "numbers count up" (number: u32) {
  expect Number.of("{number}").next() == Number.of("{Int(number) + 1}")
}

test "other names aren't versions" {
  other = each("a~", "a~0", "a~1", "a~02", "a~+2", "a~2x", "a~2/", "a~2/b", "a~~2", "a~2~2", "ab~2")
  expect added_names([("a", 1), (other, 2)], [("a", 1)]) == []
  expect added_names([("a/~2", 1)], [("a/", 0)]) == ["a/"]
}

test "a file of the folder's own that's named like a version" {
  both: Files = [("a", 1), ("a~2", 2)]
  expect added_names([("a", 1)], both) == ["a~2"]
  expect added_names(both, both) == []
  expect added_names([("a", 3)], both) == ["a~3", "a~2"]
  expect added_names([("a", 3), ("a~2", 1)], both) == ["a~2~2"]
  expect added_names([("a", 1), ("a~2", 3)], both) == ["a~3", "a~2~2"]
}

test "a file that comes after its versions gets its plain name, and is the latest" {
  expect added_names([("a~2", 2)], [("a", 2)]) == ["a"]
  expect added_names([("a~2", 2)], [("a", 1)]) == ["a", "a~3"]
}

test "versions are in byte order of their sources" {
  plan = plan_for([("a", 1), ("a.b", 1), ("c", 1)], [("a.b", 2), ("a", 2), ("c", 1)])
  expect plan.versions.map(version => version.name) == ["a~2".bytes, "a.b~2".bytes]
  expect plan.repeated_count == 1
}

test "a version's name has to fit on a disk" {
  longest = each("d/" + "n".repeat(253), "d/".repeat(2045) + "n")
  expect added_names([(longest, 1)], [(longest, 2)]) == ["{longest}~2"]
  expect added_names([(longest, 1), ("{longest}~9", 2)], [(longest, 2)]) == []
  expect added_names([(longest, 1), ("{longest}~9", 2)], [(longest, 3)]) fails TooLong { .. }
}

const tangled: List<Text> = ["a", "a~2", "a~3", "a~9", "a~10", "a~2~2", "a~2~3", "b"]

fn files_of(drawn: [(u8, u8)]) -> Files {
  var files = Map<Text, Int>()
  for (name, contents) in drawn { files[tangled[name % 8]] = contents % 3 }
  files.map((name, contents) => (copy name, contents))
}

test "whatever the names, no file is lost or replaced, and a second add adds nothing" (
  first: List<(u8, u8)>,
  second: List<(u8, u8)>,
) {
  (had, given) = (files_of(first.first_items(5)), files_of(second.first_items(4)))
  plan = plan_for(had, given)
  var after = copy had
  for name in plan.names {
    expect not after.any(((other, _)) => other.bytes == name)
    source = plan.versions.first_where(version => version.name == name)?.source else name
    (_, contents) =
      given.first_where(((other, _)) => other.bytes == source) else panic("it's given")
    after.push((name.utf8_lossy(), contents))
  }

  for (name, contents) in given {
    expect after.has((name, contents)) or any n in 2..20 { after.has(("{name}~{n}", contents)) }
  }

  expect plan_for(after, given) == Plan { repeated_count: given.size }
}
