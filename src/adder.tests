import ./fixtures { Way, exercise, file, files_in, pack_files }
import ./reports
import ./samples { Change, answer }
import ./unpacked { File }

// With these, a folder of 64 answers is a part.
const small = Sizes { fewest_files: 2, most_files: 100, block_bytes: 20_000, spare_bytes: 2000 }

fn add_to(opened: Archive, files: [File], if_changed: IfChanged, sizes: Sizes) -> Added {
  contents = Map.of(files, one => (copy one.name, copy one.contents))
  add(opened, contents.keys(), if_changed, sizes, name => {
    copy contents.get(name) else panic("it was given")
  })
}

fn add_files(
  bytes: [u8],
  files: [File],
  sizes: Sizes,
  room: Budget = budget.unlimited,
  core_count: Size = 1,
) -> Added {
  add_to(archive.open(bytes, room, core_count), files, :clash, sizes)
}

fn with_files(bytes: [u8], files: [File], sizes: Sizes = small) -> List<u8> {
  add_files(bytes, files, sizes).bytes else copy bytes
}

fn add_as_versions(bytes: [u8], files: [File], sizes: Sizes = small) -> Added {
  add_to(archive.open(bytes), files, :new_version, sizes)
}

fn blocks_in(bytes: [u8]) -> List<List<u8>> {
  archive.open(bytes).stored_parts().map(part => copy part.block)
}

// An archive of one part, and then some whose parts are so small that a few files cut them.
const sizes_to_grow: List<Sizes> = [
  Way.first_format.sizes,
  Sizes { ..Way.first_format_parts.sizes, batch_bytes: 0, spare_bytes: 0 },
  Sizes { ..Way.many_blocks.sizes, batch_bytes: 100 },
  Sizes { ..Way.many_blocks.sizes, batch_bytes: 0, block_bytes: 200, spare_bytes: 0 },
]

// One of a few files in one of a few folders, or that folder when it's empty.
data Drawn { folder: u8, number: u8?, is_changed: Bool, is_seldom: Bool }

fn folder_of(all: [Drawn]) -> Map<Text, List<u8>> {
  var found = Map<Text, List<u8>>()
  for one in all.first_items(5) {
    if one.number is some(number) {
      student = Int(number % 4) + 4 * Int(one.is_changed and one.is_seldom)
      found["{one.folder % 4}/{number % 4}"] = answer(one.folder % 2, student, 8)
    } else {
      found["{one.folder % 4}/"] = []
    }
  }

  found
}

fn listed(folder: Map<Text, List<u8>>) -> List<File> {
  names = folder.keys().sorted()
  names
    .filter(
      name => not (name.ends_with("/")
        and names.any(other => other != name and other.starts_with(name)))
    )
    .map(name => file(name, folder.get(name) else []))
}

test "any adds give the files of their folders, copied over one another" (
  folders: List<List<Drawn>>,
  choice: u8,
) {
  set_time_limit(120s)
  sizes = sizes_to_grow[choice % 4]
  var bytes = pack_files([]), model = Map<Text, List<u8>>()
  for drawn in folders.first_items(5) {
    more = folder_of(drawn)
    clashes = more.keys().filter(name => model.has(name) and model.get(name) != more.get(name))
    if clashes.min() is some(first) {
      _ = add_files(bytes, listed(more), sizes) catch Clash(clash) {
        expect clash.name == first.bytes
        continue
      }

      panic("a clash was let through")
    }

    (before, names) = (listed(model), more.keys().filter(name => not name.ends_with("/")))
    added = add_files(bytes, listed(more), sizes)
    expect added.repeated_count == names.count(name => model.has(name))
    expect added.file_count == names.size - added.repeated_count

    for name, contents in more { model[name] = contents }
    expect (added.bytes is none) == (listed(model) == before)
    if added.bytes is some(after) { bytes = after }
    expect files_in(bytes) == listed(model)
  }
}

test "with versions, each name has every change that was added under it, in order" (
  folders: List<List<Drawn>>,
  choice: u8,
) {
  set_time_limit(120s)
  sizes = sizes_to_grow[choice % 4]
  var bytes = pack_files([]), model = Map<Text, List<u8>>(), saved = Map<Text, List<List<u8>>>()
  for drawn in folders.first_items(5) {
    more = folder_of(drawn)
    var lines = List<Text>(), file_count = 0, repeated_count = 0
    for name in more.keys().sorted() {
      contents = more.get(name) else []
      edit history = saved.get_or_insert(name, [])
      is_repeated = history.last() == contents
      if not name.ends_with("/") {
        if is_repeated { repeated_count += 1 } else { file_count += 1 }
      }

      if is_repeated { continue }
      history.push(contents)
      stored = if history.size == 1 { name } else { "{name}~{history.size}" }
      model[stored] = contents
      if history.size > 1 { lines.push("{name} -> {stored}") }
    }

    added = add_as_versions(bytes, listed(more), sizes)
    expect (added.file_count, added.repeated_count) == (file_count, repeated_count)
    expect added.versions.map(version => reports.version_line(version)) == lines
    if added.bytes is some(after) { bytes = after }
    expect files_in(bytes) == listed(model)
    expect add_as_versions(bytes, listed(more), sizes)
      == Added { repeated_count: file_count + repeated_count }
  }
}

test "only the part that gains an answer is packed again" {
  before = pack_files(exercise(1) + exercise(2) + exercise(3), small)
  after = blocks_in(with_files(before, [file("a", answer(2, 99, 12))]))
  expect after.size == 3 and blocks_in(before).map(block => after.has(block)) == [true, false, true]
}

test "an archive of one part becomes what packing would give" {
  files = exercise(1) + exercise(2)
  expect with_files(pack_files(files[..each(0, 1, 64)], small), files) == pack_files(files, small)
}

test "a twin or an attempt costs little, whatever it's named and whenever its original came" {
  set_time_limit(120s)
  original = answer(each(2, 9), 1, 40).replace("v", "own")
  attempts = Change.all.map(change => samples.changed(original, change, 20, "print(7);"))
  late = each(attempts + [original.replace("own0", "other")])
  var bytes = pack_files(exercise(1) + exercise(2), small)
  bytes = with_files(with_files(bytes, [file("m", original)]), exercise(3))
  expect with_files(bytes, [file(each("a", "z"), late)]).size - bytes.size <= 50
}

test "a version costs little, even if it's too small to be seen as an attempt" {
  set_time_limit(120s)
  small_note =
    "Seen by Quentin\nMarked on Wednesday\nQuery about loops\nExtension granted\nZero for style\n"
  original = each(copy small_note.bytes, answer(2, 1, 40).replace("v", "own"))
  var bytes = pack_files(exercise(1) + exercise(2) + [file("e2/m", original)] + exercise(3), small)
  var latest = copy original
  for number, change in Change.all {
    latest = samples.changed(latest, change, number + 1, "print(7);")
    after = add_as_versions(bytes, [file("e2/m", latest)]).bytes else panic("it has changed")

    // The first has to spell the line's words, and meets codes that haven't seen a version.
    expect after.size - bytes.size <= if number == 0 { 60 } else { 30 }
    bytes = after
  }
}

test "a version of a board, or of a program whose lines are alike, costs little" {
  set_time_limit(120s)
  (board, steps) = (samples.board(200, 1), samples.steps(500))
  (first, second) = each(
    (board, samples.with_star(board, 5)),
    (steps, samples.changed(steps, :insert, 5, "step();")),
    (steps, samples.changed(steps, :remove, 5, "")),
  )
  bytes = pack_files([file("f", first)])
  after = add_as_versions(bytes, [file("f", second)], Sizes {}).bytes else panic("it has changed")
  expect after.size - bytes.size <= 100
}

test "a version that's another student's work renamed goes with that" {
  bytes = pack_files(exercise(1) + exercise(2), small)
  taken = file("e1/00", answer(2, 5, 12).replace("v0", "other"))
  expect (add_as_versions(bytes, [taken]).bytes else panic("it has changed")).size - bytes.size
    <= 50
}

test "adds of one file don't each leave a part, whether theirs is full or they have none" {
  set_time_limit(120s)
  (sizes, is_novel) =
    (Sizes { ..small, batch_bytes: 0, block_bytes: each(8000, 9000, 12_000) }, each(false, true))
  var bytes = pack_files(exercise(1) + exercise(2), small)
  for i in 0..8 {
    contents = if is_novel { answer(10 + i, 0, 6) } else { answer(1, 100 + i, 12) }
    bytes = with_files(bytes, [file("late/{i}", contents)], sizes)
  }

  expect blocks_in(bytes).size <= 3
}

// Twins are read a file at a time, but have to be held together to be packed again.
test "the files that are packed again count against the limit on memory, and no others do" {
  set_time_limit(120s)
  twin = answer(9, 0, 200)
  twins = List.filled_by(100, i => file("twins/{i.zero_pad(2)}", twin))
  bytes = pack_files(exercise(1) + twins, small)
  room = Budget.of(100 * twin.size)
  expect add_files(bytes, [file("late", answer(1, 99, 12))], small, room) succeeds
  expect add_files(bytes, [file("late", twin)], small, room) fails Damage.too_large
  expect add_files(bytes, [file("late", twin)], small, Budget.of(300 * twin.size)) succeeds
}

test "packing a part again needs more room than reading it, in either format" {
  files = [file("a", "a;".repeat(5000))]
  bytes = pack_files(files, each(sizes_to_grow[0], sizes_to_grow[2]))
  expect add_files(bytes, files, small, Budget.of(250_000)) succeeds
  expect add_files(bytes, [file("b", "")], small, Budget.of(250_000)) fails Damage.too_large
  expect add_files(bytes, [file("b", "")], small, Budget.of(750_000)) succeeds
}

test "what's added doesn't depend on the cores, even if a part outgrows its share" {
  set_time_limit(120s)
  bytes = pack_files(exercise(1) + exercise(2) + exercise(3), small)
  late = [1, 2, 3].map(number => file("late/{number}", answer(number, 99, 12)))
  expect add_files(bytes, late, small, Budget.of(500_000), 64) == add_files(bytes, late, small)
}

test "a twin doesn't cut a large part that was packed on the spot" {
  sizes = Sizes { ..small, block_bytes: 5000, fewest_alike: 8 }
  bytes = pack_files(exercise(1) + exercise(2), sizes)
  twin = file("late", answer(1, 5, 12).replace("v0", "other"))
  expect with_files(bytes, [twin], sizes).size - bytes.size <= 50
}
