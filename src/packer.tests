import ./samples { answer }
import ./unpacked { File }

const small = Sizes { fewest_files: 2, most_files: 100, batch_bytes: 100_000, block_bytes: 300 }

pub fn pack_files(files: [File], sizes: Sizes = Sizes {}) -> List<u8> {
  pack(files.map(file => copy file.name), sizes, index => copy files[index].contents).bytes
}

fn file(name: Str, contents: [u8]) -> File { File { name: copy name.bytes, contents } }

fn exercise(folder: Str, number: Int, first_student: Int = 0) -> List<File> {
  List.filled_by(64, i => file("{folder}/{i.zero_pad(2)}", answer(number, first_student + i, 12)))
}

// Returns which files each part has, in order of their names.
fn members_of(files: [File], sizes: Sizes) -> List<List<Size>> {
  bytes = pack_files(files, sizes)
  opened = archive.open(bytes)
  List.filled_by(opened.part_count(), part => {
    var members = List<Size>()
    opened.each_file(part, opened.room, (index, contents) => {
      expect File { name: opened.name_of(index), contents } == files[index]
      members.push(index)
    })

    members.sorted()
  })
}

test "batches end between folders where they can" {
  names = ["a/1", "b/1", "b/2", "c/x/1", "c/y/1", "d", "e", "f", "g", "h", "i"]
  expect batches_of(names.map(name => copy name.bytes), Sizes { ..small, most_files: 4 })
      .map(batch => (batch.end, batch.is_whole))
    == [(3, true), (5, true), (9, false), (11, false)]
}

test "each exercise is a block, if it has a folder" {
  parts = members_of(exercise("a", 1) + exercise("b", 2), small)
  expect parts == [0, 64].map(start => List.filled_by(64, i => Size(start + i)))
}

test "a renamed program joins its twin, however far off that is" {
  files = exercise("a", 1) + exercise("b", 2) + [file("c/late", answer(1, 7 + 12 * 3, 12))]
  parts = members_of(files, small)
  expect parts.any(members => members.has(7) and members.has(128))
}

test "an attempt joins the one that it changes, however far off that is" (
  student: u8,
  change: samples.Change,
  line: u8,
) {
  earlier = Int(student % 64)
  var files = exercise("a", 1) + exercise("b", 2)
  files[earlier].contents = answer(1, earlier, 12).replace("v", "own")
  late = file("c/late", samples.changed(files[earlier].contents, change, line, "print(7);"))
  parts = members_of(files + [late], small)
  expect parts.any(members => members.has(earlier) and members.has(128))
}

test "a batch that's too large to hold is read again" {
  expect members_of(exercise("a", 1), Sizes { ..small, batch_bytes: 5000 }).flatten().size == 64
}

test "files that aren't alike share a part, in the first format" {
  others = List.filled_by(70, i => file("b/{i.zero_pad(2)}", answer(10 + i, 0, 12)))
  expect pack_files(others) == v1.pack(others)

  files = exercise("a", 1) + others
  expect members_of(files, small).map(members => members.size) == [64, 70]
  expect pack_files(files, small).contains(v1.magic)
}
