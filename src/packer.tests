import random
import ./budget { Budget }
import ./fixtures { exercise, file, pack_files }
import ./reports
import ./samples { answer }
import ./unpacked { File }

const small = Sizes { fewest_files: 2, most_files: 100, batch_bytes: 100_000, block_bytes: 300 }

// Returns which files each part has, in order of their names.
fn members_of(files: [File], sizes: Sizes) -> List<List<Size>> {
  bytes = pack_files(files, sizes)
  opened = archive.open(bytes)
  List.filled_by(opened.part_count(), part => {
    var members = List<Size>()
    opened.each_file(part, opened.room, (index, contents) => {
      expect File { name: opened.name_of(index), contents } == files[index]
      members.push(index)
    })

    members.sorted()
  })
}

test "each exercise is a block, if it has a folder" {
  parts = members_of(exercise(1) + exercise(2), small)
  expect parts == [0, 64].map(start => List.filled_by(64, i => Size(start + i)))
}

test "a renamed program joins its twin, however far off that is" {
  files = exercise(1) + exercise(2) + [file("late/answer", answer(1, 7 + 12 * 3, 12))]
  parts = members_of(files, small)
  expect parts.any(members => members.has(7) and members.has(128))
}

test "an attempt joins the one that it changes, however far off that is" (
  student: u8,
  change: samples.Change,
  line: u8,
) {
  earlier = Int(student % 64)
  var files = exercise(1) + exercise(2)
  files[earlier].contents = answer(1, earlier, 12).replace("v", "own")
  late = file("late/answer", samples.changed(files[earlier].contents, change, line, "print(7);"))
  parts = members_of(files + [late], small)
  expect parts.any(members => members.has(earlier) and members.has(128))
}

test "a batch that's too large to hold is read again" {
  expect members_of(exercise(1), Sizes { ..small, batch_bytes: 5000 }).flatten().size == 64
}

test "files that aren't alike share a part, in the first format" {
  others = List.filled_by(70, i => file("others/{i.zero_pad(2)}", answer(10 + i, 0, 12)))
  expect pack_files(others) == v1.pack(others)

  files = exercise(1) + others
  expect members_of(files, small).map(members => members.size) == [64, 70]
  expect pack_files(files, small).contains(v1.magic)
}

// Files of one of these kinds differ in their values, which their punctuation doesn't show.
table Table | row: Str {
  numbers   | "A,B\n"
  digits    | "C,D,C,D\n"
  bracketed | "(A, B)\n"
  assigned  | "score[A] = B;\n"
  named     | "nA nB\n"
}

fn Table.file(self, count: Size, seed: Int) -> List<u8> {
  var rng = random.new(seed), text = ""
  for _ in 0..count {
    row = @row.replace("C", "{rng.below(10)}").replace("D", "{rng.below(10)}")
    text.add(row.replace("A", "{rng.below(100)}").replace("B", "{rng.below(100)}"))
  }

  text.into_bytes()
}

// What packing holds is in step with the tokens of the parts that it's working on.
fn most_tokens_in_a_part(files: [File], sizes: Sizes) -> Size {
  bytes = pack_files(files, sizes)
  opened = archive.open(bytes)
  opened.map_parts((part, room) => opened.unpack(part, room).streams.tokens.size).max() else 0
}

// A program has about a token to every four bytes.
test "no part has more tokens than one of programs would, however many tables there are" {
  set_time_limit(120s)
  (table, step, attempt_count) = (each(Table.all), each(0, 1), each(1, 2))
  var files = List<File>()
  for student in 0..100 {
    var contents = table.file(60 + step * (student % 50), student)
    for attempt in 0..attempt_count {
      files.push(file("results/{student.zero_pad(2)}_{attempt}", contents))
      contents = samples.changed(contents, :insert, student, "7,7")
    }
  }

  sizes = Sizes { block_bytes: 6000, unlike_bytes: 32_000 }
  expect most_tokens_in_a_part(files, sizes) <= 32_000 / 4
}

test "among files that only look like twins, renamings and attempts are still together" {
  set_time_limit(120s)
  table = each(Table.all)
  var files = List.filled_by(100, i => file("a/{i.zero_pad(2)}", table.file(60, i)))
  files.push(file("b/renamed", files[3].contents.replace("n", "other_").replace("score", "marks")))
  files.push(file("b/second", samples.changed(files[50].contents, :replace, 9, "7,7")))
  parts = members_of(files, Sizes { block_bytes: 6000, unlike_bytes: 32_000 })
  expect parts.any(members => members.has(3) and members.has(100))
  expect parts.any(members => members.has(50) and members.has(101))
}

// A few runs of ink on a ground.
fn picture(size: Size, ground: u8, ink: u8, seed: Int) -> List<u8> {
  var rng = random.new(seed), pixels = List.filled(size, ground)
  for _ in 0..4 { pixels[rng.below(size - 10)..][..10].fill(ink) }
  pixels
}

test "an archive of different pictures opens in less room than they all take" {
  set_time_limit(120s)
  files = List.filled_by(100, i => file("{i.zero_pad(2)}.pgm", picture(1000, 0, 255, i)))
  bytes = pack_files(files, Sizes { block_bytes: 500, unlike_bytes: 2000 })
  expect reports.listing(archive.open(bytes, Budget.of(100 * 1000))) succeeds
}

// Files of one of these kinds have the same punctuation and few tokens, and differ in their bulk.
table Bulk | before: Str | ground: u8 | ink: u8 {
  binary   | "P5\n"      | 0          | 255
  number   | "x = 1"     | '0'        | '1'
  string   | "x = \""    | 'a'        | 'b'
  comment  | "x = 1 #"   | 'a'        | 'b'
  spacing  | "x = 1"     | ' '        | '\t'
}

test "no part is much larger than its limit, whatever its files' bytes are, and twins share one" {
  set_time_limit(120s)
  (bulk, (count, size)) = (each(Bulk.all), each((70, 300), (20, 2000)))
  var files = List.filled_by(count, i => {
    file("a/{i.zero_pad(2)}", concat([bulk.before, picture(size, bulk.ground, bulk.ink, i)]))
  })

  files.push(file("b/twin", files[3].contents.replace("x", "renamed")))
  parts = members_of(files, Sizes { batch_bytes: 2000, block_bytes: 750, unlike_bytes: 4000 })
  for members in parts {
    expect members.sum(member => files[member].contents.size) <= 2 * 4000
  }

  expect parts.any(members => members.has(3) and members.has(count))
}
