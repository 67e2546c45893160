// These tests run the real main on a simulated machine.
import crc
import server/scenarios {
  CommandResult, check_all_or_nothing, check_concurrent, main_host, read_file, read_file_bytes,
  remove_file, run_command, start_command, write_file,
}
import sim
import ./fixtures { Way, file, pack_files }
import ./samples

const notes = "\"never closed /* \0"

// An archive in which each file is a part of its own.
fn in_parts(names: [Text]) -> List<u8> {
  files = List.filled_by(names.size, i => {
    contents = if names[i].ends_with("/") { "" } else { "x; ".repeat(i + 1) }
    file(names[i], contents)
  })

  Way.many_blocks.pack(files)
}

fn with_term(scene: fn()) {
  scenarios.run(
    main,
    autostart: false,
    files: [
      ("term/ann/sum.toy", samples.total),
      ("term/bo/sum.toy", samples.renamed_total),
      ("term/notes", notes),
      ("live/a/d", "changed"),
      ("old.nsk", pack_files([file("a/b", "x = 1")])),
      ("parts.nsk", in_parts(["a/b/c", "a/d", "e", "f/"])),
    ],
    scene,
  )
}

fn printed(line: Str) -> CommandResult { CommandResult { stdout: "{line}\n" } }

fn failure(message: Str) -> CommandResult {
  CommandResult { exit_code: 1, stderr: "namesake: {message}\n" }
}

test "a folder is packed and unpacked" with scenarios {
  with_term(() => {
    packed = run_command("pack term term.nsk")
    before = samples.total.size + samples.renamed_total.size + notes.size
    size = (read_file_bytes("term.nsk") else []).size
    expect packed == CommandResult { stdout: "packed {before} bytes into {size}\n" }
    expect run_command("unpack term.nsk back") == CommandResult {}
    for name in ["ann/sum.toy", "bo/sum.toy", "notes"] {
      expect read_file("back/{name}") == read_file("term/{name}")
    }
  })
}

test "an archive is listed and explained" with scenarios {
  with_term(() => {
    expect run_command("list old.nsk") == CommandResult { stdout: "         5  a/b\n" }
    expect run_command("explain old.nsk").stdout.starts_with("4 tokens, 0 of them in 0 copies\n")
    expect run_command("explain old.nsk c") == failure("the archive has no file named c")

    _ = run_command("pack term term.nsk")
    expect run_command("explain term.nsk bo/sum.toy").stdout == """
      43 tokens, 43 of them in 1 copy
      lines 2-9: 43 tokens from ann/sum.toy, lines 2-9
        sum_even -> evens
        numbers -> xs
        total -> acc
        n -> x

      """
  })
}

test "nothing is overwritten" with scenarios {
  with_term(() => {
    before = read_file_bytes("old.nsk")
    expect run_command("pack term old.nsk") == failure("\"old.nsk\": it already exists")
    expect run_command("unpack old.nsk term") == failure("\"term\": it already exists")
    expect read_file_bytes("old.nsk") == before and read_file("term/a/b") is none
  })
}

test "what's missing or isn't an archive is reported" with scenarios {
  with_term(() => {
    expect run_command("pack x x.nsk") == failure("\"x\": no such file or folder")
    expect run_command("unpack term/notes back")
      == failure("\"term/notes\" isn't a sound archive: it doesn't begin as one should")
    expect run_command("pack term").exit_code == 2
  })
}

test "an archive can't write outside its folder" with scenarios {
  name = each("../escaped", "/escaped", "a/../../escaped", "", "../escaped/")
  with_term(() => {
    write_file("bad.nsk", pack_files([file(name, ""), file("a", "")]))
    expect run_command("unpack bad.nsk back").exit_code == 1
    expect read_file("escaped") is none and read_file("back/a") is none
  })
}

test "an archive of several parts is unpacked" with scenarios {
  with_term(() => {
    expect run_command("unpack parts.nsk back") == CommandResult {}
    expect ["a/b/c", "a/d", "e"].map(name => read_file("back/{name}") else "")
      == ["x; ", "x; x; ", "x; x; x; "]

    _ = run_command("pack back again.nsk")
    expect run_command("list again.nsk") == run_command("list parts.nsk")
    expect run_command("unpack parts.nsk term") == failure("\"term\": it already exists")
  })
}

test "nor can an archive of several parts write outside, or twice to one name" with scenarios {
  name = each(
    "../escaped",
    "/escaped",
    "a/../../escaped",
    "",
    "..",
    "../escaped/",
    "b//c",
    "a",
    "a/b",
    ".partial-tree-of-x",
  )
  with_term(() => {
    write_file("bad.nsk", in_parts([name, "a", "z"]))
    expect run_command("unpack bad.nsk back").exit_code == 1
    expect read_file("escaped") is none and read_file("back/a") is none
  })
}

fn with_last_part_damaged() -> List<u8> {
  var bytes = in_parts(["a", "b", "c"])
  bytes.truncate(bytes.size - 4)
  bytes[bytes.size - 1] ^= 1  // This is in the checksum of the last part's files.
  bytes.put_le32(crc.crc32(0, bytes))
  bytes
}

test "damage in the last part leaves nothing unpacked" with scenarios {
  with_term(() => {
    write_file("bad.nsk", with_last_part_damaged())
    expect run_command("unpack bad.nsk back")
      == failure("\"bad.nsk\" isn't a sound archive: its files aren't those that were packed")
    expect read_file("back/a") is none
  })
}

test "a reader that goes away ends the tool quietly" with scenarios {
  with_term(() => {
    process = start_command("list old.nsk")
    process.close_output()
    expect process.wait_for_exit(1m) == 141
  })
}

table Writing  | arguments: Str {
  pack         | "pack term new.nsk"
  unpack       | "unpack old.nsk back"
  unpack_parts | "unpack parts.nsk back"
  add          | "add old.nsk term"
  add_to_parts | "add parts.nsk term"
  add_versions | "add --versions parts.nsk live"
}

test "two commands at once act as if one ran after the other" (writing: Writing) with scenarios {
  with_term(() => check_concurrent(writing.arguments, writing.arguments))
}

test "whatever fails, the output is whole or absent" with scenarios {
  set_time_limit(120s)
  with_term(() => check_all_or_nothing(each(Writing.all).arguments))
}

test "adds at once take turns, and a reader sees the archive from before one or after it"
    with scenarios {
  set_time_limit(120s)
  other = each("add old.nsk more", "add old.nsk clash", "list old.nsk")
  with_term(() => {
    write_file("more/cy/sum.toy", samples.total)
    write_file("clash/notes", "other notes")
    check_concurrent("add old.nsk term", other)
  })
}

test "of three adds at once, none undoes another" with scenarios {
  with_term(() => {
    for name in ["x", "y", "z"] { write_file("{name}/{name}", name) }
    simulate(only: [:slow], () => {
      running = ["x", "y", "z"].map(name => start_command("add old.nsk {name}"))
      for process in running { expect process.wait_for_exit(10m) == 0 }
    })

    expect run_command("list old.nsk").stdout
      == "         5  a/b\n         1  x\n         1  y\n         1  z\n"
  })
}

test "of three versions added at once, each gets a number of its own" with scenarios {
  with_term(() => {
    for name in ["x", "y", "z"] { write_file("{name}/a/b", name) }
    simulate(only: [:slow], () => {
      running = ["x", "y", "z"].map(name => start_command("add --versions old.nsk {name}"))
      for process in running { expect process.wait_for_exit(10m) == 0 }
    })

    expect run_command("unpack old.nsk back") == CommandResult {}
    expect read_file("back/a/b") == "x = 1"
    expect [2, 3, 4].map(number => read_file("back/a/b~{number}") else "").sorted()
      == ["x", "y", "z"]
  })
}

const sum_even = """
  # Adds up the even numbers.
  fn sum_even(numbers) \{
    let total = 0;
    for n in numbers \{
      if n % 2 == 0 \{ total += n; }
    }
    return total;
  }

  """

// The same program, with these names for its function, its list, its total and each item.
fn sum_with(function: Str, list: Str, total: Str, item: Str) -> Text {
  sum_even
    .replace("sum_even(numbers)", "{function}({list})")
    .replace("n in numbers", "{item} in {list}")
    .replace("if n ", "if {item} ")
    .replace("+= n", "+= {item}")
    .replace("total", total)
}

test "a carriage return ends a line, with or without a newline after it" with scenarios {
  bo = sum_with("evens", "xs", "acc", "x")
  mixed = "# Adds up the even numbers.\n\rfn evens(xs) \{\r  let acc = 0;\r\n  for x in xs \{\n"
    + "    if x % 2 == 0 \{ acc += x; }\r  }\r\n  return acc;\r}\r"
  (ending, second, lines) = each(("\r", bo.replace("\n", "\r"), "2-8"), ("\r\n", mixed, "3-9"))
  with_term(() => {
    write_file("class/ann.toy", sum_even.replace("\n", ending))
    write_file("class/bo.toy", second)
    expect run_command("pack class class.nsk").exit_code == 0
    expect run_command("explain class.nsk bo.toy") == printed(
      "34 tokens, 34 of them in 1 copy\nlines {lines}: 34 tokens from ann.toy, lines 2-8\n"
        + "  sum_even -> evens\n  numbers -> xs\n  total -> acc\n  n -> x"
    )
  })
}

test "a week of adds" with scenarios {
  (al, cy) = (sum_with("add_up", "values", "result", "v"), sum_with("f", "list", "sum", "item"))
  files: List<(Text, Text)> = [
    ("mon/ex1/ann/try0.toy", sum_even),
    ("mon/ex1/cy/try0.toy", cy),
    ("mon/notes", "Due on Friday.\n"),
    ("tue/ex1/ann/try0.toy", sum_even),
    ("tue/ex1/ann/try1.toy", sum_even.replace("return total;", "print(total);")),
    ("tue/ex1/bo/try0.toy", sum_with("evens", "xs", "acc", "x")),
    ("wed/ex1/al/try0.toy", al),
    ("wed/ex1/bo/try0.toy", sum_with("evens", "xs", "sum", "x")),
    ("wed/ex1/cy/try0.toy", "{cy}\n"),
    ("thu/ex1/al/try0.toy", al),
    ("thu/notes/week1.txt", "Due on Monday.\n"),
    ("fri/ex1/di/try0.toy", al[..90]),
    ("fri/notes", "Due on Friday.\n"),
  ]

  scenarios.run(main, autostart: false, () => {
    for (name, contents) in files { write_file(name, contents) }
    expect run_command("pack mon term.nsk").exit_code == 0
    expect run_command("add term.nsk tue") == printed("added 2 files, 1 already there")

    before = read_file_bytes("term.nsk")
    expect run_command("add term.nsk tue") == printed("added 0 files, 3 already there")
    expect run_command("add term.nsk wed")
      == failure("ex1/bo/try0.toy differs from what's in the archive")
    expect run_command("add term.nsk thu") == failure("notes differs from what's in the archive")
    expect read_file_bytes("term.nsk") == before

    expect run_command("add term.nsk fri") == printed("added 1 file, 1 already there")
    expect run_command("list term.nsk").stdout
      == "       145  ex1/ann/try0.toy\n       145  ex1/ann/try1.toy\n       126  ex1/bo/try0.toy\n"
        + "       135  ex1/cy/try0.toy\n        90  ex1/di/try0.toy\n        15  notes\n"

    expect run_command("unpack term.nsk back") == CommandResult {}
    for (name, contents) in files {
      expect read_file(name) == contents
      if name[..3] is "mon" | "tue" | "fri" { expect read_file("back/{name[4..]}") == contents }
    }
  })
}

test "a week of resubmissions under the same names" with scenarios {
  ann = "fn total(xs) \{\n  let sum = 0;\n  for x in xs \{ sum += x; }\n  return sum;\n}\n"
  bo = "fn add_up(items) \{\n  let acc = 0;\n  for i in items \{ acc += i; }\n  return acc;\n}\n"
  (squares, cy) = (ann.replace("+= x", "+= x * x"), "print(42);\n")
  files: List<(Text, Text)> = [
    ("mon/ex1/ann.toy", ann),
    ("mon/ex1/bo.toy", bo),
    ("mon/ex1/notes", "first try\n"),
    ("tue/ex1/ann.toy", squares),
    ("tue/ex1/bo.toy", bo),
    ("tue/ex1/cy.toy", cy),
    ("tue/ex1/notes", ""),
    ("wed/ex1/ann.toy", ann),
    ("wed/ex1/bo.toy", bo.replace("+=", "-=")),
    ("wed/ex1/cy.toy", cy),
    ("thu/ex1/ann.toy", ann.replace("= 0", "= 1")),
    ("thu/ex1/cy.toy/main.toy", cy),
  ]

  scenarios.run(main, autostart: false, () => {
    for (name, contents) in files { write_file(name, contents) }
    expect run_command("pack mon term.nsk").exit_code == 0
    expect run_command("add term.nsk tue")
      == failure("ex1/ann.toy differs from what's in the archive")
    expect run_command("add --versions term.nsk tue") == printed(
      "ex1/ann.toy -> ex1/ann.toy~2\nex1/notes -> ex1/notes~2\nadded 3 files, 1 already there"
    )
    expect run_command("add --versions term.nsk tue") == printed("added 0 files, 4 already there")
    expect run_command("add --versions term.nsk wed") == printed(
      "ex1/ann.toy -> ex1/ann.toy~3\nex1/bo.toy -> ex1/bo.toy~2\nadded 2 files, 1 already there"
    )
    expect run_command("add --versions term.nsk thu")
      == failure("ex1/cy.toy differs from what's in the archive")
    expect run_command("list term.nsk").stdout
      == "        74  ex1/ann.toy\n        78  ex1/ann.toy~2\n        74  ex1/ann.toy~3\n"
        + "        81  ex1/bo.toy\n        81  ex1/bo.toy~2\n        11  ex1/cy.toy\n"
        + "        10  ex1/notes\n         0  ex1/notes~2\n"

    expect run_command("explain term.nsk ex1/ann.toy~3").stdout.contains("from ex1/ann.toy")
    expect run_command("unpack term.nsk back") == CommandResult {}
    expect ["", "~2", "~3"].map(suffix => read_file("back/ex1/ann.toy{suffix}") else "")
      == [ann, squares, ann]
  })
}

test "a board and a program of steps each get a version" with scenarios {
  (board, steps) = (samples.board(200, 1), samples.steps(500))
  with_term(() => {
    write_file("mon/board.txt", board)
    write_file("mon/steps.toy", steps)
    write_file("tue/board.txt", samples.with_star(board, 5))
    write_file("tue/steps.toy", samples.changed(steps, :insert, 5, "step();"))
    expect run_command("pack mon term.nsk").exit_code == 0
    expect run_command("add --versions term.nsk tue") == printed(
      "board.txt -> board.txt~2\nsteps.toy -> steps.toy~2\nadded 2 files, 0 already there"
    )
    expect run_command("unpack term.nsk back") == CommandResult {}
    for name in ["board.txt", "steps.toy"] {
      expect read_file("back/{name}") == read_file("mon/{name}")
      expect read_file("back/{name}~2") == read_file("tue/{name}")
    }

    expect run_command("add --versions term.nsk wed") == failure("\"wed\": no such file or folder")
  })
}

test "versions go on past 9" with scenarios {
  with_term(() => {
    for number in 2..=12 {
      write_file("night/a/b", "x = {number % 3 + 5}")
      expect run_command("add --versions old.nsk night")
        == printed("a/b -> a/b~{number}\nadded 1 file, 0 already there")
      expect run_command("add --versions old.nsk night")
        == printed("added 0 files, 1 already there")
    }

    expect run_command("pack --versions term term.nsk").exit_code == 2
  })
}

test "a version can't have a folder's name, on either side" with scenarios {
  is_stored = each(false, true)
  with_term(() => {
    write_file("night/a/b~2/c", "inside")
    if is_stored { expect run_command("add old.nsk night").exit_code == 0 }

    folder = if is_stored { "later" } else { "night" }
    write_file("{folder}/a/b", "x = 2")
    before = read_file_bytes("old.nsk")
    expect run_command("add --versions old.nsk {folder}")
      == failure("a/b~2 differs from what's in the archive")
    expect read_file_bytes("old.nsk") == before
  })
}

test "an add refuses what unpacking would, and leaves it as it is" with scenarios {
  bytes = each(copy "This isn't an archive.\n".bytes, [], with_last_part_damaged())
  with_term(() => {
    expect run_command("add bad.nsk term") == failure("\"bad.nsk\": no such file or folder")
    expect read_file_bytes("bad.nsk") is none

    write_file("bad.nsk", bytes)
    write_file("term/a", "a clash")
    refusal = run_command("add bad.nsk term")
    expect refusal == run_command("unpack bad.nsk back") and refusal.stderr.contains("sound")
    expect run_command("add --versions bad.nsk term") == refusal
    expect read_file_bytes("bad.nsk") == bytes
  })
}

test "an add refuses an archive with a name that can't be unpacked" with scenarios {
  bytes = each(in_parts(["../a"]), pack_files([file("a/", "x")]))
  with_term(() => {
    write_file("bad.nsk", bytes)
    expect run_command("add bad.nsk term")
      == failure("\"bad.nsk\" isn't a sound archive: it holds a name that can't be unpacked")
  })
}

test "an add refuses a folder that's missing, or that holds the archive" with scenarios {
  with_term(() => {
    expect run_command("add old.nsk x") == failure("\"x\": no such file or folder")
    _ = run_command("pack term term/ann/term.nsk")
    expect run_command("add term/ann/term.nsk term") == failure("\"term\" holds the archive itself")
  })
}

// Runs a command, and makes a change just before one of its file operations. Returns none if the
// command ended before that one.
inline fn run_with_change(
  arguments: Str,
  operation: Int,
  change: concurrent fn(),
) -> CommandResult? {
  (ended, changed) =
    sim.pause_at_file_operation(operation, 1m, () => run_command(arguments), _ => change())
  if changed is none { none } else { ended }
}

const last_operation = 60

test "an add goes on when the server renames a file over an answer" with scenarios {
  set_time_limit(120s)
  operation = each(1..=last_operation)
  with_term(() => {
    write_file("night/ann.toy", "x = 1")
    write_file("night/ann.toy.tmp", "x = 2")
    write_file("night/bo.toy", "y = 1")
    added = run_with_change("add --versions old.nsk night", operation, () => {
      write_file("night/ann.toy", "x = 2")
      remove_file("night/ann.toy.tmp")
    }) else return

    expect operation < last_operation  // So no operation was left out.
    expect (added.exit_code, added.stderr) == (0, "")
    expect run_command("list old.nsk").stdout.contains("  bo.toy\n")
  })
}

fn remove_folder(path: Str) {
  main_host().edit_disk(disk => { _ = disk.folders.swap_remove(path) })
}

// Something that goes from the live folder, with any folder that goes too, and any file that comes.
table Fleeting   | path: Str     | folder: Str | successor: Str {
  new_file       | "a/c"         | ""          | ""
  stored_file    | "a/kept"      | ""          | ""
  changed_file   | "a/redone"    | ""          | ""
  like_a_version | "a/changed~2" | ""          | ""
  last_file      | "b/c"         | ""          | ""
  whole_folder   | "b/c"         | "b"         | ""
  to_a_folder    | "a/c"         | ""          | "a/c/late"
  to_a_file      | "late/c"      | "late"      | "late"
}

fn Fleeting.go(self) {
  remove_file("night/{@path}")
  if @folder != "" { remove_folder("night/{@folder}") }
  if @successor != "" { write_file("night/{@successor}", "came late") }
}

// What an add printed, and then the archive's listing. This puts the archive back as it was.
fn outcome(added: CommandResult, before: [u8]) -> (CommandResult, Text) {
  listed = run_command("list term.nsk").stdout
  write_file("term.nsk", before)
  (added, listed)
}

test "whatever goes and whenever, an add is as if that had stayed or had never been there"
    with scenarios {
  set_time_limit(120s)
  (fleeting, has_versions) = (each(Fleeting.all), each(false, true))
  way = each(Way.first_format, Way.many_blocks)
  operation = each(1..=last_operation)
  if fleeting == :changed_file and not has_versions { return }  // That's a clash.

  stored = ["a/changed", "a/kept", "a/redone", "a/same"]
  before = way.pack(stored.map(name => file(name, "x;".repeat(name.size))))
  arguments = if has_versions { "add --versions term.nsk night" } else { "add term.nsk night" }
  scenarios.run(main, autostart: false, files: [("term.nsk", before)], () => {
    for name in stored[..] + ["a/new", "z/new", fleeting.path] {
      is_changed = has_versions and name is "a/changed" | "a/redone"
      write_file("night/{name}", "x;".repeat(name.size + Int(is_changed)))
    }

    if_it_stayed = outcome(run_command(arguments), before)
    added = run_with_change(arguments, operation, () => fleeting.go()) else return
    expect operation < last_operation

    found = outcome(added, before)
    expect found.0.exit_code == 0
      and ["a/new", "z/new"].all(name => found.1.contains("10  {name}\n"))

    // What has only just come may be missed.
    if_it_had_gone = outcome(run_command(arguments), before)
    if fleeting.successor != "" {
      remove_file("night/{fleeting.successor}")
      remove_folder("night/{fleeting.path}")
    }

    expect [if_it_stayed, if_it_had_gone, outcome(run_command(arguments), before)].has(found)
  })
}

test "an add still stops if a file or a folder can't be read" with scenarios {
  (adding, denied) = (each("add", "add --versions"), each("term/ann", "term/notes"))
  with_term(() => {
    before = read_file_bytes("old.nsk")
    main_host().edit_disk(disk => disk.denied.push(denied))
    expect run_command("{adding} old.nsk term") == failure("\"{denied}\": access is denied")
    expect read_file_bytes("old.nsk") == before
  })
}

test "an add stops if its whole folder goes, and a pack if a file does" with scenarios {
  set_time_limit(120s)
  is_add = each(false, true)
  with_term(() => {
    var refusals = Set<Text>()
    for operation in 1..=last_operation {
      write_file("night/c", "x = 2")
      arguments = if is_add { "add old.nsk night" } else { "pack night {operation}.nsk" }
      ended = run_with_change(arguments, operation, () => {
        remove_file("night/c")
        if is_add { remove_folder("night") }
      }) else break

      if ended.exit_code != 0 { refusals.add(ended.stderr) }
    }

    missing = if is_add { "night" } else { "night/c" }
    expect refusals.keys() == [failure("\"{missing}\": no such file or folder").stderr]
  })
}

// Packs, lists and unpacks a folder of these files.
fn expect_round_trip(files: [(Text, Text)], listed: fn(Text)) {
  scenarios.run(main, autostart: false, () => {
    for (name, contents) in files { write_file("work/{name}", contents) }
    expect run_command("pack work work.nsk").exit_code == 0
    listing = run_command("list work.nsk")
    expect listing.exit_code == 0
    listed(listing.stdout)
    expect run_command("unpack work.nsk back") == CommandResult {}
    for (name, contents) in files { expect read_file("back/{name}") == contents }
    expect run_command("unpack work.nsk back") == failure("\"back\": it already exists")
  })
}

fn attempts_by(n: Int) -> List<Text> {
  first = """
    fn sum_up(values{n}) \{
      let total{n} = 0;
      for item{n} in values{n} \{
        if item{n} % {n + 2} == 0 \{ total{n} += item{n} * item{n}; } else \{ total{n} -= (item{n} + 1); }
      }
      print(total{n});
      return total{n};
    }

    """
  second = first.replace("  print(total{n});", "print({n});")
  [first, second, second.replace("  let total{n} = 0;", "print({n + 1});")]
}

test "a class in which each student has three attempts" with scenarios {
  var files = List<(Text, Text)>(), expected = ""
  for n in 0..22 {
    sizes = match n {
      0..=7 => [187, 180, 172]
      8 => [188, 181, 173]
      9 => [188, 181, 174]
      else => [200, 193, 185]
    }

    for number, attempt in attempts_by(n) {
      name = "s{n.zero_pad(2)}/try{number}.toy"
      expected.add("       {sizes[number]}  {name}\n")
      files.push((name, attempt))
    }
  }

  expect_round_trip(files, listed => { expect listed == expected })
}

test "tables of results, and a runaway answer's output" with scenarios {
  var files: List<(Text, Text)> = [("output.txt", List.filled_by(300, i => "{i}\n").join(""))]
  for number, n in [0, 1, 2, 0] {
    rows =
      List.filled_by(40, i => "{(37 * n + 101 * i) % 1000},{(11 * n * n + 7 * i * i) % 1000}\n")
    files.push(("s{number}.csv", rows.join("")))
  }

  expected = "     1,090  output.txt\n       302  s0.csv\n       307  s1.csv\n"
    + "       308  s2.csv\n       302  s3.csv\n"
  expect_round_trip(files, listed => { expect listed == expected })
}
