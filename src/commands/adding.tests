// Tests of `add`, with and without `--versions`.
import server/scenarios { CommandResult, read_file, read_file_bytes, run_command, write_file }
import ../fixtures { file, pack_files }
import ../main { failure, in_parts, printed, with_last_part_damaged, with_machine, with_term }
import ../samples { sum_even, sum_with }

test "a week of adds" with scenarios {
  (al, cy) = (sum_with("add_up", "values", "result", "v"), sum_with("f", "list", "sum", "item"))
  files: List<(Text, Text)> = [
    ("mon/ex1/ann/try0.toy", sum_even),
    ("mon/ex1/cy/try0.toy", cy),
    ("mon/notes", "Due on Friday.\n"),
    ("tue/ex1/ann/try0.toy", sum_even),
    ("tue/ex1/ann/try1.toy", sum_even.replace("return total;", "print(total);")),
    ("tue/ex1/bo/try0.toy", sum_with("evens", "xs", "acc", "x")),
    ("wed/ex1/al/try0.toy", al),
    ("wed/ex1/bo/try0.toy", sum_with("evens", "xs", "sum", "x")),
    ("wed/ex1/cy/try0.toy", "{cy}\n"),
    ("thu/ex1/al/try0.toy", al),
    ("thu/notes/week1.txt", "Due on Monday.\n"),
    ("fri/ex1/di/try0.toy", al[..90]),
    ("fri/notes", "Due on Friday.\n"),
  ]

  with_machine(() => {
    for (name, contents) in files { write_file(name, contents) }
    expect run_command("pack mon term.nsk").exit_code == 0
    expect run_command("add term.nsk tue") == printed("added 2 files, 1 already there")

    before = read_file_bytes("term.nsk")
    expect run_command("add term.nsk tue") == printed("added 0 files, 3 already there")
    expect run_command("add term.nsk wed")
      == failure("ex1/bo/try0.toy differs from what's in the archive")
    expect run_command("add term.nsk thu") == failure("notes differs from what's in the archive")
    expect read_file_bytes("term.nsk") == before

    expect run_command("add term.nsk fri") == printed("added 1 file, 1 already there")
    expect run_command("list term.nsk").stdout
      == "       145  ex1/ann/try0.toy\n       145  ex1/ann/try1.toy\n       126  ex1/bo/try0.toy\n"
        + "       135  ex1/cy/try0.toy\n        90  ex1/di/try0.toy\n        15  notes\n"

    expect run_command("unpack term.nsk back") == CommandResult {}
    for (name, contents) in files {
      expect read_file(name) == contents
      if name[..3] is "mon" | "tue" | "fri" { expect read_file("back/{name[4..]}") == contents }
    }
  })
}

test "a week of resubmissions under the same names" with scenarios {
  ann = "fn total(xs) \{\n  let sum = 0;\n  for x in xs \{ sum += x; }\n  return sum;\n}\n"
  bo = "fn add_up(items) \{\n  let acc = 0;\n  for i in items \{ acc += i; }\n  return acc;\n}\n"
  (squares, cy) = (ann.replace("+= x", "+= x * x"), "print(42);\n")
  files: List<(Text, Text)> = [
    ("mon/ex1/ann.toy", ann),
    ("mon/ex1/bo.toy", bo),
    ("mon/ex1/notes", "first try\n"),
    ("tue/ex1/ann.toy", squares),
    ("tue/ex1/bo.toy", bo),
    ("tue/ex1/cy.toy", cy),
    ("tue/ex1/notes", ""),
    ("wed/ex1/ann.toy", ann),
    ("wed/ex1/bo.toy", bo.replace("+=", "-=")),
    ("wed/ex1/cy.toy", cy),
    ("thu/ex1/ann.toy", ann.replace("= 0", "= 1")),
    ("thu/ex1/cy.toy/main.toy", cy),
  ]

  with_machine(() => {
    for (name, contents) in files { write_file(name, contents) }
    expect run_command("pack mon term.nsk").exit_code == 0
    expect run_command("add term.nsk tue")
      == failure("ex1/ann.toy differs from what's in the archive")
    expect run_command("add --versions term.nsk tue") == printed(
      "ex1/ann.toy -> ex1/ann.toy~2\nex1/notes -> ex1/notes~2\nadded 3 files, 1 already there"
    )
    expect run_command("add --versions term.nsk tue") == printed("added 0 files, 4 already there")
    expect run_command("add --versions term.nsk wed") == printed(
      "ex1/ann.toy -> ex1/ann.toy~3\nex1/bo.toy -> ex1/bo.toy~2\nadded 2 files, 1 already there"
    )
    expect run_command("add --versions term.nsk thu")
      == failure("ex1/cy.toy differs from what's in the archive")
    expect run_command("list term.nsk").stdout
      == "        74  ex1/ann.toy\n        78  ex1/ann.toy~2\n        74  ex1/ann.toy~3\n"
        + "        81  ex1/bo.toy\n        81  ex1/bo.toy~2\n        11  ex1/cy.toy\n"
        + "        10  ex1/notes\n         0  ex1/notes~2\n"

    expect run_command("explain term.nsk ex1/ann.toy~3").stdout.contains("from ex1/ann.toy")
    expect run_command("unpack term.nsk back") == CommandResult {}
    expect ["", "~2", "~3"].map(suffix => read_file("back/ex1/ann.toy{suffix}") else "")
      == [ann, squares, ann]
  })
}

test "a class is packed, refuses two folders, and gets a version beside an editor's backup"
    with scenarios {
  (ann, bo) = (sum_even, sum_with("evens", "xs", "acc", "x"))
  (changed, backup) = ("{ann}print(sum_even([1, 2]));\n", "an editor's backup\n")
  with_machine([("class/ann.toy", ann), ("class/bo.toy", bo)], () => {
    expect run_command("pack class class.nsk") == printed("packed 271 bytes into 160")
    expect run_command("explain class.nsk") == printed("""
      68 tokens, 34 of them in 1 copy
              15  file names
              37  names
               0  literals
              16  distinct gaps
              25  comment text
              33  tokens and copies
              12  spacing
               1  comment order
      """)
    expect run_command("explain class.nsk cy.toy")
      == failure("the archive has no file named cy.toy")

    misused = run_command("pack --versions class other.nsk")
    expect (misused.exit_code, misused.stdout) == (2, "") and misused.stderr.contains("--versions")
    expect run_command("add class.nsk .") == failure("\".\" holds the archive itself")

    write_file("odd/cy.toy", "print(42);\n")
    write_file("odd/ex1/.partial-tree-of-x", "x")
    expect run_command("add class.nsk odd") == failure(
      "\"ex1/.partial-tree-of-x\" is named like an unfinished save, so it couldn't be unpacked"
    )

    write_file("live/ann.toy", changed)
    write_file("live/ann.toy~7", backup)
    write_file("live/bo.toy", bo)
    expect run_command("add --versions class.nsk live")
      == printed("ann.toy -> ann.toy~8\nadded 2 files, 1 already there")
    expect run_command("list class.nsk").stdout
      == "       145  ann.toy\n        19  ann.toy~7\n       170  ann.toy~8\n       126  bo.toy\n"

    expect run_command("unpack class.nsk back") == CommandResult {}
    expect ["ann.toy", "ann.toy~7", "ann.toy~8", "bo.toy"].map(
      name => read_file("back/{name}") else ""
    ) == [ann, backup, changed, bo]
  })
}

test "a board and a program of steps each get a version" with scenarios {
  (board, steps) = (samples.board(200, 1), samples.steps(500))
  with_term(() => {
    write_file("mon/board.txt", board)
    write_file("mon/steps.toy", steps)
    write_file("tue/board.txt", samples.with_star(board, 5))
    write_file("tue/steps.toy", samples.changed(steps, :insert, 5, "step();"))
    expect run_command("pack mon term.nsk").exit_code == 0
    expect run_command("add --versions term.nsk tue") == printed(
      "board.txt -> board.txt~2\nsteps.toy -> steps.toy~2\nadded 2 files, 0 already there"
    )
    expect run_command("unpack term.nsk back") == CommandResult {}
    for name in ["board.txt", "steps.toy"] {
      expect read_file("back/{name}") == read_file("mon/{name}")
      expect read_file("back/{name}~2") == read_file("tue/{name}")
    }

    expect run_command("add --versions term.nsk wed") == failure("\"wed\": no such file or folder")
  })
}

test "versions go on past 9" with scenarios {
  with_term(() => {
    for number in 2..=12 {
      write_file("night/a/b", "x = {number % 3 + 5}")
      expect run_command("add --versions old.nsk night")
        == printed("a/b -> a/b~{number}\nadded 1 file, 0 already there")
      expect run_command("add --versions old.nsk night")
        == printed("added 0 files, 1 already there")
    }

    expect run_command("pack --versions term term.nsk").exit_code == 2
  })
}

test "a version can't have a folder's name, on either side" with scenarios {
  is_stored = each(false, true)
  with_term(() => {
    write_file("night/a/b~2/c", "inside")
    if is_stored { expect run_command("add old.nsk night").exit_code == 0 }

    folder = if is_stored { "later" } else { "night" }
    write_file("{folder}/a/b", "x = 2")
    before = read_file_bytes("old.nsk")
    expect run_command("add --versions old.nsk {folder}")
      == failure("a/b~2 differs from what's in the archive")
    expect read_file_bytes("old.nsk") == before
  })
}

test "an add refuses what unpacking would, and leaves it as it is" with scenarios {
  bytes = each(copy "This isn't an archive.\n".bytes, [], with_last_part_damaged())
  with_term(() => {
    expect run_command("add bad.nsk term") == failure("\"bad.nsk\": no such file or folder")
    expect read_file_bytes("bad.nsk") is none

    write_file("bad.nsk", bytes)
    write_file("term/a", "a clash")
    refusal = run_command("add bad.nsk term")
    expect refusal == run_command("unpack bad.nsk back") and refusal.stderr.contains("sound")
    expect run_command("add --versions bad.nsk term") == refusal
    expect read_file_bytes("bad.nsk") == bytes
  })
}

test "an add refuses an archive with a name that can't be unpacked" with scenarios {
  bytes = each(in_parts(["../a"]), pack_files([file("a/", "x")]))
  with_term(() => {
    write_file("bad.nsk", bytes)
    expect run_command("add bad.nsk term")
      == failure("\"bad.nsk\" isn't a sound archive: it holds a name that can't be unpacked")
  })
}

test "an add refuses a folder that's missing, or that holds the archive" with scenarios {
  with_term(() => {
    expect run_command("add old.nsk x") == failure("\"x\": no such file or folder")
    _ = run_command("pack term term/ann/term.nsk")
    expect run_command("add term/ann/term.nsk term") == failure("\"term\" holds the archive itself")
  })
}
