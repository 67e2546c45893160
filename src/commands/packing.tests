// Tests of `pack`, `unpack`, `list` and `explain`.
import server/scenarios {
  CommandResult, read_file, read_file_bytes, run_command, start_command, write_file,
}
import ../fixtures { file, pack_files }
import ../main {
  failure, in_parts, notes, printed, with_last_part_damaged, with_machine, with_term,
}
import ../samples { sum_even, sum_with }

// Packs, lists and unpacks a folder of these files.
fn expect_round_trip(files: [(Text, Text)], listed: fn(Text)) {
  with_machine(() => {
    for (name, contents) in files { write_file("work/{name}", contents) }
    expect run_command("pack work work.nsk").exit_code == 0
    listing = run_command("list work.nsk")
    expect listing.exit_code == 0
    listed(listing.stdout)
    expect run_command("unpack work.nsk back") == CommandResult {}
    for (name, contents) in files { expect read_file("back/{name}") == contents }
    expect run_command("unpack work.nsk back") == failure("\"back\": it already exists")
  })
}

fn attempts_by(n: Int) -> List<Text> {
  first = """
    fn sum_up(values{n}) \{
      let total{n} = 0;
      for item{n} in values{n} \{
        if item{n} % {n + 2} == 0 \{ total{n} += item{n} * item{n}; } else \{ total{n} -= (item{n} + 1); }
      }
      print(total{n});
      return total{n};
    }

    """
  second = first.replace("  print(total{n});", "print({n});")
  [first, second, second.replace("  let total{n} = 0;", "print({n + 1});")]
}

test "a folder is packed and unpacked" with scenarios {
  with_term(() => {
    packed = run_command("pack term term.nsk")
    before = samples.total.size + samples.renamed_total.size + notes.size
    size = (read_file_bytes("term.nsk") else []).size
    expect packed == CommandResult { stdout: "packed {before} bytes into {size}\n" }
    expect run_command("unpack term.nsk back") == CommandResult {}
    for name in ["ann/sum.toy", "bo/sum.toy", "notes"] {
      expect read_file("back/{name}") == read_file("term/{name}")
    }
  })
}

test "an archive is listed and explained" with scenarios {
  with_term(() => {
    expect run_command("list old.nsk") == CommandResult { stdout: "         5  a/b\n" }
    expect run_command("explain old.nsk").stdout.starts_with("4 tokens, 0 of them in 0 copies\n")
    expect run_command("explain old.nsk c") == failure("the archive has no file named c")

    _ = run_command("pack term term.nsk")
    expect run_command("explain term.nsk bo/sum.toy").stdout == """
      43 tokens, 43 of them in 1 copy
      lines 2-9: 43 tokens from ann/sum.toy, lines 2-9
        sum_even -> evens
        numbers -> xs
        total -> acc
        n -> x

      """
  })
}

test "a carriage return ends a line, with or without a newline after it" with scenarios {
  bo = sum_with("evens", "xs", "acc", "x")
  mixed = "# Adds up the even numbers.\n\rfn evens(xs) \{\r  let acc = 0;\r\n  for x in xs \{\n"
    + "    if x % 2 == 0 \{ acc += x; }\r  }\r\n  return acc;\r}\r"
  (ending, second, lines) = each(("\r", bo.replace("\n", "\r"), "2-8"), ("\r\n", mixed, "3-9"))
  with_term(() => {
    write_file("class/ann.toy", sum_even.replace("\n", ending))
    write_file("class/bo.toy", second)
    expect run_command("pack class class.nsk").exit_code == 0
    expect run_command("explain class.nsk bo.toy") == printed(
      "34 tokens, 34 of them in 1 copy\nlines {lines}: 34 tokens from ann.toy, lines 2-8\n"
        + "  sum_even -> evens\n  numbers -> xs\n  total -> acc\n  n -> x"
    )
  })
}

test "nothing is overwritten" with scenarios {
  with_term(() => {
    before = read_file_bytes("old.nsk")
    expect run_command("pack term old.nsk") == failure("\"old.nsk\": it already exists")
    expect run_command("unpack old.nsk term") == failure("\"term\": it already exists")
    expect read_file_bytes("old.nsk") == before and read_file("term/a/b") is none
  })
}

test "what's missing or isn't an archive is reported" with scenarios {
  with_term(() => {
    expect run_command("pack x x.nsk") == failure("\"x\": no such file or folder")
    expect run_command("unpack term/notes back")
      == failure("\"term/notes\" isn't a sound archive: it doesn't begin as one should")
    expect run_command("pack term").exit_code == 2
  })
}

test "an archive can't write outside its folder" with scenarios {
  name = each("../escaped", "/escaped", "a/../../escaped", "", "../escaped/")
  with_term(() => {
    write_file("bad.nsk", pack_files([file(name, ""), file("a", "")]))
    expect run_command("unpack bad.nsk back").exit_code == 1
    expect read_file("escaped") is none and read_file("back/a") is none
  })
}

test "an archive of several parts is unpacked" with scenarios {
  with_term(() => {
    expect run_command("unpack parts.nsk back") == CommandResult {}
    expect ["a/b/c", "a/d", "e"].map(name => read_file("back/{name}") else "")
      == ["x; ", "x; x; ", "x; x; x; "]

    _ = run_command("pack back again.nsk")
    expect run_command("list again.nsk") == run_command("list parts.nsk")
    expect run_command("unpack parts.nsk term") == failure("\"term\": it already exists")
  })
}

test "nor can an archive of several parts write outside, or twice to one name" with scenarios {
  name = each(
    "../escaped",
    "/escaped",
    "a/../../escaped",
    "",
    "..",
    "../escaped/",
    "b//c",
    "a",
    "a/b",
    ".partial-tree-of-x",
  )
  with_term(() => {
    write_file("bad.nsk", in_parts([name, "a", "z"]))
    expect run_command("unpack bad.nsk back").exit_code == 1
    expect read_file("escaped") is none and read_file("back/a") is none
  })
}

test "damage in the last part leaves nothing unpacked" with scenarios {
  with_term(() => {
    write_file("bad.nsk", with_last_part_damaged())
    expect run_command("unpack bad.nsk back")
      == failure("\"bad.nsk\" isn't a sound archive: its files aren't those that were packed")
    expect read_file("back/a") is none
  })
}

test "a reader that goes away ends the tool quietly" with scenarios {
  with_term(() => {
    process = start_command("list old.nsk")
    process.close_output()
    expect process.wait_for_exit(1m) == 141
  })
}

test "a class in which each student has three attempts" with scenarios {
  var files = List<(Text, Text)>(), expected = ""
  for n in 0..22 {
    sizes = match n {
      0..=7 => [187, 180, 172]
      8 => [188, 181, 173]
      9 => [188, 181, 174]
      else => [200, 193, 185]
    }

    for number, attempt in attempts_by(n) {
      name = "s{n.zero_pad(2)}/try{number}.toy"
      expected.add("       {sizes[number]}  {name}\n")
      files.push((name, attempt))
    }
  }

  expect_round_trip(files, listed => { expect listed == expected })
}

test "tables of results, and a runaway answer's output" with scenarios {
  var files: List<(Text, Text)> = [("output.txt", List.filled_by(300, i => "{i}\n").join(""))]
  for number, n in [0, 1, 2, 0] {
    rows =
      List.filled_by(40, i => "{(37 * n + 101 * i) % 1000},{(11 * n * n + 7 * i * i) % 1000}\n")
    files.push(("s{number}.csv", rows.join("")))
  }

  expected = "     1,090  output.txt\n       302  s0.csv\n       307  s1.csv\n"
    + "       308  s2.csv\n       302  s3.csv\n"
  expect_round_trip(files, listed => { expect listed == expected })
}
