// Tests of commands that run at once, or that meet a crash or a failing disk.
import server/scenarios {
  CommandResult, check_all_or_nothing, check_concurrent, read_file, run_command, start_command,
  write_file,
}
import ../main { with_term }
import ../samples

table Writing  | arguments: Str {
  pack         | "pack term new.nsk"
  unpack       | "unpack old.nsk back"
  unpack_parts | "unpack parts.nsk back"
  add          | "add old.nsk term"
  add_to_parts | "add parts.nsk term"
  add_versions | "add --versions parts.nsk live"
}

test "two commands at once act as if one ran after the other" (writing: Writing) with scenarios {
  with_term(() => check_concurrent(writing.arguments, writing.arguments))
}

test "whatever fails, the output is whole or absent" with scenarios {
  set_time_limit(120s)
  with_term(() => check_all_or_nothing(each(Writing.all).arguments))
}

test "adds at once take turns, and a reader sees the archive from before one or after it"
    with scenarios {
  set_time_limit(120s)
  other = each("add old.nsk more", "add old.nsk clash", "list old.nsk")
  with_term(() => {
    write_file("more/cy/sum.toy", samples.total)
    write_file("clash/notes", "other notes")
    check_concurrent("add old.nsk term", other)
  })
}

test "of three adds at once, none undoes another" with scenarios {
  with_term(() => {
    for name in ["x", "y", "z"] { write_file("{name}/{name}", name) }
    simulate(only: [:slow], () => {
      running = ["x", "y", "z"].map(name => start_command("add old.nsk {name}"))
      for process in running { expect process.wait_for_exit(10m) == 0 }
    })

    expect run_command("list old.nsk").stdout
      == "         5  a/b\n         1  x\n         1  y\n         1  z\n"
  })
}

test "of three versions added at once, each gets a number of its own" with scenarios {
  with_term(() => {
    for name in ["x", "y", "z"] { write_file("{name}/a/b", name) }
    simulate(only: [:slow], () => {
      running = ["x", "y", "z"].map(name => start_command("add --versions old.nsk {name}"))
      for process in running { expect process.wait_for_exit(10m) == 0 }
    })

    expect run_command("unpack old.nsk back") == CommandResult {}
    expect read_file("back/a/b") == "x = 1"
    expect [2, 3, 4].map(number => read_file("back/a/b~{number}") else "").sorted()
      == ["x", "y", "z"]
  })
}
