// Tests of a folder whose files go, or can't be read, while a command is at work on it.
import server/scenarios {
  CommandResult, main_host, read_file_bytes, remove_file, run_command, write_file,
}
import sim
import ../fixtures { Way, file }
import ../main { failure, with_machine, with_term }

// No command here makes this many file operations.
const last_operation = 60

// Runs a command, and makes a change just before one of its file operations. Returns none if the
// command ended before that one.
inline fn run_with_change(
  arguments: Str,
  operation: Int,
  change: concurrent fn(),
) -> CommandResult? {
  (ended, changed) =
    sim.pause_at_file_operation(operation, 1m, () => run_command(arguments), _ => change())
  if changed is none { none } else { ended }
}

fn remove_folder(path: Str) {
  main_host().edit_disk(disk => { _ = disk.folders.swap_remove(path) })
}

// Something that goes from the live folder, with any folder that goes too, and any file that comes.
table Fleeting   | path: Str     | folder: Str | successor: Str {
  new_file       | "a/c"         | ""          | ""
  stored_file    | "a/kept"      | ""          | ""
  changed_file   | "a/redone"    | ""          | ""
  like_a_version | "a/changed~2" | ""          | ""
  last_file      | "b/c"         | ""          | ""
  whole_folder   | "b/c"         | "b"         | ""
  to_a_folder    | "a/c"         | ""          | "a/c/late"
  to_a_file      | "late/c"      | "late"      | "late"
}

fn Fleeting.go(self) {
  remove_file("night/{@path}")
  if @folder != "" { remove_folder("night/{@folder}") }
  if @successor != "" { write_file("night/{@successor}", "came late") }
}

// What an add printed, and then the archive's listing. This puts the archive back as it was.
fn outcome(added: CommandResult, before: [u8]) -> (CommandResult, Text) {
  listed = run_command("list term.nsk").stdout
  write_file("term.nsk", before)
  (added, listed)
}

test "an add goes on when the server renames a file over an answer" with scenarios {
  set_time_limit(120s)
  operation = each(1..=last_operation)
  with_term(() => {
    write_file("night/ann.toy", "x = 1")
    write_file("night/ann.toy.tmp", "x = 2")
    write_file("night/bo.toy", "y = 1")
    added = run_with_change("add --versions old.nsk night", operation, () => {
      write_file("night/ann.toy", "x = 2")
      remove_file("night/ann.toy.tmp")
    }) else return

    expect operation < last_operation  // So no operation was left out.
    expect (added.exit_code, added.stderr) == (0, "")
    expect run_command("list old.nsk").stdout.contains("  bo.toy\n")
  })
}

test "whatever goes and whenever, an add is as if that had stayed or had never been there"
    with scenarios {
  set_time_limit(120s)
  (fleeting, has_versions) = (each(Fleeting.all), each(false, true))
  way = each(Way.first_format, Way.many_blocks)
  operation = each(1..=last_operation)
  if fleeting == :changed_file and not has_versions { return }  // That's a clash.

  stored = ["a/changed", "a/kept", "a/redone", "a/same"]
  before = way.pack(stored.map(name => file(name, "x;".repeat(name.size))))
  arguments = if has_versions { "add --versions term.nsk night" } else { "add term.nsk night" }
  with_machine([("term.nsk", before)], () => {
    for name in stored[..] + ["a/new", "z/new", fleeting.path] {
      is_changed = has_versions and name is "a/changed" | "a/redone"
      write_file("night/{name}", "x;".repeat(name.size + Int(is_changed)))
    }

    if_it_stayed = outcome(run_command(arguments), before)
    added = run_with_change(arguments, operation, () => fleeting.go()) else return
    expect operation < last_operation

    found = outcome(added, before)
    expect found.0.exit_code == 0
      and ["a/new", "z/new"].all(name => found.1.contains("10  {name}\n"))

    // What has only just come may be missed.
    if_it_had_gone = outcome(run_command(arguments), before)
    if fleeting.successor != "" {
      remove_file("night/{fleeting.successor}")
      remove_folder("night/{fleeting.path}")
    }

    expect [if_it_stayed, if_it_had_gone, outcome(run_command(arguments), before)].has(found)
  })
}

test "an add still stops if a file or a folder can't be read" with scenarios {
  (adding, denied) = (each("add", "add --versions"), each("term/ann", "term/notes"))
  with_term(() => {
    before = read_file_bytes("old.nsk")
    main_host().edit_disk(disk => disk.denied.push(denied))
    expect run_command("{adding} old.nsk term") == failure("\"{denied}\": access is denied")
    expect read_file_bytes("old.nsk") == before
  })
}

test "an add stops if its whole folder goes, and a pack if a file does" with scenarios {
  set_time_limit(120s)
  is_add = each(false, true)
  with_term(() => {
    var refusals = Set<Text>()
    for operation in 1..=last_operation {
      write_file("night/c", "x = 2")
      arguments = if is_add { "add old.nsk night" } else { "pack night {operation}.nsk" }
      ended = run_with_change(arguments, operation, () => {
        remove_file("night/c")
        if is_add { remove_folder("night") }
      }) else break

      if ended.exit_code != 0 { refusals.add(ended.stderr) }
    }

    missing = if is_add { "night" } else { "night/c" }
    expect refusals.keys() == [failure("\"{missing}\": no such file or folder").stderr]
  })
}
