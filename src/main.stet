// The namesake command. It exits with 1 if the work failed, and with 2 for a wrong command line.
import cli
import cores
import error
import file_trees
import io
import runtime
import system
import unix { FileControl }
import ./adder { Added, Clash, IfChanged }
import ./archive { Archive }
import ./budget { Budget }
import ./bulk_write
import ./damage { Damage }
import ./folders
import ./live { View }
import ./packer
import ./reports
import ./turns { Turn }

// It only writes to the disk by saving a new file, building a new folder or updating an archive.
// The two functions of bulk_write have claims of their own.
claim never uses files except [
  files.read,
  io.save_new,
  io.open_to_write,
  io.File.lock,
  io.update,
  file_trees.save_tree_with,
  file_trees.TreeWriter.add_file,
  file_trees.TreeWriter.add_folder,
  bulk_write.open_unfinished_tree,
  bulk_write.add_file,
  FileControl.sync_filesystem,
]

// Only `add` replaces a file, or locks one.
claim never uses io.update except [Turn.finish]
claim never uses io.open_to_write except [turns.wait_for]
claim never uses Turn.finish except [add]
claim never uses turns.wait_for except [add]

// A folder that's there already is never replaced.
claim before file_trees.save_tree_with(_, options, _) { not options.replace_target }

// Files are only written in bulk by way of these two, whose claims say where they go.
claim never uses bulk_write.add_file except [bulk_write.try_to_fill]
claim never uses bulk_write.try_to_fill except [folders.write]

// Packs source files, and stores those that differ only in their names almost once.
data Options {
  no_limit: Bool,  // read an archive even if it seems too large for the memory
  command: Command,
}

type Command =
  | pack(folder: cli.File, archive: cli.File)  // pack all that's in a folder into a new archive
  | add(archive: cli.File, folder: cli.File, Adding)  // add all that's in a folder to an archive
  | unpack(archive: cli.File, folder: cli.File)  // unpack an archive into a new folder
  | list(archive: cli.File)  // list an archive's files
  | explain(archive: cli.File, name: Text?)  // show each stream's size, or one file's copies

data Adding {
  versions: Bool,  // store a file that has changed as a new version: NAME~2, NAME~3 and so on
}

fn Adding.if_changed(self) -> IfChanged {
  if @versions { :new_version } else { :clash }
}

Options is cli.Cli { command as "COMMAND" }

fn pack(folder: Path, archive_path: Path) {
  // `save_new` would refuse this too, but only after all the work.
  if io.exists(archive_path) { fail io.error(archive_path, :exists) }

  names = folders.list(folder, :refuse)
  packed = packer.pack(names, index => folders.read(folder, names[index]))
  io.save_new(archive_path, packed.bytes)
  Console.print(
    "packed {packed.source_size.with_commas()} bytes into {packed.bytes.size.with_commas()}"
  )
}

// The limit is the machine's or the container's, unless STET_MEMORY lowers it. The decoders only
// count roughly, so they get half.
fn memory_budget() -> Budget {
  limit = runtime.read(:memory_limit) else return budget.unlimited
  Budget.of(limit / 2)
}

fn open(bytes: [u8], room: Budget) -> Archive { archive.open(bytes, room, cores.count()) }

fn damage_error(path: Path, damage: Damage) -> error.Error {
  if damage == :too_large {
    error.other("{path} stands for more than may fit in memory. To try anyway, use --no-limit")
  } else {
    error.other("{path} isn't a sound archive: {damage.message}")
  }
}

fn clash_error(clash: Clash) -> error.Error {
  name = system.unquoted_line(system.decode_file_name(clash.name))
  error.other("{name} differs from what's in the archive")
}

// An archive's parts are only decoded as they're used, so damage may come to light at any point.
fn with_archive<E>(path: Path, room: Budget, use: fn(Archive) fails E | Damage) {
  use(open(io.read(path), room)) catch Damage(damage) { fail damage_error(path, damage) }
}

fn add(archive_path: Path, folder: Path, if_changed: IfChanged, room: Budget) {
  // The archive is the one thing that's locked or replaced.
  claim before turns.wait_for(path) { path == archive_path }
  claim before Turn.finish(turn, _) { turn.path == archive_path }

  // An add that's refused prints nothing.
  claim before Console.print(_) { Turn.finish returned _ }
  claim never uses Stdout except [Console.print]

  turn = turns.wait_for(archive_path)
  if io.is_within(archive_path, folder) { fail error.other("{folder} holds the archive itself") }

  read_ahead = room.share(budget.read_ahead_share)
  added = live.with_view(folder, read_ahead, view => add_view(turn, view, if_changed, room))
  turn.finish(added.bytes)

  for version in added.versions { Console.print(reports.version_line(version)) }
  files = added.file_count.with_noun("file", "files")
  Console.print("added {files}, {added.repeated_count.with_commas()} already there")
}

// Works out the archive that has the files in `view` as well. Nothing is saved yet.
fn add_view(turn: Turn, view: View, if_changed: IfChanged, room: Budget) -> Added {
  adder.add(open(turn.contents, room), view.names, if_changed, name => view.read(name)) catch e {
    match e {
      Damage(damage) => fail damage_error(turn.path, damage)
      Clash(clash) => fail clash_error(clash)
      else => fail e
    }
  }
}

fn explain(opened: Archive, name: Text?) -> Text {
  wanted = name else return reports.summary(opened)
  (part, index) = opened.find(system.raw_name_bytes(wanted))
    else fail error.other("the archive has no file named {wanted}")
  reports.copies_of(opened.unpack(part, opened.room), index)
}

fn print(text: Str) { io.with_stdout(add => add(text)) }

fn run(options: Options) {
  room = if options.no_limit { budget.unlimited } else { memory_budget() }
  match options.command {
    :pack(folder, archive_file) => pack(folder.path(), archive_file.path())
    :add(file, folder, adding) => add(file.path(), folder.path(), adding.if_changed(), room)
    :unpack(file, folder) =>
      with_archive(file.path(), room, opened => folders.write(folder.path(), opened))
    :list(file) => with_archive(file.path(), room, opened => print(reports.listing(opened)))
    :explain(file, name) => with_archive(file.path(), room, opened => print(explain(opened, name)))
  }
}

fn main() -> u8 {
  options = cli.read<Options>("namesake") catch e { return cli.report(e) }
  run(options) catch e { return io.report(1, "namesake: {e}") }
  0
}
