// The namesake command. It exits with 1 if the work failed, and with 2 for a wrong command line.
import cli
import error
import file_trees
import io
import system
import ./archive { Unpacked }
import ./folders
import ./reports

// It only writes to the disk by saving a new file or building a new folder.
claim never uses files except [
  files.read,
  io.save_new,
  file_trees.save_tree_with,
  file_trees.TreeWriter.add_file,
  file_trees.TreeWriter.add_folder,
]

// Packs source files, and stores those that differ only in their names almost once.
type Command =
  | pack(folder: cli.File, archive: cli.File)    // pack all that's in a folder into a new archive
  | unpack(archive: cli.File, folder: cli.File)  // unpack an archive into a new folder
  | list(archive: cli.File)                      // list an archive's files
  | explain(archive: cli.File, name: Text?)      // show each stream's size, or one file's copies

Command is cli.Cli

fn pack(folder: Path, archive_path: Path) {
  // `save_new` would refuse this too, but only after all the work.
  if io.exists(archive_path) { fail io.error(archive_path, :exists) }

  files = folders.read(folder)
  bytes = archive.pack(files)
  io.save_new(archive_path, bytes)

  before = files.sum(file => file.contents.size)
  Console.print("packed {before.with_commas()} bytes into {bytes.size.with_commas()}")
}

fn open_archive(path: Path) -> Unpacked {
  bytes = io.read(path)
  archive.unpack(bytes) catch damage {
    fail error.other("{path} isn't a sound archive: {damage.message}")
  }
}

fn explain(unpacked: Unpacked, name: Text?) -> Text {
  wanted = name else return reports.summary(unpacked)
  raw_name = system.raw_name_bytes(wanted)
  index = unpacked.files.find_where(file => file.name == raw_name)
    else fail error.other("the archive has no file named {wanted}")
  reports.copies_of(unpacked, index)
}

fn print(text: Str) { io.with_stdout(add => add(text)) }

fn run(command: Command) {
  match command {
    :pack(folder, archive_file) => pack(folder.path(), archive_file.path())
    :unpack(archive_file, folder) => {
      folders.write(folder.path(), open_archive(archive_file.path()).files)
    }
    :list(archive_file) => print(reports.listing(open_archive(archive_file.path())))
    :explain(archive_file, name) => print(explain(open_archive(archive_file.path()), name))
  }
}

fn main() -> u8 {
  command = cli.read<Command>("namesake") catch e { return cli.report(e) }
  run(command) catch e { return io.report(1, "namesake: {e}") }
  0
}
