// The namesake command. It exits with 1 if the work failed, and with 2 for a wrong command line.
import cli
import error
import io
import ./archive { Unpacked }
import ./folders

// Packs source files, and stores those that differ only in their names almost once.
type Command =
  | pack(folder: cli.File, archive: cli.File)    // pack all that's in a folder into a new archive
  | unpack(archive: cli.File, folder: cli.File)  // unpack an archive into a new folder

Command is cli.Cli

fn pack(folder: Path, archive_path: Path) {
  // `save_new` would refuse this too, but only after all the work.
  if io.exists(archive_path) { fail io.error(archive_path, :exists) }

  files = folders.read(folder)
  bytes = archive.pack(files)
  io.save_new(archive_path, bytes)

  before = files.sum(file => file.contents.size)
  Console.print("packed {before.with_commas()} bytes into {bytes.size.with_commas()}")
}

fn open_archive(path: Path) -> Unpacked {
  bytes = io.read(path)
  archive.unpack(bytes) catch damage {
    fail error.other("{path} isn't a sound archive: {damage.message}")
  }
}

fn run(command: Command) {
  match command {
    :pack(folder, archive_file) => pack(folder.path(), archive_file.path())
    :unpack(archive_file, folder) => {
      folders.write(folder.path(), open_archive(archive_file.path()).files)
    }
  }
}

fn main() -> u8 {
  command = cli.read<Command>("namesake") catch e { return cli.report(e) }
  run(command) catch e { return io.report(1, "namesake: {e}") }
  0
}
