// Sets the scene for the tests in commands/, which run the real main on a simulated machine.
import crc
import server/scenarios { CommandResult }
import ./fixtures { Way, file, pack_files }
import ./samples

// The contents of term/notes, which aren't text.
pub const notes = "\"never closed /* \0"

// An archive in which each file is a part of its own.
pub fn in_parts(names: [Text]) -> List<u8> {
  files = List.filled_by(names.size, i => {
    contents = if names[i].ends_with("/") { "" } else { "x; ".repeat(i + 1) }
    file(names[i], contents)
  })

  Way.many_blocks.pack(files)
}

// An archive that opens, and whose damage only shows as its last part is read.
pub fn with_last_part_damaged() -> List<u8> {
  var bytes = in_parts(["a", "b", "c"])
  bytes.truncate(bytes.size - 4)
  bytes[bytes.size - 1] ^= 1  // This is in the checksum of the last part's files.
  bytes.put_le32(crc.crc32(0, bytes))
  bytes
}

// Plays a scene on a machine that has just these files.
pub fn with_machine(files: [(Str, [u8])] = [], scene: fn()) {
  scenarios.run(main, autostart: false, files: files, scene)
}

// This machine has a few folders and archives.
pub fn with_term(scene: fn()) {
  with_machine(
    [
      ("term/ann/sum.toy", samples.total),
      ("term/bo/sum.toy", samples.renamed_total),
      ("term/notes", notes),
      ("live/a/d", "changed"),
      ("old.nsk", pack_files([file("a/b", "x = 1")])),
      ("parts.nsk", in_parts(["a/b/c", "a/d", "e", "f/"])),
    ],
    scene,
  )
}

pub fn printed(line: Str) -> CommandResult { CommandResult { stdout: "{line}\n" } }

pub fn failure(message: Str) -> CommandResult {
  CommandResult { exit_code: 1, stderr: "namesake: {message}\n" }
}
