import server/scenarios { read_file, run_command }
import ./packer { Sizes, pack_files }
import ./unpacked { File }

// Prints whether the files were written in bulk.
fn unpack_two_parts() {
  files = ["a", "b/c"].map(name => File { name: copy name.bytes, contents: copy name.bytes })
  bytes = pack_files(files, Sizes { fewest_alike: 0, novel_eighths: 8, block_bytes: 0 })
  opened = archive.open(bytes)
  file_trees.save_tree_with("back", system.TreeOptions { max_total_bytes: 100 }, (edit tree) => {
    Console.print("{try_to_fill("back", opened, edit tree)}")
  })
}

fn run_unpack() -> u8 {
  unpack_two_parts() catch _ { return 1 }
  0
}

// If the library kept its tree elsewhere, unpacking would be slower, and no other test would fail.
test "the folder that's found is the one that the save puts in place" with scenarios {
  scenarios.run(run_unpack, autostart: false, () => {
    expect run_command("").stdout == "true\n"
    expect read_file("back/a") == "a" and read_file("back/b/c") == "b/c"
  })
}
