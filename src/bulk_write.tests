import server/scenarios { read_file, run_command }
import ./budget { Budget }
import ./fixtures { Way, file, pack_files }
import ./sizing { Sizes }
import ./unpacked { File }

// Prints whether the files were written in bulk.
fn unpack_two_parts() {
  bytes = Way.many_blocks.pack(["a", "b/c"].map(name => file(name, name)))
  opened = archive.open(bytes)
  file_trees.save_tree_with("back", system.TreeOptions { max_total_bytes: 100 }, (edit tree) => {
    Console.print("{try_to_fill("back", opened, edit tree)}")
  })
}

fn run_unpack() -> u8 {
  unpack_two_parts() catch _ { return 1 }
  0
}

// If the library kept its tree elsewhere, unpacking would be slower, and no other test would fail.
test "the folder that's found is the one that the save puts in place" with scenarios {
  scenarios.run(run_unpack, autostart: false, () => {
    expect run_command("").stdout == "true\n"
    expect read_file("back/a") == "a" and read_file("back/b/c") == "b/c"
  })
}

// The files of each folder are a part, and the later ones outgrow a share of the room.
fn growing_files() -> List<File> {
  List.filled_by(9, i => {
    contents = "{["a;", "b*", "c-"][i / 3].repeat(40 + 5000 * (i % 3))}{i}"
    file("{i / 3}/{i}", contents)
  })
}

fn unpack_growing_parts() -> u8 {
  sizes = Sizes { ..Way.one_block.sizes, fewest_files: 1 }
  bytes = pack_files(growing_files(), sizes)
  {
    opened = archive.open(bytes, Budget.of(350_000), 64)
    Console.print("{opened.part_count()}")
    file_trees.save_tree_with("back", system.TreeOptions { max_total_bytes: 100 }, (edit tree) => {
      Console.print("{try_to_fill("back", opened, edit tree)}")
    })
  } catch _ {
    return 1
  }

  0
}

test "parts that outgrow their shares halfway have each file written once" with scenarios {
  scenarios.run(unpack_growing_parts, autostart: false, () => {
    expect run_command("").stdout == "3\ntrue\n"
    for one in growing_files() {
      expect read_file("back/{one.name.utf8_lossy()}") == one.contents.utf8_lossy()
    }
  })
}
