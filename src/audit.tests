import ./packer { Sizes, pack_files }
import ./unpacked { File }

// All in the first format, all in one block, and each file in a block of its own.
const layouts: List<Sizes> = [
  Sizes {},
  Sizes { fewest_alike: 0, novel_eighths: 8 },
  Sizes { fewest_alike: 0, novel_eighths: 8, block_bytes: 0 },
]

// Each file is a name, a space and its contents.
fn packed(files: [Str]) -> List<u8> {
  pack_files(
    files.map(text => File {
      name: copy text.cut(' ').0.bytes,
      contents: copy text[2..].trim().bytes,
    }),
    each(layouts),
  )
}

fn keeps(after: [Str]) -> Bool {
  before = packed(["a x;", "b y; y;", "c/"])
  keeps_files(packed(after), archive.open(before))
}

test "an archive may gain files, and fill an empty folder" {
  expect keeps(["0 z", "a x;", "b y; y;", "c/d"])
}

test "a file that's lost, changed, renamed or swapped is noticed" {
  after: List<Str> = each(["a x;"], ["a x;", "b y; z;"], ["a x;", "d y; y;"], ["a y; y;", "b x;"])
  expect not keeps(after)
}

test "so is an archive that doesn't open" {
  before = packed(["a x;"])
  expect not keeps_files(before[1..], archive.open(before))
}
