import ./fixtures { Way, file }

// Each file is a name, a space and its contents.
fn packed(files: [Str]) -> List<u8> {
  way = each(Way.first_format, Way.one_block, Way.many_blocks)
  way.pack(files.map(text => file(text.cut(' ').0, text[2..].trim())))
}

fn keeps(after: [Str]) -> Bool {
  before = packed(["a x;", "b y; y;", "c/"])
  keeps_files(packed(after), archive.open(before))
}

test "an archive may gain files, and fill an empty folder" {
  expect keeps(["0 z", "a x;", "b y; y;", "c/d"])
}

test "a file that's lost, changed, renamed or swapped is noticed" {
  after: List<Str> = each(["a x;"], ["a x;", "b y; z;"], ["a x;", "d y; y;"], ["a y; y;", "b x;"])
  expect not keeps(after)
}

test "so is an archive that doesn't open" {
  before = packed(["a x;"])
  expect not keeps_files(before[1..], archive.open(before))
}
