import codec
import random
import tasks
import ./fixtures { Way, file, files_in, forged, named, named_texts, pack_files, sample_files }
import ./lexer
import ./reports
import ./samples { Change, Entry, Fragment, Naming, listing, source_of }
import ./shapes
import ./sizing { Sizes }

test "any files come back exactly" (files: List<File>, way: Way) {
  expect files_in(way.pack(files)) == files
}

test "programs come back exactly, valid or not" (sources: List<List<Fragment>>, way: Way) {
  files = named(sources.map(source => source_of(source)))
  expect files_in(way.pack(files)) == files
}

test "no files, and empty ones" {
  files = named(List.filled(each(0, 1, 3), List<u8>()))
  expect files_in(each(Way.all).pack(files)) == files
}

test "a renamed program costs its new names and a few bytes" {
  alone = pack_files(named_texts([samples.total])).size
  both = pack_files(named_texts([samples.total, samples.renamed_total])).size
  expect both - alone <= "1.toy evens xs acc x ".size + 8
}

test "thirty copies of a program that only declares names are stored almost once" {
  program = listing(:declaration, :all_new, 500, 1)
  expect pack_files(named(List.filled(30, program))).size - pack_files(named([program])).size
    < 29 * 120
}

fn renamed(source: [u8], names: [Str]) -> List<u8> {
  var output = List<u8>(), at: Size = 0
  while at < source.size {
    end = lexer.piece_at(source, at).end
    if names.any(name => name.bytes == source[at..end]) { output.extend("other_") }
    output.extend(source[at..end])
    at = end
  }

  output
}

// Once the codes have met a few twins, a name that's kept takes a bit or two of a table.
fn expect_cheap_twin(way: Way, original: [u8], name_count: Size) {
  twins = List.filled(3, copy original)
  last = each(copy original, renamed(original, ["n1_7", "n7"]))
  expect way.pack(named(twins + [last])).size - way.pack(named(twins)).size <= name_count / 4 + 64
}

test "a twin costs little more than its changed names, however alike its passages are" {
  set_time_limit(120s)
  (entry, count) = (each(Entry.all), each(300, 3000))
  original = listing(entry, each(Naming.all), count, 1) + each([], samples.answer(1, 0))
  way = each(Way.first_format, Way.one_block)
  expect_cheap_twin(way, original, if entry == :row { 2 * count } else { count })
}

test "so does one in which several whole passages have the same shape" {
  set_time_limit(120s)
  count = 2 * shapes.max_length + 10
  expect_cheap_twin(:one_block, listing(:word, :all_new, count, 1), count)
}

type Work = answer | declarations | words | results | long_line

fn Work.first_attempt(self, student: Int) -> List<u8> {
  match self {
    :answer => samples.answer(1, student, 60).replace("v", "s{student}")
    :declarations => listing(:declaration, :all_new, 100, student)
    :words => listing(:word, :all_new, 100, student)
    :results => samples.results(100, student)
    :long_line => samples.results(100, student).replace("\n", ",") + samples.answer(student, 0, 8)
  }
}

// The new line is unlike the others, or has just their shape.
fn Work.new_line(self, is_alike: Bool, number: Int) -> Text {
  match self {
    :declarations if is_alike => "let added{number} = 0;"
    :words if is_alike => "added{number}"
    :results if is_alike => "{number},{number}"
    else => "print({number});"
  }
}

// Adds attempts that each change any line of any earlier one.
fn add_attempts(edit sources: List<List<u8>>, work: Work, is_alike: Bool, count: Size) {
  var rng = random.new(count)
  for _ in 0..count {
    (earlier, change) = (rng.below(sources.size), Change.all[rng.below(Change.all.size)])
    line = work.new_line(is_alike, sources.size)
    sources.push(samples.changed(sources[earlier], change, rng.below(1000), line))
  }
}

test "an attempt that changes one line of an earlier one costs little more than that line" {
  set_time_limit(120s)
  (work, is_alike) = (each(Work.all), each(false, true))

  // The first format even for this many, one block, and blocks that are a third or so of the whole.
  sizes = each(Sizes { fewest_alike: 1000 }, Way.one_block.sizes, Sizes {
    ..Way.many_blocks.sizes,
    batch_bytes: 0,
    block_bytes: 50_000,
  })

  // The first attempts at it let the codes learn.
  var sources = List.filled_by(12, student => work.first_attempt(student))
  add_attempts(edit sources, work, is_alike, 100)
  before = pack_files(named(sources), sizes).size
  add_attempts(edit sources, work, is_alike, 30)

  // A name that's kept takes a bit or two of a table.
  name_count = if work is :declarations | :words { 100 } else { 10 }
  expect pack_files(named(sources), sizes).size - before <= 30 * (30 + name_count / 4)
}

// In each of these, the tokens don't show which line is which.
type Drawing = board | steps | indented | columns

fn Drawing.text(self, line_count: Size, seed: Int) -> List<u8> {
  var rng = random.new(seed)
  match self {
    :board => samples.board(line_count, seed)
    :steps => samples.steps(line_count)
    :indented =>
      List.filled_by(line_count, _ => "{" ".repeat(rng.below(40))}step();\n").join("").into_bytes()
    :columns => List
      .filled_by(line_count, i => "x{" ".repeat(rng.below(9))}/* {i} */ = 0;\n")
      .join("")
      .into_bytes()
  }
}

test "so does each of a series, in a file whose lines differ only in their layout" {
  set_time_limit(120s)
  (drawing, way) = (each(Drawing.all), each(Way.first_format, Way.one_block))
  var rng = random.new(each(0..4)), sources = [drawing.text(300, 0)].list()
  var size = way.pack(named(sources)).size
  for number in 1..=4 {
    line = drawing.text(1, number).trim_chars("\n").utf8_lossy()
    change = Change.all[rng.below(Change.all.size)]
    sources.push(samples.changed(sources[number - 1], change, rng.below(300), line))
    before = replace(edit size, way.pack(named(sources)).size)
    expect size - before <= 100
  }
}

// What's packed first decides which tokens and which table entries are cheap.
type Opening = nothing | answers | short_listings | mixed_listing

fn Opening.sources(self, entry: Entry) -> List<List<u8>> {
  match self {
    :nothing => []
    :answers => List.filled_by(4, student => samples.answer(1, student))
    :short_listings => List.filled_by(50, seed => listing(entry, :all_new, 3, seed))
    :mixed_listing => [listing(entry, :reused, 300, 0)]
  }
}

// In a test, CPU time is counted in calls and loop passes, so it's the same on every machine.
test "the work of packing is in step with the input, however alike its passages are" {
  set_time_limit(120s)
  entry = each(Entry.all)
  last = listing(entry, each(Naming.all), 3000, 99) + each([], samples.answer(1, 0))
  files = named(each(Opening.all).sources(entry) + [last])
  way = each(Way.first_format, Way.one_block)
  limits = tasks.Limits { cpu: :total(12us * files.sum(file => file.contents.size)) }
  expect tasks.isolated(limits: limits, () => way.pack(files)) succeeds
}

test "a change to any byte is refused, and so is an archive that's cut short or extended" {
  bytes = each(Way.all).pack(sample_files())
  for at in 0..bytes.size {
    var changed = copy bytes
    changed[at] ^= 1 << (at % 8)
    expect open(changed) fails :not_archive | :bad_checksum
    expect open(bytes[..at]) fails :not_archive | :bad_checksum
  }

  expect open(bytes + [0]) fails :bad_checksum
}

test "a forged archive is refused or has the same contents" (changes: List<(u16, u8)>, way: Way) {
  files = files_in(forged(way.pack(sample_files()), changes)) catch _ { return }
  expect files.map(file => file.contents) == sample_files().map(file => file.contents)
}

fn report_on(bytes: [u8]) {
  opened = open(bytes)
  listed = reports.listing(opened)
  expect listed.lines().size == opened.file_count()
  _ = reports.summary(opened)
  for index in 0..opened.file_count() {
    (part, place) = opened.find(opened.name_of(index)) else panic("it has that name")
    _ = reports.copies_of(opened.unpack(part, opened.room), place)
  }
}

test "whichever byte is forged, an archive is refused or can be reported on" {
  set_time_limit(120s)
  bytes = each(Way.all).pack(sample_files())
  report_on(bytes)
  for at in 0..bytes.size - 4 {
    report_on(forged(bytes, [(u16(at), bytes[at] ^ (1 << (at % 8)))])) catch Damage(_) {}
  }
}

const ann: [u8] = embed "../example/ann.toy"
const bo: [u8] = embed "../example/bo.toy"

fn example_files() -> List<File> { [file("ann.toy", ann), file("bo.toy", bo)] }

test "an archive that the first release wrote still opens, and a few files still give it" {
  hex = "4e534b01440f0f0d9ecce2d702a5f15acfd2d2683d2528238cc5197bd23361d5a4fd8398086d8eab"
    + "78d18aeffb56a2af8dd0a97179e130d12a67fd0010120edd2a80c9c5d26e6ac2dcc6d317db191c17"
    + "dd0fce5c1716447013a118796f864cba0d2cac0652932021dda03d020fbf41e015d7476943f292f0"
    + "4a003ca42494411de49446dd966ceb5ad00ca9b9d299b272a3f29bf8a8160140d7b6fe6d4b6ed90e"
  bytes = codec.from_hex(hex) else panic("it's hex")
  expect files_in(bytes) == example_files() and pack_files(example_files()) == bytes
}

test "an archive that was written in the second format still opens" {
  hex = "4e534b021400020002616e6e00032e746f79030001626f0503010001bc0100300008000139bab680"
    + "022fb2bb32b7018003373ab6b16391cc0c033a1bce86136018000301f1975cd40278d70c26331bdc"
    + "001800050000200300002300000a0302020203010102010103f02a00010000230000200003416464"
    + "730001103ab80079d1a194000932bb76e0003cdc753698b9cb0020b806265285f217f0952194ee2b"
    + "042c41425a02cbd9eee10196022c386c80c586a0052800818618610016f80008040000040c040004"
    + "1004040404040c1417f000020002d7b6fe6da4b51d23"
  expect files_in(codec.from_hex(hex) else panic("it's hex")) == example_files()
}

test "each file has to be in just one part" {
  one = block.pack([['x']], [block.Kin {}])
  members: List<Size> = each([0], [2])
  bytes =
    laid_out([['a'], ['b']], [Part { members: [0], block: one }, Part { members, block: one }])
  expect open(bytes) fails Damage.wrong_files
  expect open(laid_out([['a']], [])) fails Damage.wrong_files
}

// Each of these packs into next to nothing, and swells in a different stream.
table Bomb   | text: Text {
  tokens     | "a;".repeat(70_000)
  long_words | "{"w".repeat(1000)} ".repeat(500)
  long_gaps  | "a{" ".repeat(1000)}".repeat(500)
  comments   | "a /*{"c".repeat(1000)}*/".repeat(500)
  marks      | "a{"#\n".repeat(100)}".repeat(250)
  pieces     | "Abcdefghij".repeat(12_000)
  binary     | "\0".repeat(60_000)
}

// Reads each part in its share.
fn read_within(bytes: [u8], room: Size, core_count: Size = 1) {
  opened = open(bytes, Budget.of(room), core_count)
  for part in 0..opened.part_count() {
    opened.each_file(part, opened.share, (_, _) => {})
  }
}

test "an archive that stands for more than its budget is refused" {
  set_time_limit(120s)
  (bomb, way) = (each(Bomb.all), each(Way.first_format, Way.one_block))
  bytes = way.pack(named_texts([bomb.text]))
  read_within(bytes, 4_000_000)

  // A block holds less for each mark than the first format does.
  room = if (bomb, way) == (:marks, :one_block) { 120_000 } else { 300_000 }
  expect read_within(bytes, room) fails Damage.too_large
}

test "so is one with too many names" {
  files = List.filled(3000, File { name: [], contents: [] })
  expect read_within(
    each(Way.first_format, Way.one_block).pack(files),
    300_000,
  ) fails Damage.too_large
}

test "the parts that can be read at once share the budget" {
  bytes = each(Way.many_blocks, Way.first_format_parts)
    .pack(named_texts(["a;".repeat(5000), "b,".repeat(5001)]))
  (some_room, core_count) = (if bytes.contains(v1.magic) { 200_000 } else { 120_000 }, 64)
  read_within(bytes, some_room)
  read_within(bytes, 2 * some_room, core_count)
  expect read_within(bytes, some_room, core_count) fails Damage.too_large
}

// Returns the least room in which one core can list the archive, to within a sixteenth.
fn room_for(bytes: [u8]) -> Size {
  var room: Size = 1000
  loop {
    if (reports.listing(open(bytes, Budget.of(room))) catch _ { "" }) != "" { return room }
    room += room / 16
  }
}

// Each word takes some 50 to 100 bytes as it's read, and half of the memory is room.
test "any one list of words may take most of the room" {
  (word, way) = (each("n1", "7", "#"), each(Way.first_format, Way.one_block))
  bytes = way.pack(named_texts([List.filled_by(2000, i => "{word}{i}\n").join("")]))
  expect read_within(bytes, 2000 * 140) succeeds
  expect read_within(bytes, 2000 * 50) fails Damage.too_large
}

test "an archive that opens on one core opens on any number" (
  lengths: List<u8>,
  way: Way,
  core_count: u8,
) {
  sources = ([u8(0)].list() + lengths.first_items(4)).map(length => "a = b;".repeat(length))
  bytes = way.pack(named_texts(sources))
  expect reports.listing(open(bytes, Budget.of(room_for(bytes)), core_count))
    == reports.listing(open(bytes))
}

// A passage is as long as a copy can be, and a file's last one may be too short for any.
test "a block of twins takes the room of a few, however long they are and however many" {
  set_time_limit(120s)
  token_count = each(0, 1, 2) * shapes.max_length + each(0, 1, 2, 3, 5, 10, 100, 5000)
  if token_count < 100 { return }

  original = program_of(token_count)
  is_renamed = each(false, true)
  twins = List.filled_by(12, i => original.replace("v0_", if is_renamed { "w{i}_" } else { "v0_" }))

  // Each token is held with its gap, and there's the text of one file.
  room = 3 * 8 * token_count + original.size + 30_000
  expect read_within(Way.one_block.pack(named(twins)), room) succeeds
}

// Its tokens, with the end of the file, are just this many.
fn program_of(token_count: Size) -> List<u8> {
  source = samples.answer(1, 0, token_count / 5)
  var end = 0, count = 1
  while count < token_count {
    piece = lexer.piece_at(source, end)
    count += Int(piece.kind != :spacing)
    end = piece.end
  }

  copy source[..end]
}

test "explaining holds all of a block's files, so they count together" {
  bytes = Way.one_block.pack(named_texts(List.filled(100, samples.total.repeat(5))))
  read_within(bytes, 300_000)
  expect reports.summary(open(bytes, Budget.of(300_000))) fails Damage.too_large
}
