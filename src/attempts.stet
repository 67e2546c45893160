// Finds the files that are attempts at one piece of work, whatever they're named. It goes by their
// lines, since an attempt keeps its student's own names and layout.
import ./hashing { multiplier }
import ./lexer

const bucket_count = 16

// A file's lines are dealt into buckets by their text, so a change to one line touches two at most.
// Each bucket has a hash of its lines in order, and its share of the file's bytes.
pub data Lines {
  count: Size = 0,
  hashes: [u32; bucket_count] = [0; bucket_count],
  shares: [u8; bucket_count] = [0; bucket_count],
}

const whole_share = 255

// Two files are attempts at one thing if they have this much in the same buckets. That takes files
// which differ in about ten lines at most.
const share_in_common = 2 * whole_share / 5

// A file that's smaller than this costs little to spell out, so it's never taken for an attempt.
// It needn't agree with `kinship.smallest_twin`, since twins and attempts are found separately.
const smallest_attempt = 128

// A line isn't long unless it has more bytes than this, however small its file is.
const longest_short_line = 128

inline fn mixed(hash: u64, part: u64) -> u64 { (hash.rotate_left(29) ^ part) *% multiplier }

inline fn hash_of(line: [u8]) -> u64 {
  if line.size < 8 {
    return mixed(mixed(u64(line.size), line.load_le64_padded()), 0)
  }

  var hash = mixed(u64(line.size), line.load_le64(line.size - 8))
  for at in 0..line.size - 8 by 8 { hash = mixed(hash, line.load_le64(at)) }
  mixed(hash, 0)
}

// A file that isn't text is never copied in part, so it's taken to have no lines.
pub fn Lines.of(source: [u8]) -> Lines {
  if source.size < smallest_attempt or not lexer.is_text(source) { return Lines {} }

  var hashes = [u64(0); bucket_count], sizes = [0; bucket_count], lines = Lines {}
  lexer.each_line(source, line => {
    hash = hash_of(line)

    // A line that's much of its file goes in bucket 0, where a change to a short one can't hide it.
    is_long = line.size > max(longest_short_line, source.size / 4)
    bucket = if is_long { 0 } else { 1 + Int(hash.mul_high(bucket_count - 1)) }
    hashes[bucket] = mixed(hashes[bucket], hash)
    sizes[bucket] += line.size + 1
    lines.count += 1
  })

  for bucket, size in sizes {
    lines.hashes[bucket] = u32(hashes[bucket] >> 32)
    lines.shares[bucket] = u8((whole_share * size).ceil_div(source.size + 1))
  }

  lines
}

// Returns the fewest lines in which two files can differ, if they're attempts at one thing.
fn changes_between(one: Lines, other: Lines) -> Int? {
  var differing = 0, common = 0
  for bucket in 0..bucket_count {
    is_same = one.hashes[bucket] == other.hashes[bucket]
    differing += Int(not is_same)
    common += if is_same { Int(min(one.shares[bucket], other.shares[bucket])) } else { 0 }
  }

  if common < share_in_common { return none }
  max((differing + 1) / 2, (one.count - other.count).abs())
}

// Another file that's an attempt at the same thing. Of links that are as close, the earliest file's
// comes first, so that many files can share one source.
pub data Link { changes: Int, file: Size }

Link is Ordered

// Files needn't be in order of arrival, so those before and after an attempt may both be earlier.
const most_links = 3

// The files that have had some bucket.
data Owners { first: Size, latest: Size }

// Returns each file's closest links to earlier ones, in order.
pub fn earlier_links(all: [Lines]) -> List<List<Link>> {
  var links = List.filled(all.size, List<Link>()), owners_of = Map<u32, Owners>()
  for bucket in 0..bucket_count {
    owners_of.clear()
    for file, lines in all {
      if lines.shares[bucket] == 0 { continue }
      edit owners =
        owners_of.get_or_insert(lines.hashes[bucket], Owners { first: file, latest: file })
      for other in [owners.first, replace(edit owners.latest, file)] {
        if other < file and changes_between(lines, all[other]) is some(changes) {
          keep_if_close(Link { changes, file: other }, edit links[file])
        }
      }
    }
  }

  links
}

fn keep_if_close(link: Link, edit closest: List<Link>) {
  if closest.has(link) { return }
  closest.insert(closest.partition_point(other => other < link), link)
  closest.truncate(most_links)
}

// Some files, by the buckets that they have.
pub type Index { all: List<Lines>, owners_of: Map<(Size, u32), Owners> }

pub fn Index.of(take all: List<Lines>) -> Index {
  var owners_of = Map<(Size, u32), Owners>()
  for file, lines in all {
    for bucket, hash in lines.hashes {
      if lines.shares[bucket] == 0 { continue }
      owners_of.get_or_insert((bucket, hash), Owners { first: file, latest: file }).latest = file
    }
  }

  Index { all, owners_of }
}

// Calls `visit` with links from another file to these. A link may come more than once.
pub inline fn Index.each_link(self, lines: Lines, visit: fn(Link)) {
  for bucket, hash in lines.hashes {
    owners = @owners_of.get((bucket, hash)) else continue
    for file in [owners.first, owners.latest] {
      if changes_between(lines, @all[file]) is some(changes) { visit(Link { changes, file }) }
    }
  }
}

// Returns each file's links, to earlier and later ones.
pub fn links_among(all: [Lines]) -> List<List<Link>> {
  var links = earlier_links(all)
  for file in 0..links.size {
    for link in copy links[file] { links[link.file].push(Link { ..link, file }) }
  }

  links
}

// Returns the attempt to copy each file from. Those make the spanning trees with the fewest
// changes, by Prim's algorithm, and the root of each is its first file.
fn bases_among(all: [Lines]) -> List<Size?> {
  links = links_among(all)
  var bases = List<Size?>.filled(all.size, none), is_reached = List.filled(all.size, false)
  var waiting = Heap<(Int, Int, Size)>()  // the changes, the base or -1, and the file
  for first in 0..all.size {
    waiting.push((0, -1, first), (a, b) => a < b)
    while waiting.pop((a, b) => a < b) is some((_, base, file)) {
      if replace(edit is_reached[file], true) { continue }
      bases[file] = Size.of(base)
      for link in links[file] {
        waiting.push((link.changes, file, link.file), (a, b) => a < b)
      }
    }
  }

  bases
}

// A file, and the place in the order of the one to copy it from.
pub data Placed { file: Size, base: Size? = none }

// Keeps files in order, which takes least to record, except that a base is brought forward if it's
// needed sooner.
pub fn arranged(all: [Lines]) -> List<Placed> {
  bases = bases_among(all)
  var order = List<Placed>(), places = List<Size?>.filled(all.size, none), waiting = List<Size>()
  for last in 0..all.size {
    var next: Size? = last
    while next is some(file) and places[file] is none {
      waiting.push(file)
      next = bases[file]
    }

    while waiting.pop() is some(file) {
      places[file] = order.size
      order.push(Placed { file, base: if bases[file] is some(base) { places[base] } else { none } })
    }
  }

  order
}
