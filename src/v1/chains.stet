// Hash chains, which link each position to the last one where a passage of the same shape began.
import parallel
import ../grammar { RenamedCopy }
import ../hashing { multiplier }
import ../mixer
import ../shapes { Shape }
import ../tokens
import ../unchanged

const max_width = 256

type Width = Int where 1 <= it <= max_width

// Nearly every answer has the same short passages, so a search among those would seldom get back
// to the one file that's a close copy. Each of these widths therefore has a chain of its own.
const widths: List<Width> = [256, 64, 20, 6]

// How many positions are tried from one chain.
const search_depth = 16

// A file whose whole shape is that of the one `distance` tokens before it.
data Twin { start: Size, end: Size, distance: Size }

pub type Chains {
  links: List<List<u32>>,  // for each width and position, the distance to the next in its chain
  twins: List<Twin>,
  stretches: List<RenamedCopy>,  // of the attempts, that are unchanged
}

pub fn Chains.of(all: [Shape], stretches: [RenamedCopy] = []) -> Chains {
  Chains { links: parallel.map(widths, width => link(all, width)), twins: twins_in(all), stretches }
}

// Returns how far a copy to `at` may go, in a passage up to `end`.
pub fn Chains.reach(self, at: Size, end: Size) -> Size {
  claim result <= end

  unchanged.lead_at(@stretches, at, end).end
}

// Calls `try_match` with earlier positions that may match `at`. It returns the match's length, and
// this returns the longest.
pub inline fn Chains.search(self, at: Size, try_match: fn(Size) -> Size) -> Size {
  if unchanged.lead_at(@stretches, at, at + 1).from is some(from) { return try_match(from) }

  var longest: Size = 0
  for index, links in @links {
    var from = Int(at)
    for _ in 0..search_depth {
      distance = links[from]
      if distance == 0 or distance > from { break }
      from -= distance
      longest = max(longest, try_match(from))
    }

    // A narrower chain would only add matches that are shorter than this width.
    if longest >= widths[index] { break }
  }

  // Where a file has one statement over and over, the chains only reach the last few of those.
  twin = @twins.get(@twins.partition_point(one => one.end <= at)) else return longest
  if twin.start <= at { max(longest, try_match(at - twin.distance)) } else { longest }
}

fn twins_in(all: [Shape]) -> List<Twin> {
  var twins = List<Twin>(), latest_starts = Map<u64, Size>(), start: Size = 0, hash = u64(0)
  for at, shape in all {
    hash = mixer.hash(hash, shapes.within(shape, at - start))
    if shape != shapes.first_fixed + tokens.end_of_file { continue }

    if latest_starts.get(hash) is some(earlier) {
      twins.push(Twin { start, end: at + 1, distance: start - earlier })
    }

    latest_starts[hash] = start
    (start, hash) = (at + 1, 0)
  }

  twins
}

fn link(all: [Shape], width: Width) -> List<u32> {
  slot_bits = u64(all.size).bit_width().clamp(4, 24)

  // A slot holds a position plus one, modulo 2^32. So an empty slot gives a distance that reaches
  // before the start, and one that has wrapped is no worse than a collision.
  var latest = List.filled(1 << slot_bits, u32(0))
  var links = List.filled(all.size, u32(0))
  each_hash(all, width, (start, hash) => {
    here = u32.wrap(start + 1)
    links[start] = here -% replace(edit latest[Int(hash >> (64 - slot_bits))], here)
  })

  links
}

// Calls `visit` with the start and the hash of each passage of `width` tokens.
//
// The hash is a rolling polynomial, with one twist: a name's distance only counts while its
// previous use is in the passage too. So its term is taken out when that use leaves, and not when
// the name itself does.
inline fn each_hash(all: [Shape], width: Width, visit: fn(Size, u64)) {
  var powers = [multiplier; max_width + 1]
  for age in 1..=width { powers[age] = powers[age - 1] *% multiplier }

  // For each of the last `max_width` positions, the terms that go when it leaves the passage.
  ring_mask = max_width - 1
  var hash = u64(0), leaving = [u64(0); max_width]
  for at, shape in all {
    start = at + 1 - width
    term = shapes.within(shape, width - 1)
    reach = if term < shapes.first_fixed { Int(term) } else { 0 }
    hash = (hash +% u64(term)) *% multiplier -% replace(edit leaving[(start - 1) & ring_mask], 0)
    edit later = leaving[(at - reach) & ring_mask]
    later = later +% u64(term) *% powers[width - reach]
    if start >= 0 { visit(start, hash) }
  }
}
