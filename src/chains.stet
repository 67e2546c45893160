// Hash chains, which link the positions where passages of the same shape began. Only the positions
// that are added are linked, which needn't include those inside copies.
import ./mixer
import ./shapes { Shape }
import ./window { lane_within }

const lane_count = 16

const multipliers: List<u32> =
  List.filled_by(lane_count, lane => u32.wrap(mixer.hash(mixer.hash(0, lane), 0)) | 1)

// The hash of the first `width` shapes, as a passage by themselves.
pub inline fn hash_of<width>(passage: [Shape]) -> u32 {
  require width <= lane_count, width <= passage.size

  var sum = u32(0)
  for k in 0..width {
    sum = sum +% lane_within(passage[k], u32(k)) *% multipliers[k]
  }

  sum
}

// The hash of a passage of any length.
pub simd fn hash_of_whole(passage: [Shape]) -> u32 {
  require passage.size <= shapes.max_length

  var sum = u32(0)
  for offset, shape in passage {
    place = u32(offset)
    sum = sum +% ((lane_within(shape, place) *% 0x9e37_79b1) ^ place).rotate_left(13) *% 0x85eb_ca6b
  }

  sum
}

// `earlier` is the index of the next link in the chain. Link 0 ends every chain.
data Link { position: Size = 0, hash: u32 = 0, earlier: u32 = 0 }

pub type Chains {
  latest: List<u32> = List.filled(1 << 6, u32(0)),
  shift: Int = 32 - 6,
  links: List<Link> = [Link {}],
} where 0 <= shift < 32

pub fn Chains.new() -> Chains { Chains {} }

inline fn Chains.slot_of(self, hash: u32) -> Size { (hash *% 0x9e37_79b1) >> @shift }

pub inline fn Chains.add(edit self, hash: u32, position: Size) {
  // An index that has wrapped is no worse than a collision.
  earlier = replace(edit @latest[@slot_of(hash)], u32.wrap(@links.size))
  @links.push(Link { position, hash, earlier })
  if 2 * @links.size > @latest.size and @shift >= 2 { @grow() }
}

// Forgets the positions from `start` on, which have to be the latest to have been added.
pub fn Chains.truncate(edit self, start: Size) {
  while @links.size > 1 and @links[@links.size - 1].position >= start {
    link = @links.remove(@links.size - 1)
    @latest[@slot_of(link.hash)] = link.earlier
  }
}

fn Chains.grow(edit self) {
  @shift -= 2
  @latest = List.filled(4 * @latest.size, u32(0))
  for index in 1..@links.size {
    @links[index].earlier = replace(edit @latest[@slot_of(@links[index].hash)], u32.wrap(index))
  }
}

// Calls `try_match` with the positions that have this hash, the latest first. It gives up after
// `depth` links.
pub inline fn Chains.search(self, hash: u32, depth: Int, try_match: fn(Size)) {
  var index = @latest[@slot_of(hash)]
  for _ in 0..depth {
    if index == 0 { return }
    link = @links[index]
    if link.hash == hash { try_match(link.position) }
    index = link.earlier
  }
}
