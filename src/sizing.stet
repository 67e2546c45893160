// Decides how much goes in a batch and in a part. Every rule for when a part is full is here.
//
// A part is limited by its bytes and by its *weight*, which stands for the memory that packing it
// takes. That's some 50 bytes for each token.

// Only tests use other values than these.
pub data Sizes {
  fewest_files: Size = 256,  // in a batch, unless it's the last
  most_files: Size = 2048,
  batch_bytes: Size = 8 << 20,  // the most that's packed on the spot

  // These are for the files that are read again.
  block_bytes: Size = 3 << 20,
  unlike_bytes: Size = 16 << 20,  // for a part in the first format

  // A part that's smaller than this takes in the added files that are like no others.
  spare_bytes: Size = 256 << 10,

  // Files count as alike if there are enough to judge by, and no more than this share is novel.
  fewest_alike: Size = 64,
  novel_eighths: Size = 2,
}

// A program has about this many. A table has far fewer, so its parts have to be smaller.
pub const bytes_per_token = 5

// A file weighs as much as its tokens. One with few, such as a picture, counts as a program of its
// size would.
pub fn weight_of(size: Size, token_count: Size) -> Size { max(token_count, size / bytes_per_token) }

fn Sizes.most_weight(self) -> Size { @unlike_bytes / bytes_per_token }

// Whether files of this weight are too much for one part, in either format.
pub fn Sizes.is_too_heavy(self, weight: Int) -> Bool { weight > @most_weight() }

// Whether a part in the first format has enough bytes to take in no more groups.
pub fn Sizes.fills_unlike_part(self, size: Int) -> Bool { size >= @unlike_bytes }

// Where a group of related files is full. It may go past this, so as not to part them.
pub data Capacity { bytes: Size, weight: Size = Size.largest() }

pub const unlimited = Capacity { bytes: Size.largest() }

// Half of a part's weight is left for the last files that a group takes in.
pub fn Sizes.capacity(self) -> Capacity {
  Capacity { bytes: @block_bytes, weight: @most_weight() / 2 }
}

// The capacity for a part that an add has brought to this size and weight. It's only cut once it's
// too large to have been packed on the spot, and then evenly, or a full one would shed a scrap at
// every add.
pub fn Sizes.capacity_after_add(self, size: Size, weight: Size) -> Capacity {
  usual = @capacity()
  Capacity {
    bytes: evenly(size, if size <= @batch_bytes { size } else { usual.bytes }),
    weight: evenly(weight, usual.weight),
  }
}

// Returns the limit that cuts `total` into equal pieces, each from `least` to twice that.
fn evenly(total: Size, least: Size) -> Size { total / max(total / max(least, 1), 1) + 1 }

// What a group has so far.
pub data Load { file_count: Int = 0, size: Int = 0, weight: Int = 0 }

// What the next file is to those before it. A twin is never parted from them.
pub type Tie = attempt | relative | novel

// A file that's parted from its relative is spelled out again, which has to be a small cost. So the
// group has to be this many times as large as the file.
const least_size_ratio = 16

// An attempt is only parted from a group with this many times the usual bytes, and only if spelling
// it out comes to no more than so many bytes for each file there.
const attempts_overflow = 4
const most_bytes_per_file = 16

// Whether the next file, which has `file_size` bytes, should begin a new group.
pub fn Capacity.is_full(self, load: Load, tie: Tie, file_size: Size) -> Bool {
  is_heavy = load.weight >= @weight
  match tie {
    :attempt =>
      load.size >= attempts_overflow * @bytes and most_bytes_per_file * load.file_count >= file_size
    :relative => is_heavy or load.size >= max(@bytes, least_size_ratio * file_size)
    :novel => is_heavy or load.size >= @bytes
  }
}
