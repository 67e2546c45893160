// A small archive can stand for more than fits in memory, whether or not it's forged. So each
// decoder is told how many bytes it may take, and counts whatever can grow far beyond its input.
//
// The count has to be within about a factor of two of the truth, either way, which
// slow/memory_limit.py checks.
import ./damage { Damage }

pub type Budget { left: Size }

pub const unlimited = Budget { left: Size.largest() }

pub fn Budget.of(bytes: Size) -> Budget { Budget { left: bytes } }

// Returns what's left after `count` things of `size` bytes each, or fails if they don't fit.
pub inline fn Budget.after(self, count: Size, size: u8 = 1) -> Budget fails Damage {
  claim succeeds == (count * size <= @left)
  claim if succeeds { result.left == @left - count * size }

  spent = i128(count) * i128(size)
  if spent > @left { fail Damage.too_large }
  Budget { left: @left - Int(spent) }
}

// How much has been taken since this was `earlier`.
pub fn Budget.taken_since(self, earlier: Budget) -> Size { earlier.left - @left }

// The share of each of `count` decoders that may run at once.
pub fn Budget.share(self, count: Size) -> Budget { Budget { left: @left / max(count, 1) } }

// About how many bytes each of these takes, in all the lists that have it.
pub const per_word: u8 = 80
pub const per_word_byte: u8 = 2
pub const per_mixed_byte: u8 = 3  // of a word in the slower kind of list
pub const per_file: u8 = 48       // apart from its name and its contents
pub const per_copy: u8 = 24

// `block.unpack` holds 4 bytes for a token, 4 for its gap and up to 8 for where it came from. Lists
// that grow may take twice what they hold.
pub const per_unpacked_token: u8 = 32

// An add takes this much more for each of the archive's names, for each file that it packs again,
// and for each byte that it holds of either.
pub const per_merged_name: u8 = 64
pub const per_held_file: u8 = 250
pub const per_held_byte: u8 = 2

// Packing a part takes about this many times what reading it does.
pub const packing_factor = 3

// When files keep going from its folder, an add may also hold those that fit in this share of its
// room.
pub const read_ahead_share = 4
