// The multiplier of the 64-bit hashes. It's 2^64 divided by the golden ratio, so it's odd, and it
// spreads each bit of a number over the higher ones.
//
// Don't change it, because of the first of its uses:
// - `mixer.hash` is part of the format. The first format's readers use it, and so does that of a
//   block's words that aren't all text. With any other, old archives would seem damaged.
// - attempts, kinship and v1/chains only choose what to write. With another hash there, old
//   archives would open, but the same files might pack into other bytes.
// - dictionary only uses it to find words quickly, which shows in no archive.
pub const multiplier: u64 = 0x9e37_79b9_7f4a_7c15
