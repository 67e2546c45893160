// Decides which of a block's files are worth keeping as sources for later copies. The others are
// forgotten once they're written, by the planner and by any reader.

// How a file was written, in tokens.
pub data Written {
  token_count: Size,
  spelled_count: Size,      // of those, the ones that weren't copied
  is_twin: Bool = false,    // whether another may be the same but for its names
  is_close: Bool = false,   // whether it's an attempt with a small change
  is_repeat: Bool = false,  // whether each of its passages was just one copy
}

// A file has much that's new if more than one token in this many was spelled out.
const much_new_one_in = 3

// Other files that have something new are kept until about one token in this many has been, as the
// first answers may be unlike most. That's reckoned as if `head_start` tokens had come before them.
const kept_one_in = 16
const head_start = 1 << 17

// The tokens of a block's files so far.
pub type Tally {
  pub readonly token_count: Size = 0,
  pub readonly spelled_count: Size = 0,
  wanted_count: Size = 0,  // in the files that were wanted
}

pub fn Tally.new() -> Tally { Tally {} }

// Whether the next file is worth keeping. A repeat never is, since whatever is like it can be
// copied from its source.
pub fn Tally.wants(self, file: Written) -> Bool {
  if file.is_repeat { return false }
  if file.is_twin or much_new_one_in * file.spelled_count > file.token_count { return true }

  has_room = kept_one_in * @wanted_count < @token_count + head_start
  has_room and file.spelled_count > 0 and not file.is_close
}

pub fn Tally.count(edit self, file: Written) {
  // A small change mustn't alter which later files are kept, as that can cost hundreds of bytes.
  if file.is_close { return }

  if @wants(file) { @wanted_count += file.token_count }
  @token_count += file.token_count
  @spelled_count += file.spelled_count
}
