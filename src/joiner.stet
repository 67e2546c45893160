// Joins tokens, gaps and comments into text again. It reads the comment stream as it goes.
import ./budget { Budget }
import ./comment_order { CommentReader }
import ./dictionary { Head, Words, index_of, short_size }
import ./streams { comment_mark }
import ./tokens { Token }

pub type Joiner {
  pub readonly gap_words: Words,
  pub readonly comment_words: Words,
  pub readonly comments: List<u32> = [],  // those of the files so far
  gap_heads: List<Head>,                  // in which a gap that has a comment counts as long
  order: CommentReader,
  text: List<u8> = [],  // with room to spare, beyond `size`
  size: Size = 0,
}
  claim @size <= @text.size and @gap_heads.size == @gap_words.count()

pub fn Joiner.new(take gap_words: Words, take comment_words: Words, comments: [u8]) -> Joiner {
  gap_heads = gap_words.heads.map(head => {
    if gap_words.text_of(head.id).has(comment_mark) { Head { size: dictionary.long } } else { head }
  })

  Joiner { gap_words, comment_words, gap_heads, order: CommentReader.new(comments) }
}

pub fn Joiner.file(self) -> [u8] { @text[..@size] }

// Returns what's left of `room` after the longest file so far, and the comments' numbers.
pub fn Joiner.after_text(self, room: Budget) -> Budget { @after_comments(room).after(@text.size) }

fn Joiner.after_comments(self, room: Budget) -> Budget { room.after(@comments.size, 4) }

pub fn Joiner.join(edit self, file: [Token], gaps: [u32], words: Words, room: Budget) {
  require file.size == gaps.size
  proved require are_words(file, gaps, words.count(), @gap_words.count())
  claim identical(@gap_words, old @gap_words)

  @size = 0
  var done: Size = 0
  loop {
    (count, size) =
      join_short(file[done..], gaps[done..], words.heads, @gap_heads, edit @text[@size..])
    (done, @size) = (done + count, @size + size)
    if done == file.size { return }

    @add_gap(gaps[done], room)
    append(words.text_of(file[done]), room, edit @text, edit @size)
    done += 1
  }
}

spec fn are_words(file: [Token], gaps: [u32], word_count: Int, gap_count: Int) -> Bool {
  (every token in file { index_of(token) < word_count }) and every gap in gaps { gap < gap_count }
}

// Goes on until a word or a gap is long, or `text` is nearly full. Returns how many tokens and how
// many bytes it has joined.
fn join_short(
  file: [Token],
  gaps: [u32],
  heads: [Head],
  gap_heads: [Head],
  edit text: [u8],
) -> (Size, Size) {
  require file.size == gaps.size
  claim result.0 <= file.size and result.1 <= text.size

  var size: Size = 0
  for index, token in file {
    gap = gap_heads[gaps[index]]
    word = heads[index_of(token)]
    if gap.size > short_size or word.size > short_size or size + 2 * short_size > text.size {
      return (index, size)
    }

    put_head(gap, edit text[size..size + short_size])
    size += gap.size
    put_head(word, edit text[size..size + short_size])
    size += word.size
  }

  (file.size, size)
}

inline fn put_head(head: Head, edit room: [u8]) {
  require room.size == short_size

  room.store_le64(0, head.low)
  room.store_le64(8, head.high)
}

fn Joiner.add_gap(edit self, gap: u32, room: Budget) {
  proved require gap < @gap_words.count()
  claim identical(@gap_words, old @gap_words)

  for index, spaces in @gap_words.text_of(gap).split(comment_mark) {
    if index > 0 {
      comment = @order.read(@comment_words.count())
      @comments.push(comment)
      append(@comment_words.text_of(comment), @after_comments(room), edit @text, edit @size)
    }

    append(spaces, room, edit @text, edit @size)
  }
}

inline fn append(bytes: [u8], room: Budget, edit text: List<u8>, edit size: Size) {
  proved require size <= text.size
  claim size <= text.size

  end = size + bytes.size
  if end + 2 * short_size > text.size {
    _ = room.after(end + 4096)
    text.grow_to(end + 4096, 0)
  }

  text[size..end].copy_from(bytes)
  size = end
}

pub fn Joiner.finish(self) { @order.finish() }
