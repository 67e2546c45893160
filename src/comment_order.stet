// A block's comment stream, which has each comment's number, as a Sequence codes it. No comment has
// the number 0, so that stands for a *run*, and has a length after it. Each comment of a run is
// numbered after the one before, as when an attempt has its base's comments over again.
import ./damage { Damage }
import ./dictionary { Id }
import ./fields { Reader, Width, Writer, number_field }
import ./sequence { Sequence }

const comment_context = 0
const length_context = 1
const widths: List<Width> = [8, 8]

const run_mark: Id = 0

// A run takes several bytes, and a comment by itself may take just a bit.
const shortest_run = 12

// Earlier releases can't read a run, so only a file with this many comments has any.
const many_comments = 100

pub type CommentWriter { writer: Writer, order: Sequence }

pub fn CommentWriter.new() -> CommentWriter {
  CommentWriter { writer: Writer.new(widths), order: Sequence.new() }
}

// Comments have to be numbered from 1, in order of their first use.
pub fn CommentWriter.add_file(edit self, comments: [Id]) {
  var at: Size = 0
  while at < comments.size {
    @order.write(comments[at], comment_context, edit @writer)
    length = run_after(comments[at], comments[at + 1..], @order.used_count())
    at += 1
    if length >= shortest_run and comments.size >= many_comments {
      @order.write(run_mark, comment_context, edit @writer)
      @writer.write(number_field(length_context, length - 1))
      @writer.adapt()
      at += length
    }
  }
}

// A run only has comments that have been used before.
fn run_after(last: Id, rest: [Id], used_count: Size) -> Size {
  for offset, comment in rest {
    if comment >= used_count or comment != Int(last) + 1 + offset { return offset }
  }

  rest.size
}

pub fn CommentWriter.finish(take self) -> List<u8> { (take @writer).finish() }

pub type CommentReader { reader: Reader, order: Sequence, last: Id = 0, run_left: Size = 0 }
  claim @reader.context_count() == widths.size

pub fn CommentReader.new(input: [u8]) -> CommentReader {
  CommentReader { reader: Reader.new(widths, input), order: Sequence.new() }
}

// Returns the next comment's number, and fails unless that's less than `end`.
pub fn CommentReader.read(edit self, end: Size) -> Id {
  proved require end <= dictionary.flag
  claim if succeeds { result < end }

  var comment = Int(@last) + 1
  if @run_left > 0 {
    @run_left -= 1
  } else {
    found = @order.read(comment_context, edit @reader)
    if found == run_mark {
      @run_left = @reader.number(length_context, end)
      @reader.adapt()
    } else {
      comment = found
    }
  }

  if comment >= end { fail Damage.bad_number }
  @last = u32(comment)
  @last
}

pub fn CommentReader.finish(self) {
  if @run_left > 0 { fail Damage.bad_number }
  @reader.finish()
}
