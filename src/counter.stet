// This overflows past 2^56, which no run could count to. It's a function so that a claim that
// nothing panics can leave out just this.
pub inline fn add(edit count: Size, more: Size) {
  claim count == old count + more

  count += more
}
