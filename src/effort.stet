// Rations the search for copies in one passage. A search costs about as much as its longest match,
// and a long match that's passed over is found again at the next token. In a list of words, that
// can happen at every token, so tokens are spelled out unsearched while the search is over its
// ration. Ordinary programs seldom come near it.

// How many tokens of matches may be measured for each token of the passage, and as many again for
// each that's been passed.
const ration = 8

pub type Effort { start: Size, end: Size, spent: Int = 0 }

// This is for the passage from `start` to `end`.
pub fn Effort.new(start: Size, end: Size) -> Effort { Effort { start, end } }

pub inline fn Effort.allows_search(self, at: Size) -> Bool {
  @spent <= ration * ((@end - @start) + (at - @start))
}

// Counts a search whose longest match had this length.
pub inline fn Effort.spend(edit self, length: Size) { @spent += length }
