// Chooses the copies for a passage. At each token it takes the candidate that saves the most bits,
// unless waiting for the next token would save more.
import ./chains { Chains }
import ./codebook { Codebook }
import ../effort { Effort }
import ../shapes
import ../grammar { RenamedCopy }
import ./transcript { Transcript }

// The bits that the token at `at` takes when it's spelled out.
pub fn token_price(script: Transcript, book: Codebook, at: Size) -> Int {
  var price = 0
  script.spell(at, field => { price += book.price(field) })
  price
}

// The bits that a copy takes, with its table.
pub fn copy_price(script: Transcript, book: Codebook, repeat: RenamedCopy) -> Int {
  script.copy_fields(repeat).sum(field => book.price(field))
}

// The bits that the tokens from `start` to `end` take when they're all spelled out.
spec fn spelled_price(script: Transcript, book: Codebook, start: Size, end: Size) -> Int {
  if end <= start { return 0 }
  spelled_price(script, book, start, end - 1) + token_price(script, book, end - 1)
}

// The two rules for a copy: it's a one-to-one renaming, and it beats spelling out its tokens.
pub spec fn is_allowed(script: Transcript, book: Codebook, repeat: RenamedCopy) -> Bool {
  RenamedCopy { from, to, length } = repeat
  shapes.is_renaming(script.history.tokens, from, to, length)
    and copy_price(script, book, repeat) < spelled_price(script, book, to, to + length)
}

// Whether the steps between `prices` are the prices of the tokens from `start` on.
spec fn are_running_prices(script: Transcript, book: Codebook, start: Size, prices: [Int]) -> Bool {
  prices.size > 0
    and start + prices.size - 1 <= script.size()
    and every offset in 0..prices.size - 1 {
      prices[offset + 1] - prices[offset] == token_price(script, book, start + offset)
    }
}

// Returns the copies to use from `start` to `end`, in order.
pub fn plan(
  script: Transcript,
  chains: Chains,
  book: Codebook,
  start: Size,
  end: Size,
) -> List<RenamedCopy> {
  require start <= end <= script.size()

  claim every repeat in result { is_allowed(script, book, repeat) }

  running_prices = running_prices_of(script, book, start, end)
  var copies = List<RenamedCopy>(), waiting: Choice? = none, at = start
  var effort = Effort.new(start, end)
  while at < end {
    // A copy is only ever taken from `waiting`, which only ever comes from `best_at`.
    invariant every repeat in copies { is_allowed(script, book, repeat) }
    invariant if waiting is some(chosen) {
      chosen.saving > 0 and is_allowed(script, book, chosen.repeat)
    }

    saving_to_beat = waiting?.saving else 0
    prices = running_prices[at - start..chains.reach(at, end) + 1 - start]
    better = best_at(script, chains, book, at, prices, saving_to_beat, edit effort)
    if better is none and waiting is some(chosen) {
      copies.push(chosen.repeat)
      at = chosen.repeat.to + chosen.repeat.length
    } else {
      at += 1
    }

    waiting = better
  }

  if waiting is some(chosen) { copies.push(chosen.repeat) }
  copies
}

fn running_prices_of(script: Transcript, book: Codebook, start: Size, end: Size) -> List<Int> {
  require start <= end <= script.size()

  claim result.size == end - start + 1 and are_running_prices(script, book, start, result)

  var prices: List<Int> = [0]
  for at in start..end {
    invariant prices.size == at - start + 1 and are_running_prices(script, book, start, prices)

    prices.push(prices[at - start] + token_price(script, book, at))
  }

  prices
}

data Choice { repeat: RenamedCopy, saving: Int }

// Returns the best copy to `to`, if it saves more than `saving_to_beat`. `running_prices` has the
// price of spelling out the passage as far as `to`, and as far as each later position in it.
fn best_at(
  script: Transcript,
  chains: Chains,
  book: Codebook,
  to: Size,
  running_prices: [Int],
  saving_to_beat: Int,
  edit effort: Effort,
) -> Choice? {
  proved require saving_to_beat >= 0 and are_running_prices(script, book, to, running_prices)

  claim if result is some(choice) {
    choice.saving > 0 and is_allowed(script, book, choice.repeat)
  }

  if not effort.allows_search(to) { return none }

  var best: Choice? = none, best_saving = saving_to_beat
  longest = chains.search(to, from => {
    invariant best_saving >= 0

    // A candidate has to save more than `best_saving`, and so more than nothing.
    invariant if best is some(choice) {
      choice.saving > 0 and is_allowed(script, book, choice.repeat)
    }

    length = script.history.match_length(from, to, running_prices.size - 1)
    spelled = running_prices[length] - running_prices[0]
    proof prices_add_up(script, book, to, running_prices, length)

    // A table takes a while to price, and most candidates couldn't win even if they were free.
    if length > 0 and spelled > best_saving {
      repeat = RenamedCopy { from, to, length }
      saving = spelled - copy_price(script, book, repeat)
      if saving > best_saving { (best, best_saving) = (Choice { repeat, saving }, saving) }
    }

    length
  })

  effort.spend(longest)
  best
}

proof fn prices_add_up(
  script: Transcript,
  book: Codebook,
  start: Size,
  prices: [Int],
  length: Size,
) {
  require length < prices.size, are_running_prices(script, book, start, prices)

  claim prices[length] - prices[0] == spelled_price(script, book, start, start + length)

  if length > 0 { prices_add_up(script, book, start, prices, length - 1) }
}
