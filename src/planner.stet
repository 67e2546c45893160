// Chooses the copies for a passage. At each token it takes the candidate that saves the most bits,
// unless waiting for the next token would save more.
import ./chains { Chains }
import ./codebook { Codebook }
import ./transcript { RenamedCopy, Transcript }

// The bits that the token at `at` takes when it's spelled out.
pub fn token_price(script: Transcript, book: Codebook, at: Size) -> Int {
  var price = 0
  script.spell(at, field => { price += book.price(field) })
  price
}

// The bits that a copy takes, with its table.
pub fn copy_price(script: Transcript, book: Codebook, repeat: RenamedCopy) -> Int {
  var price = 0
  script.spell_copy(repeat, field => { price += book.price(field) })
  price
}

// Returns the copies to use from `start` to `end`, in order.
pub fn plan(
  script: Transcript,
  chains: Chains,
  book: Codebook,
  start: Size,
  end: Size,
) -> List<RenamedCopy> {
  var running_prices: List<Int> = [0]
  for at in start..end {
    running_prices.push(running_prices[at - start] + token_price(script, book, at))
  }

  var copies = List<RenamedCopy>(), waiting: Choice? = none, at = start
  while at < end {
    saving_to_beat = waiting?.saving else 0
    better = best_at(script, chains, book, at, running_prices[at - start..], saving_to_beat)
    if better is none and waiting is some(chosen) {
      copies.push(chosen.repeat)
      at = chosen.repeat.to + chosen.repeat.length
    } else {
      at += 1
    }

    waiting = better
  }

  if waiting is some(chosen) { copies.push(chosen.repeat) }
  copies
}

data Choice { repeat: RenamedCopy, saving: Int }

// Returns the best copy to `to`, if it saves more than `saving_to_beat`. `running_prices` has the
// price of spelling out the passage as far as `to`, and as far as each later position in it.
fn best_at(
  script: Transcript,
  chains: Chains,
  book: Codebook,
  to: Size,
  running_prices: [Int],
  saving_to_beat: Int,
) -> Choice? {
  var best: Choice? = none, best_saving = saving_to_beat
  chains.search(to, from => {
    length = script.history.match_length(from, to, running_prices.size - 1)
    spelled = running_prices[length] - running_prices[0]

    // A table takes a while to price, and most candidates couldn't win even if they were free.
    if length > 0 and spelled > best_saving {
      repeat = RenamedCopy { from, to, length }
      saving = spelled - copy_price(script, book, repeat)
      if saving > best_saving { (best, best_saving) = (Choice { repeat, saving }, saving) }
    }

    length
  })

  best
}
