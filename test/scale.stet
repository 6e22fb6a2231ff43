// Tunes a thousand consumers that share the largest total there can be, and then fixes each at its
// size.
import random
import tuner { Report, Tuner }

const total = 1 << 56
const consumers = 1000
const minimum = total / consumers / 4

fn main() {
  var memory = Tuner.new(total), rng = random.new(1), proposed = 0
  for n in 0..consumers { memory.add("consumer {n}", total / consumers, minimum) }

  for _ in 0..10 {
    for name in memory.names() {
      saved = rng.below(1_000_000) * 1us
      memory.report(name, Report { probe: 1 << 40, saved, lost: saved * 2 })
    }

    for transfer in memory.propose() {
      proposed += 1
      released = rng.below(transfer.pages)
      _ = memory.confirm(transfer.id, if proposed % 4 == 0 { released } else { transfer.pages })
      if proposed % 8 == 0 { memory.close(transfer.id) }
    }
  }

  sizes = memory.names().filter_map(name => memory.pages(name))
  if sizes.sum() + memory.unassigned() != total { panic("pages were lost or made up") }
  if sizes.any(pages => pages < minimum) { panic("a consumer is below its minimum") }
  if proposed < consumers { panic("only {proposed} transfers were proposed") }

  for transfer in memory.open_transfers() { memory.close(transfer.id) }
  for _ in 0..5 {
    for name in memory.names() {
      saved = rng.below(1_000_000) * 1us
      memory.report(name, Report { probe: 1 << 40, saved, lost: saved * 2 })
      memory.set_minimum(name, memory.pages(name) else panic("it has a name"))
    }

    if memory.propose().any(transfer => transfer.donor is not none) {
      panic("a consumer was asked to go below its new minimum")
    }
  }

  Console.print("{proposed} transfers")
}
