// Tunes a thousand consumers with ten cliffs each, and then one with a million.
import random
import tuner { Cliff, Report, Tuner }

const total = 1 << 56
const idle = Report { probe: 1 << 40, saved: 0s, lost: 0s }
const longest = Duration.from_seconds(Int.max_value())

fn many_consumers() {
  share = total / 1000
  var memory = Tuner.new(total), rng = random.new(1), proposed = 0
  for n in 0..1000 { memory.add("consumer {n}", share) }

  for _ in 0..5 {
    for name in memory.names() {
      // Nothing can repay the lowest cliff, so the highest has the best bid but is out of reach.
      var cliffs: List<Cliff> = [
        Cliff { size: share / 2, time: longest },
        Cliff { size: total, time: longest },
      ]
      for n in 3..=10 {
        cliffs.push(Cliff { size: share / 4 * n, time: (1 + rng.below(1_000_000)) * 1ms })
      }

      memory.report(name, idle, cliffs)
    }

    for transfer in memory.propose() {
      proposed += 1
      _ = memory.confirm(transfer.id, transfer.pages)
    }
  }

  sizes = memory.names().filter_map(name => memory.pages(name))
  if sizes.any(pages => pages < share / 2) { panic("a cliff was crossed that nothing repays") }
  if proposed < 5 { panic("only {proposed} transfers were proposed") }
}

fn many_cliffs() {
  var memory = Tuner.new(total)
  memory.add("scan", 0)
  memory.report("scan", idle, List.filled_by(1_000_000, n => Cliff {
    size: n + 1,
    time: (n + 1) * 1us,
  }))

  [transfer] = memory.propose() else panic("expected one transfer")
  if transfer.pages != 1_000_000 or transfer.estimate.gain != 500_000_500_000us {
    panic("the scan didn't climb to its highest cliff")
  }
}

fn main() {
  many_consumers()
  many_cliffs()
}
