// Times one call of `propose` on each of the inputs whose times README.md gives.
import random
import tuner { Cliff, Report, Settings, Tuner }

const consumers = 1000
const share = 10_000

// No transfer repays this.
const prohibitive = 1000h

// Each consumer has `share` pages, reports a random worth, and holds cliffs that are evenly spaced
// below its size.
fn time_to_propose(cliffs: Size, cost_per_transfer: Duration) -> Duration {
  var memory = Tuner.new(consumers * share, Settings { cost_per_transfer }), rng = random.new(1)
  held = List.filled_by(cliffs, n => Cliff { size: share * (n + 1) / (cliffs + 1), time: 1s })
  for n in 0..consumers {
    name = "consumer {n}"
    worth = rng.below(1_000_000) * 1us
    memory.add(name, share)
    memory.report(name, Report { probe: 10, saved: worth, lost: worth }, held)
  }

  start = Clock.monotonic()
  _ = memory.propose()
  Clock.monotonic() - start
}

fn main() {
  for cliffs in [0, 10, 100] {
    (free, costly) = (time_to_propose(cliffs, 0s), time_to_propose(cliffs, prohibitive))
    Console.print("{cliffs} cliffs each: {free} with no cost, and {costly} if no move pays")
  }
}
