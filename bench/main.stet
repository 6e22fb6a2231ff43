// Times one call of `propose` on each of the inputs whose times README.md gives.
import random
import tuner { Cliff, Report, Settings, Tuner }

const share = 10_000

// No transfer repays this.
const prohibitive = 1000h

// Each consumer has `share` pages, reports a random worth, and holds cliffs that are evenly spaced
// below its size.
fn time_to_propose(consumers: Size, cliffs: Size, cost_per_transfer: Duration) -> Duration {
  var memory = Tuner.new(consumers * share, Settings { cost_per_transfer }), rng = random.new(1)
  held = List.filled_by(cliffs, n => Cliff { size: share * (n + 1) / (cliffs + 1), time: 1s })
  for n in 0..consumers {
    name = "consumer {n}"
    worth = rng.below(1_000_000) * 1us
    memory.add(name, share)
    memory.report(name, Report { probe: 10, saved: worth, lost: worth }, held)
  }

  start = Clock.monotonic()
  _ = memory.propose()
  Clock.monotonic() - start
}

fn main() {
  for (consumers, cliffs, cost) in [
    (1000, 0, 0s),
    (1000, 0, prohibitive),
    (1000, 10, 0s),
    (1000, 10, prohibitive),
    (1000, 100, prohibitive),
  ] {
    time = time_to_propose(consumers, cliffs, cost)
    Console.print("{consumers} consumers, {cliffs} cliffs each, a cost of {cost}: {time}")
  }
}
