import random
import tuner { Cliff, Report, Settings, Transfer, Tuner }

// The step that a tuner of 1,000 pages has by default, for tuners of other sizes.
pub const steps_of_50 = Settings { max_step: 50 }

// Each consumer is a name, its pages and its minimum.
pub fn with_consumers(
  total: Size,
  consumers: [(Str, Int, Int)],
  settings: Settings = Settings {},
) -> Tuner {
  var memory = Tuner.new(total, settings)
  for (name, pages, minimum) in consumers { memory.add(name, pages, minimum) }
  memory
}

// The report of a consumer to which any ten pages are worth this time.
pub fn flat(time: Duration) -> Report { Report { probe: 10, saved: time, lost: time } }

pub const idle = flat(0s)

// The report of a consumer that has no use for more pages, and would lose this time with ten fewer.
pub fn content(lost: Duration) -> Report { Report { probe: 10, saved: 0s, lost } }

// The report of a consumer that's `short` pages below its working set, or above it if that's
// negative. Each page of the working set is worth `within`, and each further one `beyond`.
pub fn working_set_report(
  short: Int,
  probe: Int,
  within: Duration,
  beyond: Duration = 0s,
) -> Report {
  Report {
    probe,
    saved: beyond * probe + (within - beyond) * short.clamp(0, probe),
    lost: beyond * probe + (within - beyond) * (short + probe).clamp(0, probe),
  }
}

// Reports that every page is worth the same, in milliseconds.
pub fn report_worth(edit memory: Tuner, name: Str, worth: Int) {
  memory.report(name, flat(worth * 10ms))
}

pub fn describe(transfers: [Transfer]) -> Text {
  transfers
    .map(transfer => "{transfer.pages} {transfer.donor else "unassigned"}>{transfer.receiver}")
    .join(", ")
}

// Plays one interval in which each consumer reports a flat worth, and describes what's proposed.
pub fn interval(edit memory: Tuner, worths: [(Str, Int)]) -> Text {
  for (name, worth) in worths { report_worth(edit memory, name, worth) }
  describe(memory.propose())
}

pub fn confirm_all(edit memory: Tuner) {
  for transfer in memory.open_transfers() { _ = memory.confirm(transfer.id, transfer.pages) }
}

pub fn close_all(edit memory: Tuner) {
  for transfer in memory.open_transfers() { memory.close(transfer.id) }
}

// Confirms some of a transfer's pages, and closes it if that leaves any.
pub fn stop_at(edit memory: Tuner, transfer: Transfer, released: Int) {
  _ = memory.confirm(transfer.id, released)
  if released < transfer.pages { memory.close(transfer.id) }
}

pub fn pages_of(memory: Tuner, name: Str) -> Int { memory.pages(name) else panic("it was added") }

// Gives a consumer no minimum, the highest that it can have, or one in between.
pub fn draw_minimum(edit memory: Tuner, name: Str, edit rng: random.Rng) {
  owed = memory.open_transfers()
    .filter(each => each.donor == name)
    .sum(each => each.pages - each.released)
  highest = pages_of(memory, name) - owed
  memory.set_minimum(name, [0, rng.below(highest + 1), highest][rng.below(3)])
}

pub const longest = Duration.from_seconds(Int.max_value())

// Reports these cliffs, each a size and a time, and what every page is worth apart from them.
pub fn report_cliffs(edit memory: Tuner, name: Str, cliffs: [(Int, Duration)], worth: Int = 0) {
  listed = cliffs.map(((size, time)) => Cliff { size, time })
  memory.report(name, flat(worth * 10ms), listed)
}

// Scan has this many of 1,000 pages, and pool has the rest.
pub fn with_scan(pages: Int, settings: Settings = Settings {}) -> Tuner {
  with_consumers(1000, [("pool", 1000 - pages, 0), ("scan", pages, 0)], settings)
}

// Ends the interval, and describes each transfer with its gain and its loss.
pub fn proposals(edit memory: Tuner) -> Text {
  memory.propose()
    .map(each => "{describe([each])} +{each.estimate.gain} -{each.estimate.loss}")
    .join(", ")
}

// Plays an interval in which scan reports these cliffs, and pool's pages are all worth 1 ms.
pub fn scan_and_pool(edit memory: Tuner, cliffs: [(Int, Duration)]) -> Text {
  report_worth(edit memory, "pool", 1)
  report_cliffs(edit memory, "scan", cliffs)
  proposals(edit memory)
}

pub fn first_interval(
  pages: Int,
  cliffs: [(Int, Duration)],
  settings: Settings = Settings {},
) -> Text {
  var memory = with_scan(pages, settings)
  scan_and_pool(edit memory, cliffs)
}

// Whether sort and pool both have this step.
pub fn has_steps(memory: Tuner, pages: Int) -> Bool {
  memory.step("sort") == pages and memory.step("pool") == pages
}
