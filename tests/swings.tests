// A halved step stays halved in a steady workload, and comes back when the workload changes.
import tuner { Report, Settings, TransferId, Tuner }
import ./helpers {
  confirm_all, describe, interval, pages_of, steps_of_50, stop_at, with_consumers,
  working_set_report,
}

const costly = Settings { cost_per_transfer: 25ms, max_step: 30 }

// Plays an interval in which sort's pages are worth 2 ms each up to 225 and nothing beyond, and
// pool's are all worth 1 ms. Describes what moved.
fn sort_and_pool(edit memory: Tuner) -> Text {
  worth = if pages_of(memory, "sort") < 225 { 4ms } else { 0s }
  memory.report("sort", Report { probe: 2, saved: worth, lost: worth })
  memory.report("pool", Report { probe: 2, saved: 2ms, lost: 2ms })
  transfers = memory.propose()
  confirm_all(edit memory)
  describe(transfers)
}

fn has_steps(memory: Tuner, pages: Int) -> Bool {
  memory.step("sort") == pages and memory.step("pool") == pages
}

test "pages aren't traded for ever when a halved step can't repay the cost" {
  var memory = with_consumers(600, [("sort", 300, 0), ("pool", 300, 0)], costly)
  for now in 1..=1000 {
    expected = match now {
      1..=3 => "30 sort>pool"
      11 => "30 pool>sort"
      else => ""
    }

    expect sort_and_pool(edit memory) == expected
  }

  expect memory.pages("sort") == 240 and has_steps(memory, 15)
}

// Plays the same two up to interval `last`, beside a log that always reports a loss of 10 ms.
fn with_log(last: Int) -> Tuner {
  var memory = with_consumers(700, [("sort", 300, 0), ("pool", 300, 0), ("log", 100, 100)], costly)
  for _ in 1..=last { log_loses(edit memory, 10ms) }
  memory
}

fn log_loses(edit memory: Tuner, lost: Duration) {
  memory.report("log", Report { probe: 2, saved: 0s, lost })
  _ = sort_and_pool(edit memory)
}

test "a loss that drifts to more than twice its baseline brings everybody's step back" {
  var memory = with_log(100)
  log_loses(edit memory, 20ms)
  expect has_steps(memory, 15)
  log_loses(edit memory, 21ms)
  expect has_steps(memory, 30)
}

test "so does one of less than half" {
  var memory = with_log(100)
  (lost, step) = each((5ms, 15), (4ms, 30))
  log_loses(edit memory, lost)
  expect has_steps(memory, step)
}

test "so does removing a consumer" {
  var memory = with_log(100)
  memory.remove("log")
  _ = sort_and_pool(edit memory)
  expect has_steps(memory, 30)
}

test "a change doesn't cut short the four intervals after a reversal" {
  var memory = with_log(11)
  for _ in 12..=16 {
    expect has_steps(memory, 15)
    log_loses(edit memory, 30ms)
  }

  expect has_steps(memory, 30)
}

test "a report at another size is no change, so the step only grows by half with each transfer" {
  var memory = with_consumers(1000, [("sort", 500, 0), ("pool", 500, 0)])
  expect interval(edit memory, [("sort", 0), ("pool", 1)]) == "50 sort>pool"
  for pages in [50, 25, 25, 25, 25, 25, 38, 50] {
    confirm_all(edit memory)
    expect interval(edit memory, [("sort", 90), ("pool", 1)]) == "{pages} pool>sort"
  }
}

type Gap = Int where 0 <= it <= 40

// Each makes just one report for as long as it has one size, so the workload never changes.
test "two that give and receive by turns halve their steps, however far apart the turns are" (
  gaps: [List<Bool>; 8],
  silences: [Gap; 8],
) {
  var memory = with_consumers(200, [("sort", 100, 0), ("pool", 100, 0)], steps_of_50)
  for turn, step in [50, 50, 25, 12, 6, 3, 1, 1] {
    (donor, receiver) = if turn % 2 == 0 { ("sort", "pool") } else { ("pool", "sort") }
    worths = [(donor, 0), (receiver, 100)]

    // Nothing can move while one of them is silent.
    for _ in 0..silences[turn] { expect interval(edit memory, []) == "" }
    for is_donor in gaps[turn] {
      expect interval(edit memory, [worths[if is_donor { 0 } else { 1 }]]) == ""
    }

    // The fitted lines can lag, for as long as they remember the reports of the last turn.
    for _ in 0..8 {
      expect has_steps(memory, step)
      if interval(edit memory, worths) != "" { break }
    }

    expect memory.open_transfers() is [transfer]
      and transfer.receiver == receiver
      and transfer.pages <= step
    confirm_all(edit memory)
  }
}

type WorkingSet = Int where 100 <= it <= 500
type Probe = Int where 1 <= it <= 20
type Cost = Int where 0 <= it <= 50
type Pace = Int where 1 <= it <= 10

// Sort's pages are worth twice what pool's are up to its working set, and nothing beyond.
test "a steady workload settles, whatever a transfer costs and however long it takes" (
  working_set: WorkingSet,
  probe: Probe,
  cost: Cost,
  pace: Pace,
) {
  settings = Settings { cost_per_transfer: cost * 1ms, max_step: 30 }
  var memory = with_consumers(600, [("sort", 300, 0), ("pool", 300, 0)], settings)
  for now in 0..600 {
    short = working_set - pages_of(memory, "sort")
    memory.report("sort", working_set_report(short, probe, within: 2ms))
    memory.report("pool", Report { probe, saved: probe * 1ms, lost: probe * 1ms })
    transfers = memory.propose()
    if now >= 500 { expect describe(transfers) == "" }
    if now % pace == 0 { confirm_all(edit memory) }
  }
}

// Sort gives pool 50 pages, and is then offered them back by the transfer that this returns.
fn with_offer_back() -> (Tuner, TransferId) {
  var memory = with_consumers(1000, [("pool", 500, 0), ("sort", 500, 0)])
  expect interval(edit memory, [("pool", 1), ("sort", 0)]) == "50 sort>pool"
  confirm_all(edit memory)
  expect interval(edit memory, [("pool", 1), ("sort", 90)]) == "50 pool>sort"
  id = memory.open_transfers()[0].id
  (memory, id)
}

test "a reversal halves the donor's step at once, and the receiver's when half has come" {
  var (memory, id) = with_offer_back()
  expect memory.step("pool") == 25 and memory.step("sort") == 50
  for (released, step) in [(24, 50), (25, 25), (25, 25), (50, 25)] {
    _ = memory.confirm(id, released)
    expect memory.step("sort") == step
  }
}

test "a transfer that's closed below half costs its receiver no step" {
  var (memory, id) = with_offer_back()
  _ = memory.confirm(id, 24)
  memory.close(id)
  expect memory.step("sort") == 50
  expect interval(edit memory, []) == "" and memory.step("sort") == 50
}

test "a change of workload between an offer and its confirmation brings the step back" {
  (changes, step) = each((true, 50), (false, 25))
  var (memory, id) = with_offer_back()
  memory.add("log", 0)
  if changes { memory.remove("log") }
  for _ in 0..3 { _ = memory.propose() }
  _ = memory.confirm(id, 50)
  for _ in 0..5 {
    expect memory.step("sort") == 25
    _ = memory.propose()
  }

  expect memory.step("sort") == step
}

test "two that each release just under half don't swing for ever" {
  var memory = with_consumers(1000, [("pool", 500, 0), ("sort", 500, 0)])
  for now in 1..=600 {
    short = 225 - pages_of(memory, "sort")
    memory.report("pool", Report { probe: 2, saved: 2ms, lost: 2ms })
    memory.report("sort", working_set_report(short, probe: 2, within: 2ms))
    for transfer in memory.propose() { stop_at(edit memory, transfer, transfer.pages * 49 / 100) }
    if now >= 100 { expect memory.pages("sort") == 225 }
  }
}
