// In a steady workload, two consumers stop trading pages.
import tuner { Report, Settings }
import ./helpers { confirm_all, describe, pages_of, stop_at, with_consumers, working_set_report }

test "a steady workload settles, however many intervals each donor takes to release" {
  (wait, working_set) = (each(1..=20), each(205, 221, 235))
  var memory = with_consumers(600, [("a", 300, 0), ("b", 300, 0)])
  for now in 0..800 {
    short = working_set - pages_of(memory, "a")
    memory.report("a", working_set_report(short, probe: 2, within: 3ms))
    memory.report("b", working_set_report(600 - pages_of(memory, "b"), probe: 2, within: 10us))
    transfers = memory.propose()
    if now >= 700 { expect describe(transfers) == "" }
    if now % wait == wait - 1 { confirm_all(edit memory) }
  }

  expect (pages_of(memory, "a") - working_set).abs() <= 2
}

type WorkingSet = Int where 100 <= it <= 500
type Probe = Int where 1 <= it <= 20
type Cost = Int where 0 <= it <= 50
type Pace = Int where 1 <= it <= 10

// Sort's pages are worth twice what pool's are up to its working set, and nothing beyond.
test "a steady workload settles, whatever a transfer costs and however long it takes" (
  working_set: WorkingSet,
  probe: Probe,
  cost: Cost,
  pace: Pace,
) {
  settings = Settings { cost_per_transfer: cost * 1ms, max_step: 30 }
  var memory = with_consumers(600, [("sort", 300, 0), ("pool", 300, 0)], settings)
  for now in 0..600 {
    short = working_set - pages_of(memory, "sort")
    memory.report("sort", working_set_report(short, probe, within: 2ms))
    memory.report("pool", Report { probe, saved: probe * 1ms, lost: probe * 1ms })
    transfers = memory.propose()
    if now >= 500 { expect describe(transfers) == "" }
    if now % pace == 0 { confirm_all(edit memory) }
  }
}

test "two that each release just under half don't swing for ever" {
  var memory = with_consumers(1000, [("pool", 500, 0), ("sort", 500, 0)])
  for now in 1..=600 {
    short = 225 - pages_of(memory, "sort")
    memory.report("pool", Report { probe: 2, saved: 2ms, lost: 2ms })
    memory.report("sort", working_set_report(short, probe: 2, within: 2ms))
    for transfer in memory.propose() { stop_at(edit memory, transfer, transfer.pages * 49 / 100) }
    if now >= 100 { expect memory.pages("sort") == 225 }
  }
}
