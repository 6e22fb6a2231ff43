// A scan that keeps being turned back short of its cliff stops climbing.
import tuner { Report, Settings, Tuner }
import ./helpers {
  close_all, confirm_all, describe, flat, interval, pages_of, report_cliffs, scan_and_pool,
  with_consumers, with_scan, working_set_report,
}

// What pool reports if its first `knee` pages are worth `dear` each, and the rest 1 ms.
fn pool_report(memory: Tuner, knee: Int = 700, dear: Duration = 5ms) -> Report {
  working_set_report(knee - pages_of(memory, "pool"), probe: 10, within: dear, beyond: 1ms)
}

// Plays an interval with this report from pool and this cliff from scan, and describes what moved.
fn play(edit memory: Tuner, pool: Report, cliff: (Int, Duration) = (700, 1s)) -> Text {
  memory.report("pool", pool)
  report_cliffs(edit memory, "scan", [cliff])
  transfers = memory.propose()
  confirm_all(edit memory)
  describe(transfers)
}

test "a scan whose last pages are too dear gives them all back after its second try" {
  var memory = with_scan(0)
  sizes = Map.of_pairs([(6, 300), (14, 37), (22, 300), (31, 0)])
  for now in 1..=1000 {
    moved = play(edit memory, pool_report(memory))
    if sizes.get(now) is some(pages) { expect memory.pages("scan") == pages }
    if now > 31 { expect moved == "" }
  }
}

test "a scan whose last pages are too dear gives them all back, though a transfer has a cost" {
  var memory = with_scan(0, Settings { cost_per_transfer: 5ms })
  for now in 1..=1000 {
    _ = play(edit memory, pool_report(memory, 500, 10ms))
    if now >= 50 { expect memory.pages("pool") == 1000 }
  }
}

fn after_two_tries() -> Tuner {
  var memory = with_scan(0)
  for _ in 1..=100 { _ = play(edit memory, pool_report(memory)) }
  memory
}

test "a climb that has become worthwhile stays barred while the workload doesn't change" {
  var memory = after_two_tries()
  memory.set_minimum("scan", 0)
  memory.add("log", 0)
  for _ in 101..=140 { expect play(edit memory, flat(5ms)) == "" }
}

test "a barred scan's bid counts again in the interval after a change of workload" {
  var memory = after_two_tries()
  expect play(edit memory, flat(4ms)) == ""
  expect play(edit memory, flat(4ms)) == "50 pool>scan"
  for _ in 103..=120 { _ = play(edit memory, flat(4ms)) }
  expect memory.pages("scan") == 700
}

test "giving pages back from the top of a climb doesn't abandon it" {
  var memory = with_scan(300)
  for round in 0..8 {
    size = if round % 2 == 0 { 300 } else { 320 }
    for _ in 0..20 { _ = play(edit memory, flat(10ms), (size, 3s)) }
    expect memory.pages("scan") == size
  }
}

// Pool lacks nine dear pages, and a transfer of many more at that price seems to repay the cliff.
test "losing a cliff after reaching it doesn't abandon the climb, however often that happens" {
  var memory = with_scan(0), arrivals = 0
  for _ in 1..=200 {
    moved = play(edit memory, pool_report(memory, 844, 6ms), (165, 181.5ms))
    if moved != "" and memory.pages("scan") == 165 { arrivals += 1 }
  }

  expect arrivals > 3
}

test "a climb is abandoned even if its offers brought nothing" {
  is_turned_back_twice = each(true, false)
  var memory = with_scan(500), offered_in = List<Int>()
  for now in 1..=40 {
    size = if now == 2 or (now == 6 and is_turned_back_twice) { 2000 } else { 900 }
    if scan_and_pool(edit memory, [(size, 3s)]).contains("pool>scan") {
      offered_in.push(now)
      close_all(edit memory)
    }

    confirm_all(edit memory)
    if is_turned_back_twice and now >= 22 { expect memory.pages("scan") == 0 }
  }

  if is_turned_back_twice {
    expect offered_in == [1, 5]
  } else {
    expect offered_in == List.filled_by(10, n => 1 + 4 * n) and memory.pages("scan") == 450
  }
}

// Whether scan is offered pages for a cliff of this size.
fn climbs(edit memory: Tuner, size: Int = 900) -> Bool {
  play(edit memory, flat(10ms), (size, 3s)).ends_with("pool>scan")
}

// Its cliff moves out of reach, which isn't a change of workload.
fn take_back(edit memory: Tuner) {
  expect play(edit memory, flat(10ms), (2000, 3s)).ends_with("scan>pool")
}

// Scan has abandoned one climb, and has then gone down for long enough to have its whole step.
fn after_one_try() -> Tuner {
  var memory = with_scan(500)
  expect climbs(edit memory)
  for _ in 0..7 { take_back(edit memory) }
  memory
}

// The two offers are of 50 pages and 25.
test "of several offers, the latest one's cliff says whether the climb is abandoned" {
  (first, second, may_climb) = each((76, 75, true), (50, 76, false))
  var memory = after_one_try()
  pages = pages_of(memory, "scan")
  for more in [first, second] { expect climbs(edit memory, pages + more) }
  take_back(edit memory)
  expect climbs(edit memory) == may_climb
}

test "a change of workload clears a climb that's abandoned in its own interval" {
  var memory = after_one_try()
  expect climbs(edit memory)
  memory.add("log", 0)
  memory.remove("log")
  for may_climb in [true, true, false] {
    take_back(edit memory)
    expect climbs(edit memory) == may_climb
  }
}

test "a barred scan lets a lower bid count, gains by its curve, and keeps a cliff that it holds" {
  var memory = with_consumers(1000, [("pool", 500, 0), ("scan", 500, 0), ("join", 0, 0)])
  report_cliffs(edit memory, "join", [(2000, 20ms)])
  for _ in 0..2 {
    expect climbs(edit memory)
    take_back(edit memory)
  }

  held = pages_of(memory, "scan")
  cliffs = [(held, 1s), (900, 2s)]
  report_cliffs(edit memory, "join", [(5, 20ms)])
  expect scan_and_pool(edit memory, cliffs) == "5 pool>join +20ms -5ms"
  confirm_all(edit memory)

  report_cliffs(edit memory, "scan", cliffs, worth: 9)
  expect interval(edit memory, [("pool", 1)]) == "3 pool>scan"
}

type Knee = Int where 500 <= it <= 900
type Dear = Int where 2 <= it <= 20
type Cost = Int where 0 <= it <= 10
type Pace = Int where 1 <= it <= 3
type Beyond = Int where -99 <= it <= 500
type PerPage = Int where 1100 <= it <= 3000

// A cliff that's `beyond` pages past those that pool has cheap, with `per_page` microseconds for
// each page of its size.
data Hope { beyond: Beyond, per_page: PerPage }

fn Hope.cliff(self, knee: Knee) -> (Int, Duration) {
  size = 1000 - knee + @beyond
  (size, size * @per_page * 1us)
}

test "a steady workload with cliffs settles, unless a climb keeps reaching its top" (
  knee: Knee,
  dear: Dear,
  scan: Hope,
  join: Hope?,
  cost: Cost,
  pace: Pace,
) {
  var memory = with_scan(0, Settings { cost_per_transfer: cost * 1ms })
  memory.add("join", 0)
  var cliffs = Map.of_pairs([("scan", scan.cliff(knee))])
  if join is some(hope) { cliffs["join"] = hope.cliff(knee) }

  var last_arrival = 0
  for now in 0..600 {
    memory.report("pool", pool_report(memory, knee, dear * 1ms))
    for name, cliff in cliffs { report_cliffs(edit memory, name, [cliff]) }
    transfers = memory.propose()
    if now >= last_arrival + 400 { expect describe(transfers) == "" }
    if now % pace != 0 { continue }

    for transfer in memory.open_transfers() {
      had = pages_of(memory, transfer.receiver)
      has = had + memory.confirm(transfer.id, transfer.pages)
      if cliffs.get(transfer.receiver) is some((size, _)) and had < size <= has {
        last_arrival = now
      }
    }
  }
}
