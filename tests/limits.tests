// Inputs on which the tuner does badly. README.md lists these limits, and what a user can do.
import tuner { Settings, Tuner }
import ./helpers {
  close_all, confirm_all, content, describe, flat, idle, interval, report_cliffs, with_consumers,
}
import ./run { Member, Run }

const costly = Settings { cost_per_transfer: 30ms }

fn with_two_small_donors() -> Tuner {
  with_consumers(1000, [("cache", 100, 0), ("pool", 800, 0), ("a", 50, 0), ("b", 50, 0)], costly)
}

test "with a cost, one reversal freezes a prompt donor's pages until the workload changes" {
  var memory = with_two_small_donors()
  worths = [("cache", 2), ("pool", 1), ("a", 0), ("b", 0)]
  for now in 1..=100 {
    expected = match now {
      1 => "50 a>cache, 50 b>pool"
      2 => "50 pool>cache"
      else => ""
    }

    expect interval(edit memory, worths) == expected
    confirm_all(edit memory)
    if now >= 2 { expect memory.step("pool") == 25 }
  }

  memory.add("nudge", 0)
  memory.remove("nudge")
  for expected in ["", "50 pool>cache"] { expect interval(edit memory, worths) == expected }
}

test "with a cost, a donor that has never received gives all of its pages" {
  var memory = with_two_small_donors()
  for _ in 1..=16 {
    expect interval(edit memory, [("cache", 2), ("pool", 1)]) == "50 pool>cache"
    confirm_all(edit memory)
  }

  expect memory.pages("cache") == 900
}

test "eight refusing donors keep a willing one's halved step from coming back, and seven don't" {
  (reporting, pages) = each((8, 150), (7, 600))
  willing = Member { name: "willing", pages: 450, report: flat(20ms) }
  cache = Member { name: "cache", pages: 100, report: none }
  others =
    List.filled_by(8, n => Member { name: "{n}", pages: 50, report: none, releases: :nothing })
  var run = Run.new([willing, cache] + others, costly, unassigned: 50)
  run.play(1)
  run.members["cache"].report = flat(30ms)
  run.play(1)
  for other in others[..reporting] { run.members[other.name].report = idle }
  run.play(98)

  expect run.memory.pages("cache") == pages
  if reporting == 8 { expect run.memory.step("willing") == 25 }

  // The remedy is to stop reporting for them.
  for other in others { run.members[other.name].report = none }
  run.play(20)
  expect run.memory.pages("cache") == 600
}

test "a donor's cliff stalls a climb for good, and that bid shuts out a lower one" {
  (scan_reports, first) = each((true, "50 pool>scan"), (false, "40 pool>join"))
  var memory = with_consumers(1000, [("pool", 1000, 0), ("scan", 0, 0), ("join", 0, 0)])
  for now in 1..=100 {
    report_cliffs(edit memory, "pool", [(950, 90ms)], worth: 1)
    if scan_reports { report_cliffs(edit memory, "scan", [(500, 1s)]) }
    report_cliffs(edit memory, "join", [(40, 70ms)])
    expect describe(memory.propose()) == if now == 1 { first } else { "" }
    confirm_all(edit memory)
  }

  // The remedy is for scan to leave its cliff out.
  for _ in 1..=10 {
    report_cliffs(edit memory, "pool", [(950, 90ms)], worth: 1)
    report_cliffs(edit memory, "join", [(40, 70ms)])
    _ = interval(edit memory, [("scan", 0)])
    confirm_all(edit memory)
  }

  expect memory.pages("join") == 40 and memory.pages("scan") == 0
}

test "a receiver whose offers keep being closed starves the next one" {
  var memory = with_consumers(1000, [("cache", 100, 0), ("second", 100, 0), ("idle", 800, 0)])
  for _ in 1..=100 {
    _ = interval(edit memory, [("cache", 10), ("second", 9), ("idle", 0)])
    expect memory.open_transfers().all(transfer => transfer.receiver == "cache")
    close_all(edit memory)
  }

  // The remedy is for cache to report that it would save nothing.
  memory.report("cache", content(100ms))
  expect interval(edit memory, [("second", 9), ("idle", 0)]) == "50 idle>second"
}

test "a receiver whose offers of unassigned pages keep being closed is offered no others" {
  var memory = with_consumers(1000, [("cache", 100, 0), ("idle", 800, 0)])
  for _ in 1..=100 {
    expect interval(edit memory, [("cache", 10), ("idle", 0)]) == "50 unassigned>cache"
    close_all(edit memory)
  }
}
