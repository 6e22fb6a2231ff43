// A halved step stays halved in a steady workload, and comes back when the workload changes.
import tuner { Report, Settings, Tuner }
import ./helpers {
  confirm_all, describe, has_steps, interval, longest, pages_of, report_cliffs, with_consumers,
}

const costly = Settings { cost_per_transfer: 25ms, max_step: 30 }

// Plays an interval in which sort's pages are worth 2 ms each up to 225 and nothing beyond, and
// pool's are all worth 1 ms. Describes what moved.
fn sort_and_pool(edit memory: Tuner) -> Text {
  worth = if pages_of(memory, "sort") < 225 { 4ms } else { 0s }
  memory.report("sort", Report { probe: 2, saved: worth, lost: worth })
  memory.report("pool", Report { probe: 2, saved: 2ms, lost: 2ms })
  transfers = memory.propose()
  confirm_all(edit memory)
  describe(transfers)
}

test "pages aren't traded for ever when a halved step can't repay the cost" {
  var memory = with_consumers(600, [("sort", 300, 0), ("pool", 300, 0)], costly)
  for now in 1..=1000 {
    expected = match now {
      1..=3 => "30 sort>pool"
      11 => "30 pool>sort"
      else => ""
    }

    expect sort_and_pool(edit memory) == expected
  }

  expect memory.pages("sort") == 240 and has_steps(memory, 15)
}

// Plays the same two up to interval `last`, beside a log that always reports a loss of 10 ms.
fn with_log(last: Int) -> Tuner {
  var memory = with_consumers(700, [("sort", 300, 0), ("pool", 300, 0), ("log", 100, 100)], costly)
  for _ in 1..=last { log_loses(edit memory, 10ms) }
  memory
}

fn log_loses(edit memory: Tuner, lost: Duration) {
  memory.report("log", Report { probe: 2, saved: 0s, lost })
  _ = sort_and_pool(edit memory)
}

test "a loss that drifts to more than twice its baseline brings everybody's step back" {
  var memory = with_log(100)
  log_loses(edit memory, 20ms)
  expect has_steps(memory, 15)
  log_loses(edit memory, 21ms)
  expect has_steps(memory, 30)
}

test "a loss of less than half its baseline brings everybody's step back" {
  var memory = with_log(100)
  (lost, step) = each((5ms, 15), (4ms, 30))
  log_loses(edit memory, lost)
  expect has_steps(memory, step)
}

test "removing a consumer brings everybody's step back" {
  var memory = with_log(100)
  memory.remove("log")
  _ = sort_and_pool(edit memory)
  expect has_steps(memory, 30)
}

test "a change of workload doesn't cut short the four intervals after a reversal" {
  var memory = with_log(11)
  for _ in 12..=16 {
    expect has_steps(memory, 15)
    log_loses(edit memory, 30ms)
  }

  expect has_steps(memory, 30)
}

test "a step that's too small to pay for a transfer comes back when the workload changes" {
  settings = Settings { max_step: 50, cost_per_transfer: 400ms }
  var memory = with_consumers(200, [("a", 100, 0), ("b", 100, 0)], settings)
  expect interval(edit memory, [("a", 0), ("b", 10)]) == "50 a>b"
  confirm_all(edit memory)

  // The old reports are left to expire, so that the curves are flat and only the step limits a
  // move.
  for _ in 0..8 { _ = memory.propose() }
  expect interval(edit memory, [("a", 10), ("b", 0)]) == "50 b>a"
  confirm_all(edit memory)

  // A step of 25 pages saves only 250 ms. Then b's pages turn out to be worth something, once.
  for _ in 0..20 { expect interval(edit memory, [("a", 10), ("b", 0)]) == "" }
  expect interval(edit memory, [("a", 10), ("b", 1)]) == ""
  expect interval(edit memory, [("a", 10), ("b", 0)]) == "50 b>a"
}

// Plays ten intervals, which leave sort and pool with halved steps beside a scan that never moves.
fn after_a_reversal(cliffs: [(Int, Duration)]) -> Tuner {
  var memory = with_consumers(1000, [("sort", 450, 0), ("pool", 450, 0), ("scan", 100, 100)])
  for now in 1..=10 {
    report_cliffs(edit memory, "scan", cliffs)
    match now {
      1 => expect interval(edit memory, [("sort", 0), ("pool", 1)]) == "50 sort>pool"
      2 => expect interval(edit memory, [("sort", 90), ("pool", 1)]) == "50 pool>sort"
      else => expect interval(edit memory, []) == ""
    }

    confirm_all(edit memory)
  }

  expect memory.step("sort") == 25 and memory.step("pool") == 25
  memory
}

fn steps_after(before: [(Int, Duration)], after: [(Int, Duration)]) -> Int? {
  var memory = after_a_reversal(before)
  report_cliffs(edit memory, "scan", after)
  expect memory.propose() == [] and memory.step("sort") == memory.step("pool")
  memory.step("sort")
}

test "the workload changes if a cliff's time is more than twice its baseline's, or under half" {
  (time, step) = each((2s, 25), (2001ms, 50), (500ms, 25), (499ms, 50))
  expect steps_after([(100, 1s)], [(100, time)]) == step
}

test "the workload changes if a consumer's only cliff comes or goes" {
  expect steps_after([(100, 1s)], []) == 50
  expect steps_after([], [(100, 1us)]) == 50
}

test "only the sum of the cliffs' times is compared with the baseline, however long it is" {
  expect steps_after([(100, 1s)], [(7, 1ms), (5000, 1999ms)]) == 25
  expect steps_after([(1, longest)], [(1, longest), (2, longest)]) == 25
  expect steps_after([(1, longest)], [(1, longest), (2, longest), (3, 1us)]) == 50
}
