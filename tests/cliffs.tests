// A scan needs a certain size and gains nothing short of it. A pool's pages are all worth 1 ms.
import tuner { Cliff, Report, Settings, Tuner }
import ./helpers { confirm_all, describe, interval, report_worth, with_consumers }

const longest = Duration.from_seconds(Int.max_value())

// Reports these cliffs, each a size and a time, and that no other page is worth anything.
fn report_cliffs(edit memory: Tuner, name: Str, cliffs: [(Int, Duration)]) {
  listed = cliffs.map(((size, time)) => Cliff { size, time })
  memory.report(name, Report { probe: 10, saved: 0s, lost: 0s }, listed)
}

// Plays ten intervals, which leave sort and pool with halved steps beside a scan that never moves.
fn after_a_reversal(cliffs: [(Int, Duration)]) -> Tuner {
  var memory = with_consumers(1000, [("sort", 450, 0), ("pool", 450, 0), ("scan", 100, 100)])
  for now in 1..=10 {
    report_cliffs(edit memory, "scan", cliffs)
    match now {
      1 => expect interval(edit memory, [("sort", 0), ("pool", 1)]) == "50 sort>pool"
      2 => expect interval(edit memory, [("sort", 90), ("pool", 1)]) == "50 pool>sort"
      else => expect interval(edit memory, []) == ""
    }

    confirm_all(edit memory)
  }

  expect memory.step("sort") == 25 and memory.step("pool") == 25
  memory
}

fn steps_after(before: [(Int, Duration)], after: [(Int, Duration)]) -> Int? {
  var memory = after_a_reversal(before)
  report_cliffs(edit memory, "scan", after)
  expect memory.propose() == [] and memory.step("sort") == memory.step("pool")
  memory.step("sort")
}

test "the workload changes if a cliff's time is more than twice its baseline's, or under half" {
  (time, step) = each((2s, 25), (2001ms, 50), (500ms, 25), (499ms, 50))
  expect steps_after([(100, 1s)], [(100, time)]) == step
}

test "so it does if a consumer's only cliff comes or goes" {
  expect steps_after([(100, 1s)], []) == 50
  expect steps_after([], [(100, 1us)]) == 50
}

test "only the sum of the cliffs' times is compared, however long it is" {
  expect steps_after([(100, 1s)], [(7, 1ms), (5000, 1999ms)]) == 25
  expect steps_after([(1, longest)], [(1, longest), (2, longest)]) == 25
  expect steps_after([(1, longest)], [(1, longest), (2, longest), (3, 1us)]) == 50
}
