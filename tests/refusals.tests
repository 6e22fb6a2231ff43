// What counts as a refusal, and when a donor that keeps refusing is asked.
import tuner { Tuner }
import ./helpers {
  close_all, confirm_all, content, interval, report_worth, steps_of_50, stop_at, with_consumers,
}

test "a donor that refuses twice in a row is asked last, until it releases enough" {
  var memory = with_consumers(600, [("a", 200, 0), ("b", 300, 0), ("c", 100, 0)], steps_of_50)
  usual = [("a", 1), ("b", 2), ("c", 9)]
  for _ in 0..2 {
    expect interval(edit memory, usual) == "50 a>c"
    close_all(edit memory)
    for _ in 0..3 { _ = memory.propose() }
  }

  // It's asked once b is busy.
  expect interval(edit memory, usual) == "50 b>c"
  expect interval(edit memory, usual) == "50 a>c"
  confirm_all(edit memory)
  expect interval(edit memory, usual) == "50 a>c"
}

// Idle is asked for 50 pages every four intervals, and releases these parts of them. Then plans
// reports for the first time, and this describes what's proposed.
fn after_idle_releases(parts: [Int]) -> Text {
  var memory = with_consumers(1000, [("cache", 100, 0), ("idle", 500, 0), ("plans", 400, 0)])
  usual = [("cache", 10), ("idle", 0)]
  for part in parts {
    expect interval(edit memory, usual) == "50 idle>cache"
    stop_at(edit memory, memory.open_transfers()[0], part)
    for _ in 0..3 { expect interval(edit memory, usual) == "" }
  }

  memory.report("plans", content(10ms))
  interval(edit memory, usual)
}

test "releasing less than half is a refusal, and exactly half isn't" {
  expect after_idle_releases([24, 24]) == "50 plans>cache"
  expect after_idle_releases([24, 25]) == "50 idle>cache"
  expect after_idle_releases([25, 24]) == "50 idle>cache"
}

test "a donor at the back of the line has to release half to leave it" {
  expect after_idle_releases([0, 0, 24]) == "50 plans>cache"
  expect after_idle_releases([0, 0, 25]) == "50 idle>cache"
}

const worths: List<(Str, Int)> = [("cache", 10), ("a", 0), ("b", 0)]

// Both a and b have refused twice, and a has just been asked again.
fn after_nine_intervals() -> Tuner {
  var memory =
    with_consumers(1000, [("cache", 100, 0), ("a", 300, 0), ("b", 300, 0), ("plans", 300, 0)])
  for now in 1..=9 {
    close_all(edit memory)
    expect interval(edit memory, worths) == ["", "50 a>cache", "50 b>cache", ""][now % 4]
  }

  memory
}

test "while a donor that keeps refusing is busy, no such donor is asked, but others are" {
  var memory = after_nine_intervals()
  if each(false, true) {
    memory.add("fifth", 0)
    report_worth(edit memory, "fifth", 9)
  }

  expect interval(edit memory, worths) == ""
  memory.report("plans", content(10ms))
  expect interval(edit memory, worths) == "50 plans>cache"
}

test "a busy donor that keeps refusing holds up other such donors, even if it's silent" {
  var memory = after_nine_intervals()
  expect interval(edit memory, [("cache", 10), ("b", 0)]) == ""
}

test "a donor that keeps refusing is asked once another's transfer is closed, or half released" {
  var memory = after_nine_intervals()
  id = memory.open_transfers()[0].id
  if each(true, false) { memory.close(id) } else { _ = memory.confirm(id, 25) }
  expect interval(edit memory, worths) == "50 b>cache"
}
