// A consumer's minimum changes. Pool's pages are all worth 1 ms, and sort's nothing.
import tuner { Tuner }
import ./helpers {
  confirm_all, describe, interval, report_worth, scan_and_pool, with_consumers, with_scan,
}

const worths: List<(Str, Int)> = [("pool", 1), ("sort", 0)]

fn with_sort(minimum: Int = 0) -> Tuner {
  with_consumers(1000, [("pool", 500, 0), ("sort", 500, minimum)])
}

// Plays some intervals, confirming each transfer at once, and describes each of them.
fn play(edit memory: Tuner, intervals: Size) -> List<Text> {
  var proposed = List<Text>()
  for _ in 0..intervals {
    proposed.push(interval(edit memory, worths))
    confirm_all(edit memory)
  }

  proposed
}

fn quiet(intervals: Size) -> List<Text> { List.filled(intervals, "") }

test "a donor stops at a minimum that has been raised" {
  (minimum, first) = each((480, "20 sort>pool"), (500, ""))
  var memory = with_sort()
  memory.set_minimum("sort", minimum)
  expect memory.minimum("sort") == minimum and memory.pages("sort") == 500
  expect memory.minimum("pool") == 0 and memory.pages("pool") == 500
  expect play(edit memory, 1) == [first]
  expect play(edit memory, 19) == quiet(19)
}

test "a donor goes on down to a minimum that has been lowered" {
  var memory = with_sort(500)
  expect play(edit memory, 1) == quiet(1)
  memory.set_minimum("sort", 430)
  expect play(edit memory, 2) == ["50 sort>pool", "20 sort>pool"]
  expect play(edit memory, 17) == quiet(17)
}

test "a minimum can be anything from zero up to the consumer's pages" {
  var memory = with_sort(100)
  expect memory.set_minimum("sort", each(501, Int.max_value())) fails :below_minimum
  negative = each(-1, Int.min_value())
  expect memory.set_minimum("sort", negative) fails :negative_pages(negative)
  expect memory.set_minimum("locks", 0) fails :no_such_consumer("locks")
  expect memory.minimum("sort") == 100 and memory.minimum("locks") is none

  for minimum in [100, 500, 0] {
    memory.set_minimum("sort", minimum)
    expect memory.minimum("sort") == minimum
  }
}

test "proposals go by the minimum that stands when the interval ends" {
  var memory = with_sort()
  memory.set_minimum("sort", 500)
  for (name, worth) in worths { report_worth(edit memory, name, worth) }
  memory.set_minimum("sort", 470)
  expect describe(memory.propose()) == "30 sort>pool"
}

test "pages that are due can't be part of a minimum until they're confirmed" {
  var memory = with_sort()
  expect interval(edit memory, worths) == "50 sort>pool"
  expect memory.set_minimum("pool", 501) fails :below_minimum
  memory.set_minimum("pool", 500)

  confirm_all(edit memory)
  memory.set_minimum("pool", 550)
  expect memory.minimum("pool") == 550
}

test "a minimum can't cover pages that a donor has been asked for, however many it has released" {
  var memory = with_sort()
  expect interval(edit memory, worths) == "50 sort>pool"
  released = each(0, 20, 49)
  _ = memory.confirm(memory.open_transfers()[0].id, released)
  open = memory.open_transfers()

  expect memory.set_minimum("sort", each(451, 500 - released)) fails :has_open_transfer("sort")
  expect memory.set_minimum("sort", 501 - released) fails :below_minimum
  expect memory.minimum("sort") == 0

  memory.set_minimum("sort", 450)
  expect memory.open_transfers() == open
  confirm_all(edit memory)
  expect memory.pages("sort") == 450 and memory.minimum("sort") == 450
}

test "a donor's minimum can cover the rest of a transfer once that's closed" {
  var memory = with_sort()
  expect interval(edit memory, worths) == "50 sort>pool"
  id = memory.open_transfers()[0].id
  _ = memory.confirm(id, 20)
  memory.close(id)
  memory.set_minimum("sort", 480)
  expect play(edit memory, 19) == quiet(19)
}

test "a new minimum doesn't end a donor's rest" {
  var memory = with_sort()
  expect interval(edit memory, worths) == "50 sort>pool"
  memory.close(memory.open_transfers()[0].id)
  memory.set_minimum("sort", 480)
  expect play(edit memory, 4) == ["", "", "", "20 sort>pool"]
}

test "a lower minimum brings a bid into reach" {
  var memory = with_consumers(1000, [("pool", 820, 701), ("scan", 180, 180)])
  expect scan_and_pool(edit memory, [(300, 600ms)]) == ""
  memory.set_minimum("pool", 700)
  for expected in [
    "50 pool>scan +250ms -50ms",
    "50 pool>scan +428.571ms -50ms",
    "20 pool>scan +600ms -20ms",
  ] {
    expect scan_and_pool(edit memory, [(300, 600ms)]) == expected
    confirm_all(edit memory)
  }
}

test "a higher minimum puts a bid out of reach" {
  var memory = with_scan(180)
  expect scan_and_pool(edit memory, [(300, 600ms)]) == "50 pool>scan +250ms -50ms"
  confirm_all(edit memory)
  memory.set_minimum("pool", 701)
  expect scan_and_pool(edit memory, [(300, 600ms)]) == "50 scan>pool +50ms -0s"
}

test "a new minimum isn't a change of workload, whether it's higher or lower" {
  var memory = with_sort()
  expect play(edit memory, 1) == ["50 sort>pool"]
  expect interval(edit memory, [("pool", 1), ("sort", 90)]) == "50 pool>sort"
  confirm_all(edit memory)

  for now in 3..=12 {
    if now == 11 { memory.set_minimum("sort", 500) }
    if now == 12 { memory.set_minimum("sort", 0) }
    expect memory.propose() == []
    expect memory.step("sort") == 25 and memory.step("pool") == 25
  }
}
