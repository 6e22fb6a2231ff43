// What counts as a refusal, and when a donor that keeps refusing is asked.
import tuner { Tuner }
import ./helpers { close_all, content, interval, report_worth, with_consumers }

const usual: List<(Str, Int)> = [("cache", 10), ("a", 0), ("b", 0)]

// Both a and b have refused twice, and a has just been asked again.
fn after_nine_intervals() -> Tuner {
  var memory =
    with_consumers(1000, [("cache", 100, 0), ("a", 300, 0), ("b", 300, 0), ("plans", 300, 0)])
  for now in 1..=9 {
    close_all(edit memory)
    expect interval(edit memory, usual) == ["", "50 a>cache", "50 b>cache", ""][now % 4]
  }

  memory
}

test "while a donor that keeps refusing is busy, no such donor is asked, but others are" {
  var memory = after_nine_intervals()
  if each(false, true) {
    memory.add("fifth", 0)
    report_worth(edit memory, "fifth", 9)
  }

  expect interval(edit memory, usual) == ""
  memory.report("plans", content(10ms))
  expect interval(edit memory, usual) == "50 plans>cache"
}

test "that holds even if the busy one is silent" {
  var memory = after_nine_intervals()
  expect interval(edit memory, [("cache", 10), ("b", 0)]) == ""
}

test "the next is asked once that transfer is closed, or half released" {
  var memory = after_nine_intervals()
  id = memory.open_transfers()[0].id
  if each(true, false) { memory.close(id) } else { _ = memory.confirm(id, 25) }
  expect interval(edit memory, usual) == "50 b>cache"
}
