import tuner { Estimate, Report, Settings, Tuner }
import ./helpers { confirm_all, interval, report_worth, steps_of_50, with_consumers }

test "pages go from the less needy to the needier, once they're confirmed" {
  var memory = with_consumers(200, [("a", 100, 0), ("b", 100, 0)], steps_of_50)
  report_worth(edit memory, "a", 1)
  report_worth(edit memory, "b", 3)
  [transfer] = memory.propose() else panic("expected one transfer")
  expect transfer.donor == "a" and transfer.receiver == "b" and transfer.pages == 50
  expect transfer.estimate == Estimate { gain: 150ms, loss: 50ms, cost: 0s }
  expect memory.pages("a") == 100 and memory.pages("b") == 100
  expect memory.open_transfers() == [transfer]

  expect memory.confirm(transfer.id, 50) == 50
  expect memory.pages("a") == 50 and memory.pages("b") == 150 and memory.open_transfers() == []
}

test "the neediest is matched with the least needy, whatever their order" {
  var memory =
    with_consumers(400, [("a", 100, 0), ("b", 100, 0), ("c", 100, 0), ("d", 100, 0)], steps_of_50)
  expect interval(edit memory, [("a", 2), ("b", 5), ("c", 9), ("d", 1)]) == "50 d>c, 50 a>b"
}

test "a donor stops at its minimum, and the next one makes up the rest" {
  var memory = with_consumers(300, [("a", 100, 80), ("b", 100, 0), ("c", 100, 0)], steps_of_50)
  expect interval(edit memory, [("a", 1), ("b", 2), ("c", 9)]) == "20 a>c, 30 b>c"
  confirm_all(edit memory)
  expect interval(edit memory, [("a", 1), ("b", 2), ("c", 9)]) == "50 b>c"
}

test "unassigned pages are used first, and only by someone who would gain" {
  var memory = with_consumers(230, [("a", 100, 0), ("b", 100, 0)], steps_of_50)
  expect interval(edit memory, [("a", 0), ("b", 0)]) == ""
  expect interval(edit memory, [("a", 0), ("b", 2)]) == "30 unassigned>b, 20 a>b"
  expect memory.unassigned() == 30 and memory.available() == 0
  confirm_all(edit memory)
  expect memory.unassigned() == 0 and memory.pages("b") == 150
}

test "a donor with too little to be worth a transfer is passed over" {
  settings = Settings { max_step: 50, cost_per_transfer: 100ms }
  var memory = with_consumers(300, [("a", 100, 99), ("b", 100, 0), ("c", 100, 0)], settings)
  expect interval(edit memory, [("a", 1), ("b", 2), ("c", 9)]) == "50 b>c"
}

test "a tie moves nothing, and nor does a tuner with nobody to tune" {
  var memory = with_consumers(200, [("a", 100, 0), ("b", 100, 0)], steps_of_50)
  var empty = Tuner.new(0)
  expect interval(edit memory, [("a", 4), ("b", 4)]) == ""
  expect empty.propose() == []
}

test "a consumer that's silent in an interval keeps its pages, and gets none" {
  var memory = with_consumers(200, [("a", 100, 0), ("b", 100, 0)], steps_of_50)
  expect interval(edit memory, [("a", 1)]) == ""
  expect interval(edit memory, [("b", 9)]) == ""
  expect interval(edit memory, [("a", 1)]) == ""
}

test "a report is forgotten after eight intervals" {
  var memory = with_consumers(100, [("a", 100, 0)], steps_of_50)
  _ = interval(edit memory, [("a", 1000)])
  for age in 1..=8 {
    report_worth(edit memory, "a", 0)
    expect (memory.curve("a")?.loss(100, 10) == 0s) == (age == 8)
    _ = memory.propose()
  }
}

test "the step is a twentieth of the total by default, and at least a page" {
  (total, expected) = each((1000, "50 unassigned>a"), (3, "1 unassigned>a"))
  var memory = with_consumers(total, [("a", 0, 0)])
  expect interval(edit memory, [("a", 1)]) == expected
}

test "a donor's second transfer in an interval is priced after its first" {
  var memory = with_consumers(630, [("a", 400, 0), ("b", 100, 0), ("c", 100, 0)], steps_of_50)

  // The nth page that a gives up is worth 200 + n microseconds.
  memory.report("a", Report { probe: 10, saved: 1950us, lost: 2050us })
  expect interval(edit memory, [("b", 1), ("c", 2)]) == "30 unassigned>c, 20 a>c, 30 a>b"
  expect memory.open_transfers().map(transfer => transfer.estimate.loss) == [0s, 4200us, 7050us]
}

test "a cache that's just past a bend in its curve gets the pages that it says would pay" {
  var memory = with_consumers(1000, [("cache", 400, 0)], Settings { cost_per_transfer: 15ms })
  memory.report("cache", Report { probe: 20, saved: 20ms, lost: 200ms })
  expect memory.propose() is [transfer]
    and transfer.pages == 20
    and transfer.estimate == Estimate { gain: 20ms, loss: 0s, cost: 15ms }
}
