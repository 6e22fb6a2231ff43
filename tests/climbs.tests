// A scan that's short of a cliff bids for the pages that it lacks.
import tuner { Cliff, Report, Settings }
import ./helpers {
  close_all, confirm_all, describe, first_interval, interval, longest, proposals, report_cliffs,
  report_worth, scan_and_pool, with_consumers, with_scan,
}

test "a scan climbs to its cliff a step at a time, and stays there" {
  var memory = with_scan(180)
  for now in 1..=20 {
    expected = match now {
      1 => "50 pool>scan +250ms -50ms"
      2 => "50 pool>scan +428.571ms -50ms"
      3 => "20 pool>scan +600ms -20ms"
      else => ""
    }

    expect scan_and_pool(edit memory, [(300, 600ms)]) == expected
    confirm_all(edit memory)
  }
}

test "a bid includes the lower cliffs that aren't held" {
  expect first_interval(180, [(200, 20ms), (300, 580ms)]) == "50 pool>scan +250ms -50ms"
  expect first_interval(180, [(180, 9s), (300, 600ms)]) == "50 pool>scan +250ms -50ms"
}

const drained = "50 scan>pool +50ms -0s"

test "a bid is out of reach if it only equals the price of the pages, with their cost" {
  expect first_interval(180, [(300, 120ms)]) == drained
  costly = Settings { cost_per_page: 500us }
  expect first_interval(180, [(300, 180ms)], costly) == drained
  expect first_interval(180, [(300, 192ms)], costly) == "50 pool>scan +80ms -50ms"
}

test "a bid is out of reach if the donor's minimum leaves too few pages" {
  (minimum, expected) = each((701, drained), (700, "50 pool>scan +250ms -50ms"))
  var memory = with_consumers(1000, [("pool", 820, minimum), ("scan", 180, 0)])
  expect scan_and_pool(edit memory, [(300, 600ms)]) == expected
}

test "a bid is out of reach if the donor holds a cliff that one step wouldn't repay" {
  (time, expected) = each((250ms, drained), (100ms, "50 pool>scan +250ms -150ms"))
  var memory = with_scan(180)
  report_cliffs(edit memory, "pool", [(820, time)], worth: 1)
  report_cliffs(edit memory, "scan", [(300, 600ms)])
  expect proposals(edit memory) == expected
}

test "unassigned pages are in reach only of a bid that exceeds their cost" {
  (time, expected) = each((10ms, "10 unassigned>pool, 40 scan>pool"), (11ms, "10 unassigned>pool"))
  costly = Settings { cost_per_page: 1ms }
  var memory = with_consumers(1000, [("pool", 810, 0), ("scan", 180, 0)], costly)
  report_cliffs(edit memory, "scan", [(190, time)])
  expect interval(edit memory, [("pool", 2)]) == expected
}

// With 820 pages, the first that it gives is priced at 1,805 us, and each is 10 us dearer.
const sloping = Report { probe: 10, saved: 17.5ms, lost: 18.5ms }

test "a bid's reach counts each page at its own price, up to the last that's lacking" {
  (bid, expected) = each((2996us, "50 pool>scan"), (2994us, "50 scan>pool"))
  var memory = with_scan(180)
  memory.report("pool", sloping)
  report_cliffs(edit memory, "scan", [(300, bid * 120)])
  expect describe(memory.propose()) == expected
}

test "a bid's reach counts a busy donor's pages from below those that it has promised" {
  (bid, expected) = each((3496us, ""), (3494us, "50 scan>pool"))
  var memory = with_consumers(1000, [("pool", 820, 0), ("scan", 180, 0), ("cache", 0, 0)])
  memory.report("pool", sloping)
  expect interval(edit memory, [("cache", 9)]) == "50 pool>cache"

  memory.report("pool", sloping)
  report_cliffs(edit memory, "scan", [(300, bid * 120)])
  expect describe(memory.propose()) == expected
}

test "a bidder's own curve helps by what it gives after the pages that are due" {
  (time, expected) = each((71ms, "50 pool>scan"), (70ms, "50 scan>pool"))
  var memory = with_consumers(1000, [("pool", 770, 0), ("scan", 180, 0)])
  up_to_230 = Report { probe: 10, saved: 4.5ms, lost: 5.5ms }
  memory.report("scan", up_to_230)
  expect describe(memory.propose()) == "50 unassigned>scan"

  memory.report("scan", up_to_230, [Cliff { size: 300, time }])
  expect interval(edit memory, [("pool", 1)]) == expected
}

test "a higher bid that's out of reach doesn't hide a lower one" {
  size = each(1001, 1 << 56, Int.max_value())
  expect first_interval(180, [(size, longest)]) == drained
  expect first_interval(180, [(size, longest), (300, 600ms)]) == "50 pool>scan +250ms -50ms"
}

test "of two equal bids, that of the name that sorts first counts" {
  var memory = with_consumers(1000, [("pool", 400, 0), ("b", 300, 0), ("a", 300, 0)])
  for now in 1..=20 {
    report_worth(edit memory, "pool", 1)
    for name in ["b", "a"] { report_cliffs(edit memory, name, [(600, 3s)]) }
    proposed = proposals(edit memory)
    if now == 1 { expect proposed == "50 b>a +500ms -0s" }
    confirm_all(edit memory)
  }

  expect memory.pages("a") == 600 and memory.pages("b") == 0 and memory.pages("pool") == 400
}

test "of one consumer's two equal bids, that of the nearer cliff counts" {
  expect first_interval(180, [(300, 500ms), (200, 100ms)]) == "20 pool>scan +100ms -20ms"
}

test "a climber doesn't bid for pages that are already due to it" {
  var memory = with_consumers(1000, [("pool", 700, 0), ("scan", 250, 0)])
  expect scan_and_pool(edit memory, [(300, 3s)]) == "50 unassigned>scan +3s -0s"
  expect scan_and_pool(edit memory, [(300, 3s)]) == ""
}

test "a climber keeps its pages while its donor rests" {
  var memory = with_scan(180)
  for now in 1..=5 {
    expected = if now is 2..=4 { "" } else { "50 pool>scan +250ms -50ms" }
    expect scan_and_pool(edit memory, [(300, 600ms)]) == expected
    close_all(edit memory)
  }
}

test "a climber gives its pages to a consumer that gains more than its bid" {
  var memory = with_consumers(1000, [("cache", 100, 100), ("pool", 670, 0), ("scan", 230, 0)])
  expect scan_and_pool(edit memory, [(300, 600ms)]) == "50 pool>scan +428.571ms -50ms"
  memory.close(memory.open_transfers()[0].id)

  (worth, expected) = each((8, ""), (9, "50 scan>cache +450ms -428.572ms"))
  report_worth(edit memory, "cache", worth)
  expect scan_and_pool(edit memory, [(300, 600ms)]) == expected
}

test "several transfers share a cliff's time, and pages past the cliff get none of it" {
  var memory = with_consumers(1000, [("pool", 720, 0), ("scan", 270, 0)])
  report_worth(edit memory, "pool", 1)
  report_cliffs(edit memory, "scan", [(300, 100ms)], worth: 2)
  expect proposals(edit memory) == "10 unassigned>scan +53.333ms -0s, 40 pool>scan +146.666ms -40ms"
}

test "a bid that ties with the price of the pages is out of reach, though neither is whole" {
  (times, extra, pages) = each((1, 0us, 0), (3, 0us, 0), (1, 1us, 300))
  var memory = with_consumers(1000, [("pool", 810, 0), ("scan", 180, 0)])
  fits = Cliff { size: 300, time: 16ms * times + extra }
  for _ in 1..=4 {
    memory.report("pool", Report { probe: 30, saved: 5ms * times, lost: 5ms * times })
    memory.report("scan", Report { probe: 30, saved: 1ms * times, lost: 1ms * times }, [fits])
    _ = memory.propose()
    confirm_all(edit memory)
  }

  expect memory.pages("scan") == pages and memory.pages("pool") == 1000 - pages
}
