// A scan needs a certain size and gains nothing short of it. A pool's pages are all worth 1 ms.
import tuner { Report, Settings }
import ./helpers {
  close_all, confirm_all, first_interval, interval, longest, proposals, report_cliffs, report_worth,
  scan_and_pool, steps_of_50, with_consumers, with_scan,
}

test "a scan gives up the pages above its cliff, and no more" {
  var memory = with_scan(325)
  for now in 1..=20 {
    expected = if now == 1 { "25 scan>pool +25ms -0s" } else { "" }
    expect scan_and_pool(edit memory, [(300, 3s)]) == expected
    confirm_all(edit memory)
  }
}

test "a second report with a bad cliff changes nothing" {
  bad: List<List<(Int, Duration)>> = [[(0, 1s)], [(300, 0s)], [(300, -1ms)], [(300, 1s), (300, 2s)]]
  var memory = with_scan(325)
  report_cliffs(edit memory, "scan", [(300, 3s)])
  expect report_cliffs(edit memory, "scan", bad[each(0..4)]) fails :invalid_report
  expect interval(edit memory, [("pool", 1)]) == "25 scan>pool"
}

test "a second report with no cliffs takes away those of the first" {
  var memory = with_scan(325)
  report_cliffs(edit memory, "scan", [(300, 3s)])
  expect scan_and_pool(edit memory, []) == "50 scan>pool +50ms -0s"
}

test "a cliff is crossed only by a transfer that repays its whole time" {
  expect first_interval(300, [(300, 50ms)]) == ""
  expect first_interval(300, [(300, 49ms)]) == "50 scan>pool +50ms -49ms"
  expect first_interval(300, [(300, longest), (299, longest)]) == ""
}

test "a transfer stops at a cliff, unless that leaves nothing worth proposing" {
  expect first_interval(325, [(300, 1ms)]) == "25 scan>pool +25ms -0s"
  expect first_interval(305, [(300, 30ms)], Settings { cost_per_transfer: 10ms })
    == "50 scan>pool +50ms -30ms"
  expect first_interval(300, [(280, 3s), (300, 5ms)]) == "20 scan>pool +20ms -5ms"
  expect first_interval(300, [(295, 7ms), (300, 5ms)]) == "50 scan>pool +50ms -12ms"
}

test "a donor on the edge of a cliff is asked after the others" {
  var memory = with_consumers(1000, [("cache", 400, 0), ("pool", 300, 0), ("scan", 300, 0)])
  (pool_reports, expected) =
    each((true, "50 pool>cache +500ms -50ms"), (false, "50 scan>cache +500ms -100ms"))
  report_worth(edit memory, "cache", 10)
  if pool_reports { report_worth(edit memory, "pool", 1) }
  report_cliffs(edit memory, "scan", [(300, 100ms)])
  expect proposals(edit memory) == expected
}

test "a donor on the edge of a cliff is asked before one that keeps refusing" {
  var memory = with_consumers(1000, [("cache", 400, 0), ("pool", 300, 0), ("scan", 300, 0)])
  for now in 0..8 {
    expected = if now % 4 == 0 { "50 pool>cache" } else { "" }
    expect interval(edit memory, [("cache", 10), ("pool", 1)]) == expected
    close_all(edit memory)
  }

  report_worth(edit memory, "cache", 10)
  expect scan_and_pool(edit memory, [(300, 100ms)]) == "50 scan>cache +500ms -100ms"
}

test "a cliff that's held by pages due is crossed by the interval's first transfer alone" {
  var memory =
    with_consumers(600, [("scan", 250, 0), ("cache", 100, 0), ("pool", 200, 200)], steps_of_50)
  expect interval(edit memory, [("scan", 1)]) == "50 unassigned>scan"
  for _ in 0..8 { _ = memory.propose() }

  // Each page is worth 1 ms less than the last to cache, down to nothing at 120.
  memory.report("cache", Report { probe: 10, saved: 150ms, lost: 250ms })
  expect scan_and_pool(edit memory, [(300, 100ms)])
    == "20 scan>cache +200ms -100ms, 30 scan>pool +30ms -0s"
}
