test "a consumer's pages come from the unassigned ones, and go back when it's removed" {
  var tuner = Tuner.new(100)
  tuner.add("cache", 60, minimum: 10)
  tuner.add("sort", 40)
  expect tuner.names() == ["cache", "sort"] and tuner.unassigned() == 0
  expect tuner.pages("cache") == 60 and tuner.minimum("cache") == 10

  tuner.remove("cache")
  expect tuner.pages("cache") is none and tuner.unassigned() == 60 and tuner.total() == 100
  expect tuner.remove("cache") fails :no_such_consumer("cache")
}

test "a consumer that doesn't fit is refused" {
  var tuner = Tuner.new(100)
  tuner.add("cache", 60)
  expect tuner.add("cache", 1) fails :name_taken("cache")
  expect tuner.add("sort", 41) fails :too_few_unassigned
  expect tuner.add("sort", 9, minimum: 10) fails :below_minimum
  expect tuner.add("sort", -1, minimum: -1) fails :negative_pages(-1)
  expect tuner.names() == ["cache"] and tuner.unassigned() == 40
}

test "a report gives its consumer a curve, and a second one replaces it" {
  var tuner = Tuner.new(100)
  tuner.add("cache", 60)
  expect tuner.curve("cache") is none

  tuner.report("cache", Report { probe: 10, saved: 90ms, lost: 90ms })
  tuner.report("cache", Report { probe: 10, saved: 5ms, lost: 7ms })
  expect tuner.curve("cache") is some(fitted)
    and fitted.gain(60, 10) == 5ms
    and fitted.loss(60, 10) == 7ms
}

test "a report that makes no sense is refused" {
  var tuner = Tuner.new(100)
  tuner.add("cache", 60)
  good = Report { probe: 10, saved: 5ms, lost: 7ms }
  bad = each(
    Report { ..good, probe: 0 },
    Report { ..good, saved: -1us },
    Report { ..good, lost: -1us },
  )
  expect tuner.report("cache", bad) fails :invalid_report
  expect tuner.report("sort", good) fails :no_such_consumer("sort")
  expect tuner.curve("cache") is none
}

test "a report's cliffs may be in any order, and last as long as it does" {
  var tuner = Tuner.new(100)
  tuner.add("scan", 60)
  idle = Report { probe: 10, saved: 0s, lost: 0s }
  (low, high) = (Cliff { size: 30, time: 2s }, Cliff { size: 300, time: 1s })
  tuner.report("scan", idle, [high, low])
  expect tuner.consumers["scan"].cliffs.rising == [low, high]

  if each(true, false) { tuner.report("scan", idle) } else { _ = tuner.propose() }
  expect tuner.consumers["scan"].cliffs.rising == []
}

test "a report with a cliff that makes no sense is refused" {
  var tuner = Tuner.new(100)
  tuner.add("scan", 60)
  (size, time) = each((0, 1s), (-1, 1s), (50, 0s), (50, -1us), (30, 1s), (30, 2s))
  listed = [Cliff { size: 30, time: 1s }, Cliff { size: 40, time: 1s }, Cliff { size, time }]
  expect tuner.report(
    "scan",
    Report { probe: 10, saved: 0s, lost: 0s },
    listed,
  ) fails :invalid_report
  expect tuner.curve("scan") is none
}

type Factor = Int where 1 <= it <= 1000
type Repeats = Int where 0 <= it <= 8

// Reports that every `per` pages are worth `time`, with a probe that's `scale` times as many.
fn flat(time: Duration, per: Int, scale: Int) -> Report {
  Report { probe: per * scale, saved: time * scale, lost: time * scale }
}

// Scan lacks `lots` times `per` pages. Its curve, its bid and the price are each for `per` pages.
test "a bid that ties is never in reach, and one that's a microsecond higher is" (
  factors: [Factor; 6],
  cost: u8,
  repeats: Repeats,
) {
  [per, lots, scan_scale, pool_scale, bid, worth] = factors
  (is_assigned, has_shifted) = each((false, false), (true, false), (true, true))
  price = if is_assigned { (bid + worth) * 10us } else { 0s }
  outlay = price + (Int(cost) + 1) * per * 1us
  own = outlay * worth / (bid + worth)

  // No transfer repays this cost, which has no say in reach.
  settings = Settings { cost_per_page: (Int(cost) + 1) * 1us, cost_per_transfer: 1000h }
  var tuner = Tuner.new(1_000_000, settings)
  tuner.add("scan", 0)
  tuner.add("pool", if is_assigned { 1_000_000 } else { 0 })

  // With weights of 0.6 and 1, the two shifted reports are fitted by the same price.
  prices: List<Duration> = if has_shifted {
    [price + 5us, price - 3us]
  } else {
    List.filled(repeats + 1, price)
  }

  for time in prices {
    expect tuner.propose() == []
    tuner.report("pool", flat(time, per, pool_scale))
    tuner.report("scan", flat(own, per, scan_scale))
  }

  for extra in [0us, 1us] {
    fits = Cliff { size: per * lots, time: (outlay - own) * lots + extra }
    tuner.report("scan", flat(own, per, scan_scale), [fits])
    expect (tuner.climb() is none) == (extra == 0us)
  }
}

test "a climber takes no pages past its cliff that only tie with their price and cost" (
  factors: [Factor; 3],
) {
  [probe, price, cost] = factors
  var tuner = Tuner.new(2000, Settings { cost_per_page: cost * 1us })
  tuner.add("pool", 2000)
  tuner.add("scan", 0)
  tuner.report("pool", flat(price * 1us, probe, 1))
  tuner.report("scan", flat((price + cost * probe) * 1us, probe, 1), [Cliff { size: 10, time: 1s }])
  expect tuner.propose().map(transfer => transfer.pages) == [10]
}
