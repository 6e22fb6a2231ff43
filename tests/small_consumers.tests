// Consumers that are smaller than their probe, whose reports give the loss of all that they have.
import random
import tuner { Estimate, Report, Settings, Tuner }
import ./helpers { confirm_all, describe, flat, pages_of, report_worth, with_consumers }

// "sort" is idle for three intervals, which drags its fitted line down. In the fourth, which is
// left open, it reports that it would lose 10 ms.
fn sort_wakes_up(consumers: [(Str, Int, Int)], settings: Settings = Settings {}) -> Tuner {
  var memory = with_consumers(1000, consumers, settings)
  for _ in 0..3 {
    memory.report("sort", Report { probe: 20, saved: 0s, lost: 0s })
    expect memory.propose() == []
  }

  memory.report("sort", Report { probe: 20, saved: 0s, lost: 10ms })
  memory
}

fn expect_one_transfer(edit memory: Tuner, description: Str, estimate: Estimate) {
  transfers = memory.propose()
  expect describe(transfers) == description
  expect transfers[0].estimate == estimate
}

test "a small consumer keeps pages that are worth less to another, or just as much" {
  var memory = sort_wakes_up([("sort", 10, 0), ("pool", 990, 0)])
  memory.report("pool", flat(each(8ms, 10ms)))
  expect describe(memory.propose()) == ""
}

test "a small consumer's curve gives the loss that it reported for all of its pages" {
  memory = sort_wakes_up([("sort", 10, 0), ("pool", 990, 0)])
  expect memory.curve("sort")?.loss(10, 10) == 10ms
}

test "a small consumer gives up pages that are worth more to another" {
  var memory = sort_wakes_up([("sort", 10, 0), ("pool", 990, 0)])
  memory.report("pool", flat(12ms))
  expect_one_transfer(edit memory, "10 sort>pool", Estimate { gain: 12ms, loss: 10ms, cost: 0s })
}

test "some of a small consumer's pages lose their share of what it reported" {
  var memory = sort_wakes_up([("sort", 10, 6), ("pool", 990, 0)])
  memory.report("pool", flat(12ms))
  expect_one_transfer(edit memory, "4 sort>pool", Estimate { gain: 4800us, loss: 4ms, cost: 0s })
}

test "a small consumer's pages have to repay its whole loss and the cost of moving" {
  cost = each(2ms, 1999us)
  var memory =
    sort_wakes_up([("sort", 10, 0), ("pool", 990, 0)], Settings { cost_per_transfer: cost })
  memory.report("pool", flat(12ms))
  if cost == 2ms {
    expect describe(memory.propose()) == ""
  } else {
    expect_one_transfer(edit memory, "10 sort>pool", Estimate { gain: 12ms, loss: 10ms, cost })
  }
}

test "a small consumer that was never idle gives up its pages too, if that repays the cost" {
  cost = each(2ms, 1999us)
  var memory =
    with_consumers(1000, [("sort", 10, 0), ("pool", 990, 0)], Settings { cost_per_transfer: cost })
  memory.report("sort", Report { probe: 20, saved: 0s, lost: 10ms })
  memory.report("pool", flat(12ms))
  if cost == 2ms {
    expect describe(memory.propose()) == ""
  } else {
    expect_one_transfer(edit memory, "10 sort>pool", Estimate { gain: 12ms, loss: 10ms, cost })
  }
}

test "a donor whose pages are worth less is asked before a small consumer" {
  var memory = sort_wakes_up([("sort", 10, 0), ("pool", 500, 0), ("plans", 490, 0)])
  memory.report("pool", flat(12ms))
  memory.report("plans", flat(7ms))
  expect_one_transfer(edit memory, "50 plans>pool", Estimate { gain: 60ms, loss: 35ms, cost: 0s })
}

test "a consumer that's as large as its probe reports the loss of a probe" {
  var memory = sort_wakes_up([("sort", 20, 0), ("pool", 980, 0)])
  memory.report("pool", flat(8ms))
  expect_one_transfer(edit memory, "20 sort>pool", Estimate { gain: 16ms, loss: 10ms, cost: 0s })
}

test "pages that arrive after a report don't spread its loss thinner" {
  var memory = with_consumers(1000, [("sort", 10, 0), ("pool", 980, 0)])
  memory.report("sort", Report { probe: 20, saved: 2ms, lost: 1ms })
  expect describe(memory.propose()) == "10 unassigned>sort"

  memory.report("sort", Report { probe: 20, saved: 0s, lost: 10ms })
  confirm_all(edit memory)
  memory.report("pool", flat(8ms))
  expect describe(memory.propose()) == ""
}

type Pages = Int where 1 <= it <= 40

test "a small consumer's pages move just when they're worth more to another" (
  pages: Pages,
  extra: Pages,
  worth: u8,
) {
  // Three idle intervals put the fitted line below the latest report, which then sets the price.
  var memory = with_consumers(1000, [("sort", pages, 0), ("pool", 1000 - pages, 0)])
  idle = Report { probe: pages + extra, saved: 0s, lost: 0s }
  for _ in 0..3 {
    memory.report("sort", idle)
    _ = memory.propose()
  }

  loss = pages * 1ms * worth
  memory.report("sort", Report { ..idle, lost: loss })
  offered = max(Int(worth) + each(-1, 0, 1), 0)
  report_worth(edit memory, "pool", offered)
  if offered > worth {
    estimate = Estimate { gain: pages * 1ms * offered, loss, cost: 0s }
    expect_one_transfer(edit memory, "{pages} sort>pool", estimate)
  } else {
    expect describe(memory.propose()) == ""
  }
}

// The times that a consumer last reported, and how many pages each is for.
data Prices { saved: Duration, saved_pages: Int, lost: Duration, lost_pages: Int }

test "among twenty uneven, noisy consumers, each transfer pays by their own reports" (seed: u16) {
  var memory = Tuner.new(1000), rng = random.new(seed)
  for n in 0..20 {
    memory.add("{n}", if n < 3 { 200 } else { rng.below(20) })
  }

  var proposed = 0
  for _ in 0..12 {
    var prices = Map<Text, Prices>()
    for name in memory.names() {
      had = pages_of(memory, name)
      probe = 1 + rng.below(40)
      (saved, lost) = (rng.below(20_000) * 1us, rng.below(20_000) * 1us)
      memory.report(name, Report { probe, saved, lost })
      lost_pages = if 0 < had < probe { had } else { probe }
      prices[name] = Prices { saved, saved_pages: probe, lost, lost_pages }
    }

    // The last interval's pages move only now, so some consumers aren't the size that they were.
    confirm_all(edit memory)
    for transfer in memory.propose() {
      (more, less) = (prices[transfer.receiver], prices[transfer.donor else continue])
      expect more.saved * less.lost_pages > less.lost * more.saved_pages
      expect transfer.estimate.loss * less.lost_pages >= less.lost * transfer.pages
      proposed += 1
    }
  }

  expect proposed > 0
}

// All of its reports are about one size, so there's no slope to fit. One that's made of rounding
// errors would say that only a probe's worth of pages is of use, which doesn't repay this cost.
test "a newcomer that has waited with no pages gets the move that its reports call for" {
  (probe, waited) = (each(5, 10, 20), each(0..12))
  settings = Settings { max_step: 50, cost_per_transfer: 120ms }
  var memory = with_consumers(1000, [("pool", 1000, 0), ("new", 0, 0)], settings)
  report = Report { probe, saved: 110ms, lost: 0s }
  for _ in 0..waited {
    memory.report("new", report)
    expect memory.propose() == []
  }

  memory.report("new", report)
  report_worth(edit memory, "pool", 1)
  expect_one_transfer(edit memory, "50 pool>new", Estimate {
    gain: 110ms * 50 / probe,
    loss: 50ms,
    cost: 120ms,
  })
}
