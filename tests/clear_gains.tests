// A move that the reports show to be worth making is proposed.
import tuner { Report, Settings }
import ./helpers { describe, report_worth, with_consumers }

type Pages = Int where 1 <= it <= 60
data Noise { probe: Pages, saved: u16, lost: u16 }

// The laws about a clear gain suppose that the fitted lines agree with the reports. This has the
// fit get there by itself, for a donor of any size.
test "whatever came before, a gain that is steady for eight intervals is proposed" (
  pages: Pages,
  probe: Pages,
  worth: u8,
  past: List<(Noise, Noise)>,
) {
  var memory = with_consumers(1000, [("sort", pages, 0), ("pool", 1000 - pages, 0)])

  // Until the last interval they take turns to report, so nothing moves.
  for (first, second) in past {
    for (name, noise) in [("sort", first), ("pool", second)] {
      memory.report(name, Report {
        probe: noise.probe,
        saved: noise.saved * 1ms,
        lost: noise.lost * 1ms,
      })

      expect memory.propose() == []
    }
  }

  steady = Report { probe, saved: probe * 1ms * worth, lost: min(pages, probe) * 1ms * worth }
  for at in 0..7 {
    if at % 2 == 0 {
      memory.report("sort", steady)
    } else {
      report_worth(edit memory, "pool", Int(worth) + 1)
    }

    expect memory.propose() == []
  }

  memory.report("sort", steady)
  report_worth(edit memory, "pool", Int(worth) + 1)
  expect describe(memory.propose()) == "{min(pages, 50)} sort>pool"
}

// This goes by the reports alone, and knows nothing of the fit. A page is worth `most_loss`
// microseconds to the donor and `least_gain` to the receiver, and the cost is the highest that they
// can repay.
test "a move that both reports measured is proposed if it pays, however steep their curves" (
  sizes: [Pages; 4],
  prices: [u16; 3],
  per_page: u8,
  margin: Pages,
  has_donor: Bool,
) {
  [pages, max_step, from_probe, to_probe] = sizes
  most_loss = if has_donor { Int(prices[0]) } else { 0 }
  least_gain = most_loss + per_page + margin
  measured = min(min(pages, max_step), min(to_probe, if has_donor { from_probe } else { pages }))
  settings = Settings {
    cost_per_transfer: (margin * measured - 1) * 1us,
    cost_per_page: per_page * 1us,
    max_step,
  }

  var memory = with_consumers(100 + pages, [("to", 100, 100)], settings)
  memory.report("to", Report {
    probe: to_probe,
    saved: to_probe * least_gain * 1us,
    lost: to_probe * (least_gain + prices[1]) * 1us,
  })

  if has_donor {
    memory.add("from", pages)
    memory.report("from", Report {
      probe: from_probe,
      saved: from_probe * min(Int(prices[2]), most_loss) * 1us,
      lost: min(pages, from_probe) * most_loss * 1us,
    })
  }

  expect memory.propose() is [transfer] and transfer.receiver == "to"
}
