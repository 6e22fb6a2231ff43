// Compares each curve with a plain fit of the reports that its consumer should still remember.
import random
import tuner { Curve, Report, Settings }
import ../helpers { confirm_all, pages_of, with_consumers }

data Entry { interval: Int, size: Int, report: Report }

// A page at size x is worth `intercept + slope * x` microseconds, or nothing if that's negative.
data Line { intercept: F64, slope: F64 }

fn Line.worth_of_page(self, page: Int) -> F64 { max(@intercept + @slope * (F64(page) + 0.5), 0.0) }

fn Line.worth_of_pages(self, from: Int, to: Int) -> F64 {
  var sum = 0.0
  for page in from..to { sum += @worth_of_page(page) }
  sum
}

// Solves the normal equations of weighted least squares.
fn plain_fit(log: [Entry], now: Int) -> Line {
  var w = 0.0, wx = 0.0, wy = 0.0, wxx = 0.0, wxy = 0.0
  for Entry { interval, size, report } in log {
    if now - interval >= 8 { continue }
    weight = 0.6.pow(F64(now - interval))
    for (from, to, time) in [
      (size, size + report.probe, report.saved),
      (max(size - report.probe, 0), size, report.lost),
    ] {
      if from == to { continue }
      (x, y) = (F64(from + to) / 2.0, F64(time.micros()) / F64(to - from))
      w += weight
      wx += weight * x
      wy += weight * y
      wxx += weight * x * x
      wxy += weight * x * y
    }
  }

  spread = w * wxx - wx * wx
  slope = if spread > 1e-6 { min((w * wxy - wx * wy) / spread, 0.0) } else { 0.0 }
  Line { intercept: (wy - slope * wx) / w, slope }
}

fn expect_same(curve: Curve, line: Line, latest: Entry, pages: Size) {
  Entry { size, report, .. } = latest
  saved = F64(report.saved.micros()) / F64(report.probe)
  lost =
    F64(report.lost.micros()) / F64(if size == 0 { report.probe } else { min(size, report.probe) })
  (above, below) = (size + pages, max(size - pages, 0))
  expect curve.next_page_gain(above).is_near(min(line.worth_of_page(above), saved), 1e-3)
  expect curve.last_page_loss(below + 1).is_near(max(line.worth_of_page(below), lost), 1e-3)

  // An estimate is rounded, and the line may reach zero partway through a page.
  error = 1.001 - line.slope / 8.0
  gain = min(line.worth_of_pages(size, above), saved * F64(pages))
  loss = max(line.worth_of_pages(below, size), lost * F64(size - below))
  expect F64(curve.gain(size, pages).micros()).is_near(gain, error)
  expect F64(curve.loss(size, size - below).micros()).is_near(loss, error)
}

test "a curve is the plain fit of its consumer's last eight intervals" (seed: u16) {
  var memory =
    with_consumers(150, [("a", 100, 0), ("b", 30, 0), ("c", 0, 0)], Settings { max_step: 20 })
  var rng = random.new(seed), logs = Map<Text, List<Entry>>()
  for now in 0..24 {
    for name in memory.names() {
      // It may be silent or report twice, and its pages may move between the two reports.
      for _ in 0..rng.below(3) {
        size = pages_of(memory, name)
        report = Report {
          probe: 1 + rng.below(30),
          saved: rng.below(9000) * 1us,
          lost: rng.below(9000) * 1us,
        }

        memory.report(name, report)

        latest = Entry { interval: now, size, report }
        edit log = logs.get_or_insert(name, [])
        log.retain(entry => entry.interval != now)
        log.push(latest)
        curve = memory.curve(name) else panic("it reported")
        expect_same(curve, plain_fit(log, now), latest, rng.below(40))
        if rng.below(2) == 0 { confirm_all(edit memory) }
      }
    }

    // One that leaves and comes back starts afresh.
    if rng.below(12) == 0 {
      confirm_all(edit memory)
      memory.remove("c")
      memory.add("c", 0)
      logs.swap_remove("c")
    }

    _ = memory.propose()
  }
}
