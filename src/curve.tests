fn sample(size: Size, probe: Int, saved: Duration, lost: Duration, age: Size = 0) -> Sample {
  Sample { report: Report { probe, saved, lost }, size, age }
}

// What a consumer reports if its page at size x is worth 1000 - x microseconds.
fn on_slope(size: Size, age: Size = 0) -> Sample {
  sample(size, 100, (950 - size) * 100us, (1050 - size) * 100us, age)
}

fn is_close(a: Duration, b: Duration) -> Bool { (a - b).abs() <= 1us }

test "one report is given back, and extended along its slope" {
  curve = fit(on_slope(400), [])
  expect curve.gain(400, 100) == 55ms and curve.loss(400, 100) == 65ms
  expect curve.gain(400, 200) == 100ms and curve.loss(400, 200) == 140ms
  expect curve.gain(400, 0) == 0s and curve.loss(400, 0) == 0s
}

test "reports from several sizes find the line that they lie on" {
  curve = fit(on_slope(400), [on_slope(100, age: 2), on_slope(700, age: 1)])
  expect is_close(curve.gain(400, 200), 100ms) and is_close(curve.loss(400, 200), 140ms)
  expect curve.next_page_gain(600).is_near(399.5, 1e-6)
  expect curve.last_page_loss(200).is_near(800.5, 1e-6)
}

test "pages past the end of the line are worth nothing, and not less" {
  curve = fit(on_slope(400), [])
  expect curve.gain(400, 600) == 180ms and curve.gain(400, 5000) == 180ms
  expect curve.gain(2000, 100) == 0s and curve.next_page_gain(2000) == 0.0
}

test "a consumer at the end of its working set gains nothing from more, and loses by less" {
  curve = fit(sample(400, 100, 0s, 100ms), [])
  expect curve.gain(400, 10) == 0s and curve.loss(400, 10) == 10ms
}

test "a spike is damped by the reports before it" {
  steady = sample(400, 100, 10ms, 10ms, age: 1)

  // The weights are 1 and 0.6, so this is (90 + 6) / 1.6.
  expect is_close(fit(sample(400, 100, 90ms, 90ms), [steady]).gain(400, 100), 60ms)
  expect is_close(fit(sample(400, 100, 2ms, 2ms), [steady]).loss(400, 100), 5ms)
}

test "reports that rise with the size are fitted by a flat line" {
  curve = fit(sample(400, 100, 30ms, 10ms), [])
  expect curve.gain(400, 1000) == 200ms and curve.loss(400, 100) == 20ms
}

test "a consumer that's smaller than its probe reports the loss of all that it has" {
  expect fit(sample(10, 100, 0s, 5ms), []).loss(10, 10) == 5ms
  expect fit(sample(0, 100, 5ms, 0s), []).gain(0, 100) == 5ms
}

test "a loss that's reported with no pages is spread over the probe" {
  curve = fit(sample(0, 100, 0s, 5ms), [])
  expect curve.loss(10, 10) == 500us and curve.last_page_loss(10) == 50.0
}

test "an estimate too long for a Duration is the longest one" {
  curve = fit(sample(1 << 56, 1, longest, longest), [])
  expect curve.gain(0, 1 << 56) == longest and curve.loss(1 << 56, 1 << 56) == longest
}

type Age = Int where 1 <= it < window
data Reading { size: Size, probe: Size, saved: Size, lost: Size, age: Age }

fn Reading.sample(self, age: Size) -> Sample {
  sample(@size, @probe + 1, @saved * 1us, @lost * 1us, age)
}

test "any reports give a finite curve with diminishing returns" (
  latest: Reading,
  earlier: List<Reading>,
  a: Size,
  b: Size,
) {
  curve = fit(latest.sample(0), earlier.map(reading => reading.sample(reading.age)))
  expect curve.line.level.is_finite() and curve.line.slope.is_finite()
  expect curve.next_page_gain(min(a, b)) >= curve.next_page_gain(max(a, b))
  expect curve.last_page_loss(min(a, b)) >= curve.last_page_loss(max(a, b))
  expect curve.last_page_loss(a) >= curve.next_page_gain(a)
}

// This is the price that sizes a transfer and orders the donors.
test "no page is priced below its share of the latest loss" (
  latest: Reading,
  earlier: List<Reading>,
  at: Size,
) {
  curve = fit(latest.sample(0), earlier.map(reading => reading.sample(reading.age)))
  expect curve.last_page_loss(at) >= F64(latest.lost) / F64(curve.latest.probe)
  if latest.size > 0 {
    expect curve.last_page_loss(at) >= F64(latest.lost) / F64(latest.size)
  }
}

test "the area under a line is the sum of its pages" (level: u8, fall: u8, start: u8, pages: u8) {
  line = Line { center: 100.0, level: F64(level), slope: -F64(fall) / 64.0 }
  var sum = 0.0
  for page in 0..Int(pages) { sum += line.worth(F64(page + start) + 0.5) }

  // The page in which the line reaches zero is the only one that its middle doesn't stand for.
  expect (line.area(F64(start), F64(pages)) - sum).abs() <= -line.slope / 8.0 + 1e-9
}
