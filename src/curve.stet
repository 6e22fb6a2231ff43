// Estimates what pages are worth to a consumer, from its recent reports.
//
// A report gives the worth of a page at two sizes, one just above the consumer's and one just
// below. A line is fitted through those points by least squares, and the area under it is the
// benefit curve. The line smooths out noise, but it lags behind a change of workload and blurs a
// bend, so an estimate is never allowed to favor a move more than the latest report does.

// How many intervals a report is remembered for, and what's left of its weight after each.
pub const window = 8
const decay = 0.6

// What a consumer measured in one interval. With `probe` more pages it would have saved `saved`,
// and with `probe` fewer (or none, if it has fewer than that) it would have lost `lost`.
pub data Report { probe: Int, saved: Duration, lost: Duration }

pub fn Report.is_valid(self) -> Bool { @probe > 0 and @saved >= 0s and @lost >= 0s }

// Returns how many pages `lost` is spread over, if the consumer had `size` when it reported. One
// that had none may have some by the time that it's asked, and those are priced by the probe.
internal fn Report.lost_pages(self, size: Size) -> Int {
  if 0 < size < @probe { size } else { @probe }
}

// A report, the consumer's size when it made it, and how many intervals ago that was.
pub data Sample { report: Report, size: Size, age: Size = 0 } where report.is_valid()

// At `center` pages, a page is worth `level` microseconds in each interval. Each further page
// changes that by `slope`, which is never positive.
type Line { center: F64, level: F64, slope: F64 }

pub type Curve {
  line: Line,
  pub readonly latest: Report,
  pub readonly reported_size: Size,  // The pages that the consumer had when it made that report.
} where latest.is_valid()

pub fn fit(latest: Sample, earlier: [Sample]) -> Curve {
  claim result.latest == latest.report and result.reported_size == latest.size

  Curve {
    line: Line.fit(latest.points() + earlier.flat_map(sample => sample.points())),
    latest: latest.report,
    reported_size: latest.size,
  }
}

// Returns the time that growing from `size` by `pages` would save in each interval.
pub fn Curve.gain(self, size: Int, pages: Size) -> Duration {
  claim result >= 0s and result.micros() * @latest.probe <= @latest.saved.micros() * pages

  // It's the lesser of what the line and the report say, and no lower.
  claim result.micros() <= @fitted_gain(size, pages)
  claim result == longest
    or result.micros() >= @fitted_gain(size, pages)
    or (result.micros() + 1) * @latest.probe > @latest.saved.micros() * pages

  fitted = @line.area(F64(size), F64(pages)).round().to_int_clamped(low: 0)
  reported = i128(@latest.saved.micros()) * pages / @latest.probe
  saturated(min(i128(fitted), reported))
}

// Returns the time that shrinking from `size` by `pages` would lose in each interval.
pub fn Curve.loss(self, size: Int, pages: Size) -> Duration {
  claim result >= 0s
  claim result == longest or result.micros() * @latest.probe >= @latest.lost.micros() * pages

  // Nobody can have lost more pages than they had.
  claim if @reported_size > 0 {
    result == longest or result.micros() * @reported_size >= @latest.lost.micros() * pages
  }

  // It's the greater of what the line and the report say, and no higher, however small the
  // consumer.
  claim result == longest or result.micros() >= @fitted_loss(size, pages)
  claim result.micros() <= @fitted_loss(size, pages)
    or (result.micros() - 1) * @pages_reported_lost() < @latest.lost.micros() * pages

  fitted = @line.area(F64(size) - F64(pages), F64(pages)).round().to_int_clamped(low: 0)
  below = @lost_pages()
  reported = (i128(@latest.lost.micros()) * pages + below - 1) / below
  saturated(max(i128(fitted), reported))
}

// Returns the microseconds that one more page would save at this size. It never rises with the
// size.
pub fn Curve.next_page_gain(self, size: Int) -> F64 {
  min(@line.worth(F64(size) + 0.5), per_page(@latest.saved, @latest.probe))
}

// Returns the microseconds that one page fewer would lose at this size. It never rises with the
// size.
pub fn Curve.last_page_loss(self, size: Int) -> F64 {
  max(@line.worth(F64(size) - 0.5), per_page(@latest.lost, @lost_pages()))
}

// Returns how many pages the latest report's loss is for.
internal fn Curve.lost_pages(self) -> Int { @latest.lost_pages(@reported_size) }

// One measurement of what a page is worth.
data Point { size: F64, worth: F64, weight: F64 }

// Each point is in the middle of the pages that it's the average of.
fn Sample.points(self) -> List<Point> {
  weight = decay.powi(@age)
  above = @report.probe
  var points: List<Point> = [
    Point { size: F64(@size) + F64(above) / 2.0, worth: per_page(@report.saved, above), weight },
  ]
  if @size > 0 {
    below = @report.lost_pages(@size)
    points.push(Point {
      size: F64(@size) - F64(below) / 2.0,
      worth: per_page(@report.lost, below),
      weight,
    })
  }

  points
}

fn Line.fit(points: [Point]) -> Line {
  proved require points.size > 0

  // If all the points are at one size, as an empty consumer's are, the center has to be exactly
  // there. Otherwise the slope would be one rounding error divided by another.
  origin = points[0].size
  weight = points.sum(point => point.weight)
  center = origin + points.sum(point => point.weight * (point.size - origin)) / weight
  level = points.sum(point => point.weight * point.worth) / weight
  spread = points.sum(point => point.weight * (point.size - center).powi(2))
  trend = points.sum(point => point.weight * (point.size - center) * (point.worth - level))

  // A rising line would say that the more a consumer has, the more it needs, and one that was
  // fitted to noise would feed on itself. The best line that doesn't rise is then a flat one.
  Line { center, level, slope: if trend < 0.0 { trend / spread } else { 0.0 } }
}

// A page is at worst useless, so the line stops at zero.
fn Line.worth(self, size: F64) -> F64 { max(@level + @slope * (size - @center), 0.0) }

// Returns the total worth of the `pages` pages that come after the first `start`.
fn Line.area(self, start: F64, pages: F64) -> F64 {
  first = @worth(start)
  useful = if @slope < 0.0 { min(pages, first / -@slope) } else { pages }
  (first + @slope * useful / 2.0) * useful
}

fn per_page(time: Duration, pages: Int) -> F64 { F64(time.micros()) / F64(pages) }

// Like all arithmetic on Durations, an estimate stops at the longest one, of about 36,000 years.
// No gain can exceed a loss that has reached it.
pub const longest = Duration.from_seconds(Int.max_value())

pub fn saturated(micros: i128) -> Duration {
  proved require micros >= 0

  if micros < longest.micros() { Int(micros) * 1us } else { longest }
}

spec fn Curve.fitted_gain(self, size: Int, pages: Size) -> Int {
  @line.area(F64(size), F64(pages)).round().to_int_clamped(low: 0)
}

spec fn Curve.fitted_loss(self, size: Int, pages: Size) -> Int {
  @line.area(F64(size) - F64(pages), F64(pages)).round().to_int_clamped(low: 0)
}

pub spec fn Curve.pages_reported_lost(self) -> Int {
  if @reported_size == 0 { @latest.probe } else { min(@reported_size, @latest.probe) }
}

// A price is a page's worth in whole microseconds. The limit keeps floats' errors well below one.
spec fn is_price(micros: Int) -> Bool { 0 <= micros <= 1h.micros() }

// Whether the latest report and the line both say that this many more pages would save at least
// `price` each.
pub spec fn Curve.gains_at_least(self, price: Int, size: Int, pages: Size) -> Bool {
  is_price(price)
    and 0 <= size <= 1 << 57
    and price * pages <= longest.micros()
    and @latest.saved.micros() >= price * @latest.probe
    and @fitted_gain(size, pages) >= price * pages
    and every moved in 0..pages { @line.worth(F64(size + moved) + 0.5) >= F64(price) }
}

// Whether they both say that this many fewer pages would lose no more than `price` each.
pub spec fn Curve.loses_at_most(self, price: Int, size: Size, pages: Size) -> Bool {
  is_price(price)
    and @latest.lost.micros() <= price * @pages_reported_lost()
    and @fitted_loss(size, pages) <= price * pages
    and every moved in 0..pages { @line.worth(F64(size - moved) - 0.5) <= F64(price) }
}

pub proof fn gains_are_at_least_the_price(curve: Curve, price: Int, size: Int, pages: Size) {
  require curve.gains_at_least(price, size, pages)

  claim every moved in 0..pages { curve.next_page_gain(size + moved) >= F64(price) - 0.25 }
  claim curve.gain(size, pages).micros() >= price * pages
}

pub proof fn losses_are_at_most_the_price(curve: Curve, price: Int, size: Size, pages: Size) {
  require curve.loses_at_most(price, size, pages)

  claim every moved in 0..pages { curve.last_page_loss(size - moved) <= F64(price) + 0.25 }
  claim curve.loss(size, pages).micros() <= price * pages

  dividing_keeps_a_limit(curve.latest.lost, curve.lost_pages(), price)
}

proof fn dividing_keeps_a_limit(time: Duration, pages: Int, price: Int) {
  require is_price(price), pages > 0, 0 <= time.micros() <= price * pages

  claim per_page(time, pages) <= F64(price) + 0.25
}
