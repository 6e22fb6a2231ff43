// Tells a change of workload from the tuner's own moves, by comparing a consumer's reports with an
// earlier one that it made at the same size.
import ./cliffs { Micros }
import ./curve { Report }

// A report, the consumer's size when it made it, and the sum of its cliffs' times.
pub data Reading { report: Report, size: Size, cliff_time: Micros = 0 } where report.is_valid()

// The reading is none until an interval ends with a report.
pub type Baseline { pub readonly reading: Reading? = none }

pub fn Baseline.new() -> Baseline { Baseline {} }

// Whether a report shows that the workload has changed. One at another size never does, since the
// move could explain any difference.
pub fn Baseline.is_changed_by(self, latest: Reading) -> Bool {
  claim if @reading is none { result }
  claim if @reading is some(before) {
    result
      == (latest.size == before.size
        and (latest.is_over_twice(before) or before.is_over_twice(latest)))
  }

  before = @reading else return true
  (now, was) = (latest.report, before.report)
  latest.size == before.size
    and (are_far_apart(now.saved, now.probe, was.saved, was.probe)
      or are_far_apart(now.lost, now.lost_pages(latest.size), was.lost, was.lost_pages(before.size))
      or latest.cliff_time > 2 * before.cliff_time
      or before.cliff_time > 2 * latest.cliff_time)
}

// Takes the report that stood when an interval ended. A small difference leaves the baseline where
// it is, so that a slow drift adds up to a change.
pub fn Baseline.end_interval(edit self, latest: Reading) {
  claim if (old self).is_changed_by(latest) or (old @reading)?.size != latest.size {
    @reading == latest
  } else {
    @reading == old @reading
  }

  // A consumer that goes on making the same report is never taken for a new workload.
  claim not @is_changed_by(latest)

  if @reading?.size != latest.size or @is_changed_by(latest) { @reading = latest }
}

// Whether one time is more than twice the other, page for page.
fn are_far_apart(time: Duration, pages: Int, other_time: Duration, other_pages: Int) -> Bool {
  one = i128(time.micros()) * other_pages
  other = i128(other_time.micros()) * pages
  one > 2 * other or other > 2 * one
}

// Whether this reading's `saved` or `lost` is more than twice another's, page for page, or its
// cliffs' times are in all. A loss is for the probe, or for the pages that the consumer had if it
// had some, but fewer.
spec fn Reading.is_over_twice(self, other: Reading) -> Bool {
  had = if @size == 0 { @report.probe } else { min(@size, @report.probe) }
  other_had = if other.size == 0 { other.report.probe } else { min(other.size, other.report.probe) }
  @report.saved.micros() * other.report.probe > 2 * other.report.saved.micros() * @report.probe
    or @report.lost.micros() * other_had > 2 * other.report.lost.micros() * had
    or @cliff_time > 2 * other.cliff_time
}
