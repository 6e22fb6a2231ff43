// Tells a change of workload from the tuner's own moves, by comparing a consumer's reports with an
// earlier one that it made at the same size.
import ./curve { Sample }

// The sample is none until an interval ends with a report.
pub type Baseline { pub readonly sample: Sample? = none }

pub fn Baseline.new() -> Baseline { Baseline {} }

// Whether a report shows that the workload has changed. One at another size never does, since the
// move could explain any difference.
pub fn Baseline.is_changed_by(self, latest: Sample) -> Bool {
  claim if @sample is none { result }
  claim if @sample is some(before) {
    result
      == (latest.size == before.size
        and (latest.is_over_twice(before) or before.is_over_twice(latest)))
  }

  before = @sample else return true
  (now, was) = (latest.report, before.report)
  latest.size == before.size
    and (are_far_apart(now.saved, now.probe, was.saved, was.probe)
      or are_far_apart(now.lost, now.lost_pages(latest.size), was.lost, was.lost_pages(before.size))
      or latest.cliff_time > 2 * before.cliff_time
      or before.cliff_time > 2 * latest.cliff_time)
}

// Takes the report that stood when an interval ended. A small difference leaves the baseline where
// it is, so that a slow drift adds up to a change.
pub fn Baseline.end_interval(edit self, latest: Sample) {
  claim if (old self).is_changed_by(latest) or (old @sample)?.size != latest.size {
    @sample == latest
  } else {
    @sample == old @sample
  }

  // A consumer that goes on making the same report is never taken for a new workload.
  claim not @is_changed_by(latest)

  if @sample?.size != latest.size or @is_changed_by(latest) { @sample = latest }
}

// Whether one time is more than twice the other, page for page.
fn are_far_apart(time: Duration, pages: Int, other_time: Duration, other_pages: Int) -> Bool {
  one = i128(time.micros()) * other_pages
  other = i128(other_time.micros()) * pages
  one > 2 * other or other > 2 * one
}
