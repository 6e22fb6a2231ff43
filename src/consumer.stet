// What the tuner remembers about one consumer from one interval to the next.
import ./curve { Curve, Sample }

pub type Consumer {
  earlier: List<Sample> = [],
  // These two are none until the consumer reports in this interval.
  latest: Sample? = none,
  pub readonly curve: Curve? = none,
}

pub fn Consumer.new() -> Consumer { Consumer {} }

// Takes this interval's report, in place of any that it already had.
pub fn Consumer.report(edit self, sample: Sample) {
  @latest = sample
  @curve = curve.fit(sample, @earlier)
}
