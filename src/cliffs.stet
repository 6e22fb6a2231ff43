// The sizes at which a consumer saves time all at once, which no small probe can show.

// With at least `size` pages, a consumer saves `time` in each interval.
pub data Cliff { size: Int, time: Duration }

// A sum of cliffs' times, which may be longer than any Duration. A list has room for 2^48 of them.
pub type Micros = i128 where 0 <= it <= 1 << 108

// The cliffs of one report.
pub type Cliffs {
  pub readonly rising: List<Cliff> = [],
  totals: List<Micros> = [],  // Each cliff's time, plus those of the ones below it.
}
  claim every cliff in @rising { cliff.size > 0 and cliff.time > 0s }
  claim every j in 0..@rising.size {
    every i in 0..j { @rising[i].size < @rising[j].size }
  }
  claim @totals.size == @rising.size
    and every at, total in @totals { total == @rising[..at + 1].sum(cliff => cliff.time.micros()) }

pub const no_cliffs = Cliffs {}

// Returns none if a size or a time isn't positive, or a size is repeated.
pub fn Cliffs.of(listed: [Cliff]) -> Cliffs? {
  claim (result is not none) == are_valid(listed)
  claim if result is some(cliffs) { is_permutation(cliffs.rising, listed) }

  if listed.any(cliff => cliff.size <= 0 or cliff.time <= 0s) { return none }
  rising = listed.sorted_by(cliff => cliff.size)
  var totals = List<Micros>()
  for at, cliff in rising {
    invariant (totals.last() else 0) <= at * (1 << 60)

    if at > 0 and rising[at - 1].size == cliff.size { return none }
    totals.push((totals.last() else 0) + cliff.time.micros())
  }

  Cliffs { rising, totals }
}

pub fn Cliffs.total_time(self) -> Micros {
  claim result == @rising.sum(cliff => cliff.time.micros())

  @totals.last() else 0
}

// Returns the time that a consumer would lose to its cliffs, by going from `high` pages to `low`.
pub fn Cliffs.time_between(self, low: Int, high: Int) -> Micros {
  proved require low <= high

  claim result
    == @rising.sum(cliff => if low < cliff.size <= high { cliff.time.micros() } else { 0 })

  @time_saved(high) - @time_saved(low)
}

fn Cliffs.time_saved(self, pages: Int) -> Micros {
  claim result == @rising.sum(cliff => if cliff.size <= pages { cliff.time.micros() } else { 0 })

  reached = @rising.partition_point(cliff => cliff.size <= pages)
  if reached == 0 { 0 } else { @totals[reached - 1] }
}

pub spec fn are_valid(listed: [Cliff]) -> Bool {
  every j, cliff in listed {
    cliff.size > 0 and cliff.time > 0s and every i in 0..j { listed[i].size != cliff.size }
  }
}
