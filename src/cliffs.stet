// The sizes at which a consumer saves time all at once, which no small probe can show.

// With at least `size` pages, a consumer saves `time` in each interval.
pub data Cliff { size: Int, time: Duration }

// The cliffs of one report.
pub type Cliffs { pub readonly rising: List<Cliff> = [] }
  claim every cliff in @rising { cliff.size > 0 and cliff.time > 0s }
  claim every j in 0..@rising.size {
    every i in 0..j { @rising[i].size < @rising[j].size }
  }

pub fn Cliffs.new() -> Cliffs { Cliffs {} }

// Returns none if a size or a time isn't positive, or a size is repeated.
pub fn Cliffs.of(listed: [Cliff]) -> Cliffs? {
  claim (result is not none) == are_valid(listed)
  claim if result is some(cliffs) { is_permutation(cliffs.rising, listed) }

  if listed.any(cliff => cliff.size <= 0 or cliff.time <= 0s) { return none }
  rising = listed.sorted_by(cliff => cliff.size)
  for at in 1..rising.size {
    if rising[at - 1].size == rising[at].size { return none }
  }

  Cliffs { rising }
}

pub spec fn are_valid(listed: [Cliff]) -> Bool {
  every j, cliff in listed {
    cliff.size > 0 and cliff.time > 0s and every i in 0..j { listed[i].size != cliff.size }
  }
}
