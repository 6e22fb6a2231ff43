pub type Cost = Duration where it >= 0s

pub data Settings {
  // The time that it takes to move pages. A transfer has to save more than that in one interval.
  cost_per_transfer: Cost = 0s,
  cost_per_page: Cost = 0s,
}

pub fn Settings.cost(self, pages: Size) -> Duration { @cost_per_transfer + @cost_per_page * pages }
