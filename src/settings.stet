pub type Cost = Duration where it >= 0s
pub type StepSize = Size where it >= 1

pub data Settings {
  // The time that it takes to move pages. A transfer has to save more than that in one interval.
  cost_per_transfer: Cost = 0s,
  cost_per_page: Cost = 0s,
  // The most pages that one interval's transfers may give to a consumer, or ask of it. If this is
  // none, it's a twentieth of the total, rounded up.
  max_step: StepSize? = none,
}

pub fn Settings.cost(self, pages: Size) -> Duration { @cost_per_transfer + @cost_per_page * pages }

pub fn Settings.largest_step(self, total: Size) -> StepSize {
  @max_step else max(total.ceil_div(20), 1)
}
