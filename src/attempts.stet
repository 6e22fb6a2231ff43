// A consumer's tries at its cliffs. No report shows what later pages will cost, so a cliff can look
// in reach each time that its climb has been undone. Only the count of those tries stops that.
import ./step { Direction }

const most_abandoned = 2

pub type Attempts {
  // The cliff of the latest offer to it as the climber, until it's next asked for pages.
  pub readonly goal: Int? = none,
  pub readonly abandoned: Size = 0,  // Since the workload last changed, up to `most_abandoned`.
}

pub fn Attempts.new() -> Attempts { Attempts {} }

pub fn Attempts.may_climb(self) -> Bool { @abandoned < most_abandoned }

// Takes the direction of the consumer's new transfers, its pages with those due to it, and the size
// of its cliff if it's the climber.
pub fn Attempts.end_interval(
  edit self,
  direction: Direction?,
  with_due: Int,
  goal: Int?,
  workload_changed: Bool,
) {
  claim @follows(old self, direction, with_due, goal, workload_changed)

  if direction == :growing { @goal = goal else @goal }
  if direction == :shrinking and @goal.take() is some(size) and with_due < size {
    @abandoned = min(@abandoned + 1, most_abandoned)
  }

  if workload_changed { @abandoned = 0 }
}

// Whether this is `before` after an interval. A climb is abandoned the first time that its consumer
// is asked for pages, if it's then short of the cliff. Only a change of workload clears the count.
pub spec fn Attempts.follows(
  self,
  before: Attempts,
  direction: Direction?,
  with_due: Int,
  goal: Int?,
  workload_changed: Bool,
) -> Bool {
  is_asked = direction == :shrinking
  climbs = direction == :growing and goal is not none
  abandons = is_asked and before.goal is some(size) and with_due < size
  count = if abandons { min(before.abandoned + 1, 2) } else { before.abandoned }
  @abandoned == (if workload_changed { 0 } else { count })
    and @goal == if is_asked { none } else if climbs { goal } else { before.goal }
}
