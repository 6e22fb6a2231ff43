// How many pages a consumer may give or receive in one interval. A reversal means that the last
// move went too far, or followed noise, so it halves the step. Time alone never undoes that, or a
// swing could go on for ever. It takes a change of workload, or more transfers in one direction.
import ./settings { StepSize }

pub type Direction = growing | shrinking

// The step starts to grow after this many intervals in a row without a reversal. Growing sooner
// would undo the halving for a consumer that swings back and forth every few intervals.
const calm_intervals = 4

pub type Step {
  pub readonly pages: StepSize,
  pub readonly largest: StepSize,
  // That of the consumer's last counted transfer, however long ago it was.
  pub readonly direction: Direction? = none,
  pub readonly calm: Size = 0,  // The intervals since the last reversal, up to `calm_intervals`.
  // Whether the workload has changed in the interval of the last reversal, or since.
  pub readonly has_new_workload: Bool = false,
} where pages <= largest

pub fn Step.new(largest: StepSize) -> Step { Step { pages: largest, largest } }

// Ends an interval that the consumer spent waiting on a transfer. That isn't calm, since nobody
// knows whether a move went too far until its pages have moved.
pub fn Step.wait(edit self, workload_changed: Bool) {
  claim @has_waited(old self, workload_changed)

  if workload_changed { @has_new_workload = true }
}

// Takes the direction of the consumer's transfers in an interval, or none if it had none.
pub fn Step.end_interval(edit self, direction: Direction?, workload_changed: Bool) {
  claim @follows(old self, direction, workload_changed)

  if workload_changed { @has_new_workload = true }
  if direction is not none and @direction is not none and direction != @direction {
    @halve(workload_changed)
  } else if @calm < calm_intervals {
    @calm += 1
  } else if @has_new_workload {
    @pages = @largest
  } else if direction is not none {
    @pages = min(@pages + @pages.ceil_div(2), @largest)
  }

  @direction = direction else @direction
}

// Counts a transfer to the consumer between intervals. Takes whether the workload has changed in
// the interval of its proposal, or since.
pub fn Step.receive(edit self, has_new_workload: Bool) {
  claim @has_received(old self, has_new_workload)

  if @direction == :shrinking { @halve(has_new_workload) }
  @direction = :growing
}

fn Step.halve(edit self, has_new_workload: Bool) {
  @pages = max(@pages / 2, 1)
  @calm = 0
  @has_new_workload = has_new_workload
}

// Whether this is the step after an interval that began with `before`. A reversal halves it. It
// then holds for four intervals. After those it's the largest if the workload has changed, in the
// reversal's interval or since, and otherwise grows by half in each one that has a transfer.
pub spec fn Step.follows(
  self,
  before: Step,
  direction: Direction?,
  workload_changed: Bool,
) -> Bool {
  reversed = direction is some(now) and before.direction is some(last) and now != last
  has_new_workload = workload_changed or (before.has_new_workload and not reversed)
  (pages, calm) = if reversed {
    (max(before.pages / 2, 1), 0)
  } else if before.calm < 4 {
    (before.pages, before.calm + 1)
  } else if has_new_workload {
    (before.largest, before.calm)
  } else if direction is none {
    (before.pages, before.calm)
  } else {
    (min(before.pages + (before.pages + 1) / 2, before.largest), before.calm)
  }

  @pages == pages
    and @calm == calm
    and @has_new_workload == has_new_workload
    and @largest == before.largest
    and @direction == (direction else before.direction)
}

// Whether this is `before` after an interval of waiting, which only remembers a change of workload.
pub spec fn Step.has_waited(self, before: Step, workload_changed: Bool) -> Bool {
  self == Step { ..before, has_new_workload: before.has_new_workload or workload_changed }
}

// Whether this is `before` once a transfer to the consumer has counted. That's a reversal if it
// last gave, and otherwise leaves the step as it was.
pub spec fn Step.has_received(self, before: Step, has_new_workload: Bool) -> Bool {
  turned = Step { ..before, direction: :growing }
  if before.direction == :shrinking {
    self == Step { ..turned, pages: max(before.pages / 2, 1), calm: 0, has_new_workload }
  } else {
    self == turned
  }
}
