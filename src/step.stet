// How many pages a consumer may give or receive in one interval. A reversal means that the last
// move went too far, or followed noise, so it halves the step. The step grows back once things are
// calm, so that the tuner can still follow a change of workload.
import ./settings { StepSize }

pub type Direction = growing | shrinking

// The step starts to grow after this many intervals in a row without a reversal. Growing sooner
// would undo the halving for a consumer that swings back and forth every few intervals.
const calm_intervals = 4

pub type Step {
  pub readonly pages: StepSize,
  pub readonly largest: StepSize,
  // That of the consumer's last transfer, however long ago it was.
  pub readonly direction: Direction? = none,
  pub readonly calm: Size = 0,  // The intervals since the last reversal, up to `calm_intervals`.
} where pages <= largest

pub fn Step.new(largest: StepSize) -> Step { Step { pages: largest, largest } }

// Takes the direction of the consumer's transfers in an interval, or none if it had none.
pub fn Step.end_interval(edit self, direction: Direction?) {
  spec reversed = direction is some(now) and old @direction is some(before) and now != before

  claim if reversed { @pages == max(old @pages / 2, 1) } else { @pages >= old @pages }
  claim if reversed and old @pages > 1 { @pages < old @pages }
  claim @largest == old @largest and @direction == (direction else old @direction)
  claim @follows(old self, direction)

  if direction is not none and @direction is not none and direction != @direction {
    @pages = max(@pages / 2, 1)
    @calm = 0
  } else if @calm < calm_intervals {
    @calm += 1
  } else {
    @pages = min(@pages + @pages.ceil_div(2), @largest)
  }

  @direction = direction else @direction
}

// Whether this is the step after an interval that began with `before`. A reversal halves it. It
// then holds for four intervals, and grows by half in each one after that.
pub spec fn Step.follows(self, before: Step, direction: Direction?) -> Bool {
  (pages, calm) = if direction is some(now) and before.direction is some(last) and now != last {
    (max(before.pages / 2, 1), 0)
  } else if before.calm < 4 {
    (before.pages, before.calm + 1)
  } else {
    (min(before.pages + (before.pages + 1) / 2, before.largest), before.calm)
  }

  @pages == pages
    and @calm == calm
    and @largest == before.largest
    and @direction == (direction else before.direction)
}
