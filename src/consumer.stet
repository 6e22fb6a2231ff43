// What the tuner remembers about one consumer from one interval to the next.
import ./attempts { Attempts }
import ./baseline { Baseline, Reading }
import ./cliffs { Cliffs, no_cliffs }
import ./curve { Curve, Report, Sample }
import ./ledger { Account, Transfer, TransferId }
import ./settings { StepSize }
import ./step { Direction, Step }

// A donor that stops short may be unable to give more, whatever its reports say. If it were asked
// again at once, it could take up a receiver's whole step in every interval, and starve it. So it's
// passed over for this many intervals.
const rest_intervals = 3

// How many transfers a donor has refused, since it last released enough of one.
type Refusals = zero | once | repeatedly(TransferId)  // The id is that of the latest.

// When a transfer counts as receiving: as it's proposed, or once half of its pages have come.
pub type Counting = at_proposal | at_half

pub type Consumer {
  earlier: List<Sample> = [],
  // These two are none until the consumer reports in this interval.
  latest: Sample? = none,
  pub readonly curve: Curve? = none,
  pub readonly cliffs: Cliffs = no_cliffs,  // Those of that report.
  baseline: Baseline = Baseline.new(),
  pub readonly step: Step,
  pub readonly attempts: Attempts = Attempts.new(),
  pub readonly rest: Size = 0,  // The intervals that it still won't be asked for pages in.
  refusals: Refusals = :zero,
}

pub fn Consumer.new(largest_step: StepSize) -> Consumer {
  Consumer { step: Step.new(largest_step) }
}

// Takes this interval's report, in place of any that it already had.
pub fn Consumer.report(edit self, sample: Sample, take cliffs: Cliffs) {
  @latest = sample
  @cliffs = cliffs
  @curve = curve.fit(sample, @earlier)
}

// A token release doesn't count, or a few donors could hold up a receiver for a page each.
pub fn is_enough(released: Size, asked: Size) -> Bool { 2 * released >= asked }

pub fn Consumer.released_enough(edit self) { @refusals = :zero }

pub fn Consumer.stopped_short(edit self, closed: Transfer) {
  @rest = rest_intervals
  if not is_enough(closed.released, closed.pages) {
    @refusals = if @refusals is :zero { :once } else { :repeatedly(closed.id) }
  }
}

// A rest isn't enough against several donors that keep refusing, since they can take turns. So
// those go behind all the others, whose place is 0, and the one that refused last is asked last.
pub fn Consumer.place_in_line(self) -> Int {
  if @refusals is :repeatedly(id) { Int(id) } else { 0 }
}

pub fn Consumer.has_refusals(self) -> Bool { @refusals is not :zero }

pub fn Consumer.keeps_refusing(self) -> Bool { @refusals is :repeatedly(_) }

pub fn Consumer.is_resting(self) -> Bool { @rest > 0 }

// An offer may bring nothing, so it doesn't turn a consumer into a receiver until its pages come.
// But it does so at once if that consumer has refusals, or two grudging donors could swing for
// ever.
pub fn Consumer.receiving_counts(self) -> Counting {
  if @has_refusals() { :at_proposal } else { :at_half }
}

pub fn Consumer.received_enough(edit self, has_new_workload: Bool) {
  @step.receive(has_new_workload)
}

// Whether this interval's report, as it stands, shows that the workload has changed.
pub fn Consumer.reports_a_change(self) -> Bool {
  @latest is some(sample) and @baseline.is_changed_by(reading_of(sample, @cliffs))
}

fn reading_of(sample: Sample, cliffs: Cliffs) -> Reading {
  Reading { report: sample.report, size: sample.size, cliff_time: cliffs.total_time() }
}

// Takes the direction of the consumer's new transfers, its account once they're open, the size of
// its cliff if it's the climber, and whether anybody's workload changed in this interval.
pub fn Consumer.end_interval(
  edit self,
  direction: Direction?,
  account: Account,
  goal: Int?,
  workload_changed: Bool,
) {
  claim @follows(old self, direction, account, goal, workload_changed)

  if @is_waiting(direction, account.has_open_transfer()) {
    @step.wait(workload_changed)
  } else {
    @step.end_interval(direction, workload_changed)
  }

  @attempts.end_interval(direction, account.with_due(), goal, workload_changed)
  if @rest > 0 { @rest -= 1 }
  if @latest.take() is some(sample) {
    @baseline.end_interval(reading_of(sample, @cliffs))
    @earlier.push(sample)
  }

  @curve = none
  @cliffs = no_cliffs
  @earlier.retain(sample => sample.age + 1 < curve.window)
  for edit sample in @earlier { sample.age += 1 }
}

// A consumer waits for a transfer from an earlier interval, or for an offer that would turn it into
// a receiver to count.
fn Consumer.is_waiting(self, direction: Direction?, has_open_transfer: Bool) -> Bool {
  match direction {
    none => has_open_transfer
    some(:growing) => @step.direction != :growing and @receiving_counts() == :at_half
    some(:shrinking) => false
  }
}

// Whether this is `before` once an interval has ended.
pub spec fn Consumer.follows(
  self,
  before: Consumer,
  direction: Direction?,
  account: Account,
  goal: Int?,
  workload_changed: Bool,
) -> Bool {
  waits_to_turn =
    direction == :growing and before.step.direction != :growing and before.refusal_count() == 0
  not @reports_a_change()
    and @curve is none
    and @cliffs.rising == []
    and @rest == max(before.rest - 1, 0)
    and @refusal_count() == before.refusal_count()
    and @attempts.follows(before.attempts, direction, account.with_due(), goal, workload_changed)
    and if waits_to_turn or (direction is none and account.has_open_transfer()) {
      @step.has_waited(before.step, workload_changed)
    } else {
      @step.follows(before.step, direction, workload_changed)
    }
}

pub spec fn Consumer.latest_report(self) -> Report? { @curve?.latest }

pub spec fn Consumer.reported_size(self) -> Size? { @curve?.reported_size }

pub spec fn Consumer.refusal_count(self) -> Int {
  match @refusals {
    :zero => 0
    :once => 1
    :repeatedly(_) => 2
  }
}
