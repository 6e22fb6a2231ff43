// The terms that the claims in tuner.stet and proved.stet are written in. None of this is built.
part of tuner

// The settings and the books.

pub spec fn Tuner.settings(self) -> Settings { @settings }

pub spec fn Tuner.has_allocations_of(self, other: Tuner) -> Bool {
  @ledger.has_allocations_of(other.ledger)
}

// Whether everybody has the same reports, baseline, step, climbs, rest and refusals in both, and
// the workload counts as changed in both or in neither.
pub spec fn Tuner.has_history_of(self, other: Tuner) -> Bool {
  identical(@consumers, other.consumers) and @workload_changes() == other.workload_changes()
}

// Transfers.

pub spec fn pages_from(transfers: [Transfer], donor: Text?) -> Int {
  rules.pages_from(transfers, donor)
}

pub spec fn pages_to(transfers: [Transfer], receiver: Text) -> Int {
  rules.pages_to(transfers, receiver)
}

// Returns the pages of these transfers that a donor has yet to release.
pub spec fn outstanding_from(transfers: [Transfer], donor: Text?) -> Int {
  transfers.sum(transfer => if transfer.donor == donor {
    transfer.pages - transfer.released
  } else {
    0
  })
}

// Returns the pages that a consumer's open transfers have yet to bring it.
pub spec fn Tuner.due_to(self, name: Text) -> Int { ledger.owed_to(@ledger.transfers, name) }

pub spec fn Tuner.is_giving(self, name: Text) -> Bool { @ledger.is_giving(name) }

pub spec fn Tuner.is_in_transfer(self, name: Str) -> Bool {
  any _, transfer in @ledger.transfers { transfer.donor == name or transfer.receiver == name }
}

pub spec fn Tuner.has_opened(self, opened: [Transfer], before: Tuner) -> Bool {
  @ledger.has_opened(opened, before.ledger)
}

pub spec fn Tuner.has_ended(self, id: TransferId) -> Bool {
  claim if result { @transfer(id) is none }

  @ledger.has_ended(id)
}

// Reports.

pub spec fn Tuner.latest_report(self, name: Str) -> Report? { @curve(name)?.latest }

// Returns the cliffs that a consumer has reported in this interval, smallest first.
pub spec fn Tuner.cliffs(self, name: Str) -> [Cliff] { @consumers.get(name)?.cliffs.rising else [] }

pub spec fn Tuner.has_report_of(self, other: Tuner, name: Str) -> Bool {
  identical(@curve(name), other.curve(name)) and @cliffs(name) == other.cliffs(name)
}

// A transfer's estimate.

spec fn Tuner.interval(self) -> Interval {
  Interval { ledger: @ledger, consumers: @consumers, climb: @climb(), settings: @settings }
}

pub spec fn Tuner.justifies(self, transfers: [Transfer]) -> Bool {
  every at, transfer in transfers { @interval().justifies(transfers[..at], transfer) }
}

// Returns the microseconds that the receiver's curve gives for a transfer, after `earlier`.
pub spec fn Tuner.curve_gain(self, earlier: [Transfer], transfer: Transfer) -> Int? {
  name = transfer.receiver
  grown = (@pages(name) else 0) + @due_to(name) + pages_to(earlier, name)
  if 0 <= grown <= 1 << 57 { (try @curve(name)).gain(grown, transfer.pages).micros() } else { none }
}

// Returns those that the donor's curve does.
pub spec fn Tuner.curve_loss(self, earlier: [Transfer], transfer: Transfer) -> Int? {
  name = transfer.donor else return 0
  shrunk = (@pages(name) else 0) - pages_from(earlier, name)
  if shrunk >= 0 { (try @curve(name)).loss(shrunk, transfer.pages).micros() } else { none }
}

// Whether a transfer's gain and loss are those of the two curves, plus what cliffs add, once
// `earlier` have been proposed.
pub spec fn Tuner.prices(self, earlier: [Transfer], transfer: Transfer) -> Bool {
  opaque

  @curve_gain(earlier, transfer) is some(gain)
    and transfer.estimate.gain.micros()
      == min(gain + @interval().cliff_gain(earlier, transfer), curve.longest.micros())
    and @curve_loss(earlier, transfer) is some(loss)
    and transfer.estimate.loss.micros() == loss + @interval().cliff_loss(earlier, transfer)
}

// Which moves are made, and their sizes.

internal spec fn Tuner.choice(
  self,
  earlier: [Transfer],
  donor: Text?,
  receiver: Text,
) -> appraisal.Choice? {
  @interval().choice(earlier, donor, receiver)
}

pub spec fn Tuner.sizes(self, earlier: [Transfer], transfer: Transfer) -> Bool {
  opaque

  @choice(earlier, transfer.donor, transfer.receiver) is some(choice)
    and choice.is_sized(transfer.pages, @settings)
}

pub spec fn Tuner.is_worth_moving(self, earlier: [Transfer], donor: Text?, receiver: Text) -> Bool {
  @interval().is_worth_moving(earlier, donor, receiver)
}

// Which donors may be asked.

// Returns how many more intervals a consumer won't be asked for pages in.
pub spec fn Tuner.rest(self, name: Text) -> Size? { @consumers.get(name)?.rest }

// Returns how many transfers in a row a donor has refused, up to two.
pub spec fn Tuner.refusals(self, name: Text) -> Int { @consumers.get(name)?.refusal_count() else 0 }

pub spec fn Tuner.waits_in_line(self, name: Text) -> Bool {
  rules.waits_in_line(name, @ledger, @consumers)
}

// Steps.

pub spec fn Tuner.largest_step(self) -> Int {
  @settings.max_step else max((@ledger.total + 19) / 20, 1)
}

// Whether those who are in both have the same step, and the same memory of their last transfer.
pub spec fn Tuner.keeps_steps_of(self, other: Tuner) -> Bool {
  every name, consumer in @consumers {
    if other.consumers.get(name) is some(before) { consumer.step == before.step }
  }
}

pub spec fn Tuner.has_step_of(self, other: Tuner, name: Text) -> Bool {
  @consumers.get(name)?.step == other.consumers.get(name)?.step
}

pub spec fn Tuner.has_received(self, before: Tuner, name: Text, has_new_workload: Bool) -> Bool {
  before.consumers.get(name) is some(was)
    and @consumers.get(name) is some(now)
    and now.step.has_received(was.step, has_new_workload)
}

// Returns the direction of a consumer's last counted transfer, or none if there wasn't one.
pub spec fn Tuner.last_direction(self, name: Text) -> Direction? {
  (try @consumers.get(name)).step.direction
}

// Whether the workload has changed in the interval of a consumer's last reversal, or since.
pub spec fn Tuner.has_new_workload(self, name: Text) -> Bool {
  @consumers.get(name)?.step.has_new_workload == true
}

// Whether a consumer is in an open transfer, and in none of these new ones.
pub spec fn Tuner.only_waits(self, name: Text, transfers: [Transfer]) -> Bool {
  @is_in_transfer(name) and pages_from(transfers, name) + pages_to(transfers, name) == 0
}

// Whether these transfers would turn a consumer into a receiver, but don't count yet.
pub spec fn Tuner.waits_to_turn(self, name: Text, transfers: [Transfer]) -> Bool {
  pages_to(transfers, name) > 0 and @last_direction(name) != :growing and @refusals(name) == 0
}

pub spec fn Tuner.has_next_step(self, before: Tuner, name: Text, transfers: [Transfer]) -> Bool {
  if before.consumers.get(name) is some(was) {
    @consumers.get(name) is some(now)
      and if before.only_waits(name, transfers) or before.waits_to_turn(name, transfers) {
        now.step.has_waited(was.step, before.workload_changes())
      } else {
        now.step.follows(was.step, rules.direction_in(transfers, name), before.workload_changes())
      }
  }
}

// Cliffs and climbs.

pub spec fn Tuner.repays_cliffs(self, earlier: [Transfer], transfer: Transfer) -> Bool {
  opaque

  name = transfer.donor else return true
  Estimate { gain, cost, .. } = transfer.estimate
  @curve_loss(earlier, transfer) is some(loss) and every cliff in @cliffs(name) {
    if @interval().crosses(earlier, transfer, cliff) {
      gain.micros() > cliff.time.micros() + loss + cost.micros()
    }
  }
}

// Returns the microseconds by which these transfers' gains to a consumer exceed what its curve
// gives.
pub spec fn Tuner.gain_beyond_curve(self, transfers: [Transfer], name: Text) -> Int {
  opaque

  last = transfers.last() else return 0
  earlier = transfers[..transfers.size - 1]
  extra = last.estimate.gain.micros() - (@curve_gain(earlier, last) else 0)
  @gain_beyond_curve(earlier, name) + if last.receiver == name { extra } else { 0 }
}

// Returns the microseconds of all the cliffs that a consumer has reported and doesn't hold.
pub spec fn Tuner.unheld_time(self, name: Text) -> Int {
  opaque

  size = (@pages(name) else 0) + @due_to(name)
  @cliffs(name).sum(cliff => if cliff.size > size { cliff.time.micros() } else { 0 })
}

pub spec fn Tuner.is_climbing(self, name: Text) -> Bool { @climb()?.name == name }

// Returns how many climbs a consumer has abandoned since the workload last changed, up to two.
pub spec fn Tuner.abandoned(self, name: Text) -> Int {
  @consumers.get(name)?.attempts.abandoned else 0
}

// Returns the size of the cliff that a consumer was last offered pages for, or none if it has been
// asked for pages since.
pub spec fn Tuner.goal(self, name: Text) -> Int? { (try @consumers.get(name)).attempts.goal }
