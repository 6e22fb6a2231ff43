// Moves a fixed allowance of pages among competing consumers, such as caches, sort buffers and
// pools, according to how much each reports that it would gain from more or lose from less.
//
// These are the calls, with their claims. terms.stet defines the words that those use.

pub module

must only panic explicitly

import ./src/appraisal
import ./src/bid { Bid }
import ./src/cliffs { Cliffs, are_valid }
import ./src/climb { Climb, climb_of }
import ./src/consumer { Consumer, is_enough }
import ./src/curve { Sample }
import ./src/ledger { Ledger }
import ./src/planner { Plan }
import ./src/refusal
import ./src/rules { Interval }
import ./src/settings
import ./src/step
import ./src/uncounted { Uncounted, UncountedOffer }

part terms, proofs/tuner

pub type Cliff = cliffs.Cliff
pub type Cost = settings.Cost
pub type Curve = curve.Curve
pub type Direction = step.Direction
pub type Estimate = appraisal.Estimate
pub type Report = curve.Report
pub type Refusal = refusal.Refusal
pub type Settings = settings.Settings
pub type StepSize = settings.StepSize
pub type Transfer = ledger.Transfer
pub type TransferId = ledger.TransferId

pub type Tuner {
  settings: Settings,
  ledger: Ledger,
  consumers: Map<Text, Consumer> = Map(),
  uncounted: Uncounted = Uncounted.new(),
  has_removal: Bool = false,  // Whether a consumer has been removed in this interval.
}
  claim every name: Text { @consumers.has(name) == @ledger.accounts.has(name) }
  // No step is larger than the settings allow.
  claim every _, consumer in @consumers { consumer.step.largest == @largest_step() }
  // A transfer that has ended is forgotten.
  claim every id, _ in @uncounted.offers { @ledger.transfers.has(id) }
  // The total and the settings are fixed.
  claim every pub method {
    @total() == (old self).total() and @settings() == (old self).settings()
  }
  // Only one call changes the minimum of a consumer that's already there.
  claim every pub method except [set_minimum] {
    every name: Text {
      if @minimum(name) is some(now) and (old self).minimum(name) is some(before) { now == before }
    }
  }
  // A transfer that has ended never opens again, so a late confirmation can't be taken for
  // another's.
  claim every pub method {
    every id: TransferId {
      if (old self).has_ended(id) { @has_ended(id) }
    }
  }
  // Each part of the state is changed only by the calls that are meant to change it.
  claim every pub method except [add, remove, set_minimum, confirm] {
    @has_allocations_of(old self)
  }
  claim every pub method except [propose, confirm, close] {
    every id: TransferId {
      @transfer(id) == (old self).transfer(id)
        and @uncounted_offer(id) == (old self).uncounted_offer(id)
    }
  }
  claim every pub method except [report, propose, remove] {
    every name: Text { @has_report_of(old self, name) }
  }
  claim every pub method except [propose, confirm] { @keeps_steps_of(old self) }
  claim every pub method except [propose] {
    every name: Text {
      if @pages(name) is not none {
        @abandoned(name) == (old self).abandoned(name) and @goal(name) == (old self).goal(name)
      }
    }
  }
  claim every pub method except [propose, close] {
    every name: Text {
      if @rest(name) is some(now) { now == ((old self).rest(name) else 0) }
    }
  }

// Returns a tuner whose pages are all unassigned.
pub fn Tuner.new(total: Size, settings: Settings = Settings {}) -> Tuner {
  claim result.total() == total and result.unassigned() == total
  claim result.settings() == settings

  Tuner { settings, ledger: Ledger.new(total) }
}

// Adds a consumer, and gives it `pages` of the unassigned pages.
pub fn Tuner.add(edit self, name: Str, pages: Int, minimum: Int = 0) fails Refusal {
  claim succeeds
    == ((old self).pages(name) is none and 0 <= minimum <= pages <= (old self).available())
  claim if succeeds { @pages(name) == pages and @minimum(name) == minimum }
  claim if succeeds {
    @step(name) == @largest_step() and @last_direction(name) is none
  }

  claim if fails { identical(self, old self) }
  claim every other: Text { other == name or @pages(other) == (old self).pages(other) }

  @ledger.add(name, pages, minimum)
  @consumers[name] = Consumer.new(@settings.largest_step(@ledger.total))
}

// Removes a consumer that has freed all of its memory. Its pages become unassigned. Close its open
// transfers first.
pub fn Tuner.remove(edit self, name: Str) fails Refusal {
  claim succeeds == ((old self).pages(name) is not none and not (old self).is_in_transfer(name))
  claim if succeeds { @pages(name) is none } else { identical(self, old self) }
  claim if succeeds { @workload_changes() }
  claim every other: Text { other == name or @pages(other) == (old self).pages(other) }

  @ledger.remove(name)
  @consumers.swap_remove(name)
  @has_removal = true
}

// Sets a consumer's minimum, to anything from zero up to the pages that it has now. That leaves out
// any that it has been asked for and hasn't released, so close that transfer first to keep them.
pub fn Tuner.set_minimum(edit self, name: Str, minimum: Int) fails Refusal {
  claim succeeds
    == ((old self).pages(name) is some(pages)
      and 0 <= minimum <= pages - outstanding_from((old self).open_transfers(), name))
  claim if succeeds { @minimum(name) == minimum } else { identical(self, old self) }
  claim every other: Text {
    other == name or @minimum(other) == (old self).minimum(other)
  }

  // No page moves, and nothing is forgotten.
  claim every anyone: Text { @pages(anyone) == (old self).pages(anyone) }
  claim @unassigned() == (old self).unassigned()
  claim @has_history_of(old self)

  @ledger.set_minimum(name, minimum)
}

// Takes what a consumer measured in this interval, at the size that it has now. A second report in
// the same interval replaces the first, with its cliffs. Those may be in any order, and `saved` and
// `lost` have to leave their times out.
pub fn Tuner.report(edit self, name: Str, report: Report, cliffs: [Cliff] = []) fails Refusal {
  claim succeeds
    == ((old self).pages(name) is not none
      and report.probe > 0
      and report.saved >= 0s
      and report.lost >= 0s
      and are_valid(cliffs))
  claim if succeeds { @latest_report(name) == report } else { identical(self, old self) }
  claim if succeeds { @curve(name)?.reported_size == @pages(name) }
  claim if succeeds { is_permutation(@cliffs(name), cliffs) }
  claim every other: Text { other == name or @has_report_of(old self, other) }

  size = @pages(name) else fail :no_such_consumer(name)
  if not report.is_valid() { fail :invalid_report }
  checked = Cliffs.of(cliffs) else fail :invalid_report
  @consumers[name].report(Sample { report, size }, checked)
}

// Ends the interval, and returns the transfers that its reports call for. No page moves until it's
// confirmed. A consumer that didn't report neither gives nor receives.
pub fn Tuner.propose(edit self) -> List<Transfer> {
  spec before = old self

  // The books. It returns the transfers that it opens, and leaves earlier ones alone. A report or a
  // change of workload counts in one interval only.
  claim @has_opened(result, before)
  claim every name: Text { @latest_report(name) is none and @cliffs(name) == [] }
  claim not @workload_changes()

  // The estimates. Each transfer pays, even by the latest reports. Its estimate is what the two
  // curves and the cliffs give, from the sizes that the transfers before it leave.
  claim before.justifies(result)
  claim every at, transfer in result { before.prices(result[..at], transfer) }

  // The moves. Each goes on until the next page wouldn't pay, or a step or a minimum stops it. If
  // that wouldn't repay the cost, it has the size that the two reports measured. The highest cliff
  // that leaves something worth moving is a further minimum.
  claim every at, transfer in result { before.sizes(result[..at], transfer) }

  // A move that's worth making is proposed, unless other transfers take its room or its reason.
  claim every donor: Text? {
    every receiver: Text {
      result.any(transfer => transfer.donor == donor and transfer.receiver == receiver)
        or any at in 0..=result.size { not before.is_worth_moving(result[..at], donor, receiver) }
    }
  }

  // The donors. One isn't asked if it's resting, busy with an open transfer, or waiting in line
  // behind another that keeps refusing.
  claim every transfer in result {
    if transfer.donor is some(name) {
      before.rest(name) == 0 and not before.is_giving(name) and not before.waits_in_line(name)
    }
  }

  // A rest runs out.
  claim every name: Text {
    if before.rest(name) is some(was) { @rest(name) is some(now) and now == max(was - 1, 0) }
  }

  // The steps. A consumer only gives or only receives, and no more than its step in all.
  claim every name: Text {
    if before.step(name) is some(step) {
      (given, received) = (pages_from(result, name), pages_to(result, name))
      (given == 0 or received == 0) and given + received <= step
    }
  }

  // A reversal that counts now halves a step, and waiting leaves it alone. Otherwise it holds,
  // unless the consumer is in a new transfer or the workload has changed.
  claim every name: Text { @has_next_step(before, name, result) }

  // An offer may bring nothing, so it never costs any step to a consumer that has no refusals, nor
  // makes a reversal of its next gift.
  claim every name: Text {
    if before.refusals(name) == 0 and pages_from(result, name) == 0 {
      (@step(name) else 0) >= (before.step(name) else 0)
        and @last_direction(name) == before.last_direction(name)
    }
  }

  // A new transfer counts as receiving later, unless its receiver has refusals. Until then, it
  // remembers any change of workload.
  claim every id: TransferId {
    changed = before.workload_changes()
    @uncounted_offer(id)?.has_new_workload
      == if result.any(each => each.id == id and before.refusals(each.receiver) == 0) {
        some(changed)
      } else {
        before.uncounted_offer(id).map(offer => offer.has_new_workload or changed)
      }
  }

  // The cliffs. No transfer crosses one unless it repays its whole time, on top of all the rest.
  claim every at, transfer in result { before.repays_cliffs(result[..at], transfer) }

  // The gains never count a consumer's cliffs for more than the times of those that it lacks.
  claim every name: Text {
    before.gain_beyond_curve(result, name) <= before.unheld_time(name)
  }

  // A consumer that has abandoned two climbs doesn't climb, and is offered pages only by its curve.
  claim every name: Text {
    if before.abandoned(name) >= 2 {
      not before.is_climbing(name) and before.gain_beyond_curve(result, name) <= 0
    }
  }

  // It abandons one when it's first asked for pages after an offer to it as the climber, if it's
  // short of the latest such offer's cliff. Only a change of workload clears the count.
  claim every name: Text {
    (was, goal) = (before.abandoned(name), before.goal(name))
    is_asked = pages_from(result, name) > 0
    climbs = pages_to(result, name) > 0 and before.is_climbing(name)
    is_short = goal is some(size) and (@pages(name) else 0) + @due_to(name) < size
    count = if is_asked and is_short { min(was + 1, 2) } else { was }
    @abandoned(name) == (if before.workload_changes() { 0 } else { count })
      and @goal(name) == if is_asked { none } else if climbs { before.climb()?.goal } else { goal }
  }

  workload_changed = @workload_changes()
  chosen = @climb()
  plan = planner.propose(edit @ledger, @consumers, chosen, @settings)
  proof rules.allowed_transfers_keep_the_rules(before.interval(), plan.transfers)
  proof allowed_transfers_have_honest_estimates(before, plan.transfers)
  proof rules.nothing_worthwhile_is_left_out(before.interval(), plan.transfers)
  proof an_open_transfer_shows_in_its_accounts(before)
  prove every name, account in @ledger.accounts {
    (plan.direction(name) is none and account.has_open_transfer())
      == before.only_waits(name, plan.transfers)
  }

  // Without this step, the claim on abandoned climbs needs the longer search.
  prove every name: Text {
    climb_of(name, chosen)?.goal == if before.is_climbing(name) { chosen?.goal } else { none }
  }

  @has_removal = false
  @uncounted.end_interval(plan.transfers, @consumers, workload_changed)
  end_interval(edit @consumers, @ledger, plan, chosen, workload_changed)
  plan.transfers
}

// Records that the donor has released `released` of a transfer's pages, and hands them to the
// receiver. That's a running total, so a confirmation that's repeated or overtaken moves nothing.
// Returns how many pages this call moved. The transfer ends once all of its pages are confirmed.
// Bringing it to half can halve the receiver's step, if that consumer last gave.
pub fn Tuner.confirm(edit self, id: TransferId, released: Int) -> Size fails Refusal {
  claim succeeds == ((old self).transfer(id) is some(asked) and 0 <= released <= asked.pages)
  claim if fails { identical(self, old self) }

  // Just the newly released pages move, from the donor to the receiver.
  claim if succeeds and (old self).transfer(id) is some(asked) {
    result == max(released - asked.released, 0)
      and @unassigned() == (old self).unassigned() - (if asked.donor is none { result } else { 0 })
      and every name: Text {
        change = if asked.receiver == name {
          result
        } else if asked.donor == name {
          -result
        } else {
          0
        }

        if (old self).pages(name) is some(before) {
          @pages(name) is some(after) and after == before + change
        } else {
          @pages(name) is none
        }
      }
  }

  // They're remembered, so that they can't move again.
  claim if succeeds and (old self).transfer(id) is some(asked) {
    if released == asked.pages {
      @has_ended(id)
    } else {
      @transfer(id) == Transfer { ..asked, released: max(released, asked.released) }
    }
  }

  claim every other: TransferId {
    other == id or @transfer(other) == (old self).transfer(other)
  }

  // A donor's refusals start again only if this moves a page, and leaves half or more released.
  claim if succeeds and (old self).transfer(id) is some(asked) {
    every name: Text {
      is_cleared = asked.donor == name and result > 0 and 2 * released >= asked.pages
      @refusals(name) == if is_cleared { 0 } else { (old self).refusals(name) }
    }
  }

  // A transfer counts as receiving once, when it's brought to half. No other step changes.
  claim if succeeds and (old self).transfer(id) is some(asked) {
    counted = if 2 * released >= asked.pages { (old self).uncounted_offer(id) } else { none }
    every name: Text {
      if asked.receiver == name and counted is some(offer) {
        @has_received(old self, name, offer.has_new_workload)
      } else {
        @has_step_of(old self, name)
      }
    }
  }

  claim if succeeds and (old self).transfer(id) is some(asked) {
    every other: TransferId {
      is_counted = other == id and 2 * released >= asked.pages
      @uncounted_offer(other) == if is_counted { none } else { (old self).uncounted_offer(other) }
    }
  }

  transfer = @transfer(id)
  moved = @ledger.confirm(id, released)
  if transfer is some(asked) and is_enough(released, asked.pages) {
    if moved > 0 and asked.donor is some(name) { @consumers[name].released_enough() }
    if @uncounted.remove(id) is some(offer) {
      @consumers[asked.receiver].received_enough(offer.has_new_workload)
    }
  }

  moved
}

// Ends a transfer whose donor won't release any more. The donor keeps the rest, and isn't asked
// again for three intervals. One that releases less than half twice in a row is then asked after
// the others, and not while any such donor has an earlier transfer open, until it does release half
// of a transfer.
pub fn Tuner.close(edit self, id: TransferId) fails Refusal {
  claim succeeds == ((old self).transfer(id) is not none)
  claim if succeeds { @has_ended(id) } else { identical(self, old self) }
  claim every other: TransferId {
    other == id or @transfer(other) == (old self).transfer(other)
  }

  claim every name: Text {
    @rest(name)
      == if (old self).transfer(id) is some(asked) and asked.donor == name {
        some(3)
      } else {
        (old self).rest(name)
      }
  }

  claim if (old self).transfer(id) is some(asked) {
    every name: Text {
      before = (old self).refusals(name)
      is_refusal = asked.donor == name and 2 * asked.released < asked.pages
      @refusals(name) == if is_refusal { min(before + 1, 2) } else { before }
    }
  }

  claim every other: TransferId {
    @uncounted_offer(other) == if other == id { none } else { (old self).uncounted_offer(other) }
  }

  closed = @ledger.close(id)
  _ = @uncounted.remove(id)
  if closed.donor is some(name) { @consumers[name].stopped_short(closed) }
}

pub fn Tuner.total(self) -> Size { @ledger.total }

pub fn Tuner.unassigned(self) -> Size { @ledger.unassigned.pages }

// Returns how many of the unassigned pages aren't on offer in an open transfer.
pub fn Tuner.available(self) -> Size { @ledger.unassigned.spare() }

// Returns the consumers' names, in no particular order.
pub fn Tuner.names(self) -> List<Text> { @ledger.accounts.keys() }

// Returns how many pages a consumer may use now, or none if there's no such consumer.
pub fn Tuner.pages(self, name: Str) -> Size? { @ledger.accounts.get(name)?.pages }

pub fn Tuner.minimum(self, name: Str) -> Size? { @ledger.accounts.get(name)?.minimum }

// Returns the most pages that the next proposals may give to a consumer, or ask of it.
pub fn Tuner.step(self, name: Str) -> StepSize? { @consumers.get(name)?.step.pages }

// Returns a consumer's benefit curve, or none if it hasn't reported in this interval. It leaves out
// cliffs.
pub fn Tuner.curve(self, name: Str) -> Curve? { (try @consumers.get(name)).curve }

// Returns a transfer, or none if it isn't open.
pub fn Tuner.transfer(self, id: TransferId) -> Transfer? { @ledger.transfers.get(id) }

// Returns the open transfers, oldest first.
pub fn Tuner.open_transfers(self) -> List<Transfer> {
  claim is_permutation(result, @ledger.transfers.values())
  claim every donor: Text? {
    outstanding_from(result, donor) == ledger.owed_by(@ledger.transfers, donor)
  }

  @ledger.transfers.values().sorted_by(transfer => Int(transfer.id))
}

// The rest is internal to the package.

// Whether the workload would count as changed in this interval, if that ended now.
internal fn Tuner.workload_changes(self) -> Bool {
  @has_removal or @consumers.any((_, consumer) => consumer.reports_a_change())
}

// Returns the bid that would count in this interval, if that ended now.
internal fn Tuner.climb(self) -> Climb? { climb.choose(@ledger, @consumers, @settings) }

// Returns none unless a transfer has yet to count as receiving.
internal fn Tuner.uncounted_offer(self, id: TransferId) -> UncountedOffer? {
  @uncounted.offers.get(id)
}

internal fn Tuner.has_refusals(self, name: Str) -> Bool {
  @consumers.get(name)?.has_refusals() == true
}

fn end_interval(
  edit consumers: Map<Text, Consumer>,
  ledger: Ledger,
  plan: Plan,
  chosen: Climb?,
  workload_changed: Bool,
) {
  proved require every name, _ in consumers { ledger.accounts.has(name) }

  claim every name: Text { consumers.has(name) == (old consumers).has(name) }
  claim every name, now in consumers {
    (old consumers).get(name) is some(before)
      and ledger.accounts.get(name) is some(account)
      and now.follows(
        before,
        plan.direction(name),
        account,
        climb_of(name, chosen)?.goal,
        workload_changed,
      )
  }

  for name, edit consumer in consumers {
    goal = climb_of(name, chosen)?.goal
    consumer.end_interval(plan.direction(name), ledger.accounts[name], goal, workload_changed)
  }
}
