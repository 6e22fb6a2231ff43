// What an interval's transfers have to be like. Only claims use these definitions. They're worked
// out from the list of transfers alone, and share none of the planner's bookkeeping.
import ./appraisal { Choice, Offer, Side }
import ./bid { Bid }
import ./cliffs { Cliff }
import ./climb { Climb }
import ./consumer { Consumer }
import ./ledger { Ledger, Transfer, owed_by, owed_to }
import ./settings { Settings }
import ./step { Direction }

pub spec fn pages_from(transfers: [Transfer], donor: Text?) -> Int {
  claim result >= 0

  transfers.sum(transfer => if transfer.donor == donor { transfer.pages } else { 0 })
}

pub spec fn pages_to(transfers: [Transfer], receiver: Text) -> Int {
  claim result >= 0

  transfers.sum(transfer => if transfer.receiver == receiver { transfer.pages } else { 0 })
}

pub spec fn direction_in(transfers: [Transfer], name: Text) -> Direction? {
  if pages_to(transfers, name) > 0 {
    :growing
  } else if pages_from(transfers, name) > 0 {
    :shrinking
  } else {
    none
  }
}

// Whether each consumer only gives or only receives, and no more than its step in all.
pub spec fn keep_within_steps(transfers: [Transfer], consumers: Map<Text, Consumer>) -> Bool {
  opaque

  every name, consumer in consumers {
    (pages_from(transfers, name) == 0 or pages_to(transfers, name) == 0)
      and pages_from(transfers, name) + pages_to(transfers, name) <= consumer.step.pages
  }
}

pub spec fn is_ready_to_give(name: Text, ledger: Ledger, consumers: Map<Text, Consumer>) -> Bool {
  consumers.get(name) is some(consumer)
    and consumer.curve is not none
    and consumer.rest == 0
    and ledger.accounts.get(name)?.outgoing == 0
    and not waits_in_line(name, ledger, consumers)
}

// Whether a donor has refused twice in a row, and any such donor has a transfer open.
pub spec fn waits_in_line(name: Text, ledger: Ledger, consumers: Map<Text, Consumer>) -> Bool {
  opaque

  consumers.get(name)?.refusal_count() == 2 and any other, _ in ledger.accounts {
    consumers.get(other)?.refusal_count() == 2 and ledger.is_giving(other)
  }
}

// The tuner as it was before it proposed, and the bid that counts. Below, `earlier` is what it has
// proposed since.
pub spec data Interval {
  ledger: Ledger,
  consumers: Map<Text, Consumer>,
  climb: Climb?,
  settings: Settings,
}

pub spec fn Interval.bid(self, name: Text) -> Bid? {
  if @climb?.name == name { @climb?.bid } else { none }
}

// Returns how many pages the climber still lacks, or 0 for anybody else.
pub spec fn Interval.lacking(self, earlier: [Transfer], name: Text) -> Int {
  max((@bid(name)?.lacking else 0) - pages_to(earlier, name), 0)
}

// Returns the microseconds that the receiver's bid adds to a transfer's gain.
pub spec fn Interval.cliff_gain(self, earlier: [Transfer], transfer: Transfer) -> Int {
  bid = @bid(transfer.receiver) else return 0
  bid.share_down(min(transfer.pages, @lacking(earlier, transfer.receiver)))
}

// Whether the donor holds this cliff, and this is the first transfer that would leave it below.
pub spec fn Interval.crosses(self, earlier: [Transfer], transfer: Transfer, cliff: Cliff) -> Bool {
  name = transfer.donor else return false
  pages = @ledger.accounts.get(name)?.pages else return false
  given = pages_from(earlier, name)
  pages + owed_to(@ledger.transfers, name) >= cliff.size
    and pages - given - transfer.pages < cliff.size
    and not (given > 0 and pages - given < cliff.size)
}

// Returns the microseconds that the donor's bid and the cliffs that it crosses add to the loss.
pub spec fn Interval.cliff_loss(self, earlier: [Transfer], transfer: Transfer) -> Int {
  claim result >= 0

  name = transfer.donor else return 0
  consumer = @consumers.get(name) else return 0
  (@bid(name)?.share_up(transfer.pages) else 0)
    + consumer.cliffs.rising.sum(cliff => if @crosses(earlier, transfer, cliff) {
      cliff.time.micros()
    } else {
      0
    })
}

// Whether a transfer pays for itself, by estimates that are no more hopeful than the latest reports
// of both sides. Apart from cliffs, they're compared page for page. A reported time is for no more
// than `probe` pages, and a reported loss is for no more pages than the donor had.
pub spec fn Interval.justifies(self, earlier: [Transfer], transfer: Transfer) -> Bool {
  opaque

  Transfer { donor, receiver, pages, estimate, .. } = transfer
  gain = estimate.gain.micros() - @cliff_gain(earlier, transfer)
  loss = estimate.loss.micros() - @cliff_loss(earlier, transfer)
  cost = estimate.cost.micros()
  pages > 0
    and estimate.gain.micros() > estimate.loss.micros() + cost
    and loss >= 0
    and cost == @settings.cost_per_transfer.micros() + @settings.cost_per_page.micros() * pages
    and (@consumers.get(receiver)?.latest_report() is some(more)
      and gain * more.probe <= more.saved.micros() * pages)
    and if donor is some(name) {
      @consumers.get(name)?.latest_report() is some(less)
        and loss * less.probe >= less.lost.micros() * pages
        and @consumers.get(name)?.reported_size() is some(had)
        and if had > 0 { loss * had >= less.lost.micros() * pages }
    }
}

// Returns a consumer's curve at a size, or none if it hasn't reported. No consumer can be outside
// that range of sizes.
spec fn Interval.side(self, name: Text, size: Int) -> Side? {
  curve = try @consumers.get(name)?.curve
  if 0 <= size <= 1 << 57 { Side { curve, size, bid: @bid(name) } } else { none }
}

// A gain is estimated as if all that's due to the receiver had arrived.
pub spec fn Interval.receiving(self, earlier: [Transfer], name: Text) -> Side? {
  pages = try @ledger.accounts.get(name)?.pages
  side = try @side(name, pages + owed_to(@ledger.transfers, name) + pages_to(earlier, name))
  Side { ..side, lacking: @lacking(earlier, name) }
}

// A loss is estimated as if the donor had released all that it was asked for, and received nothing.
// Pages due hold a cliff only until its first transfer.
pub spec fn Interval.giving(self, earlier: [Transfer], name: Text) -> Side? {
  account = try @ledger.accounts.get(name)
  asked = owed_by(@ledger.transfers, name) + pages_from(earlier, name)
  side = try @side(name, account.pages - asked)
  cliffs = try @consumers.get(name)?.cliffs
  Side { ..side, cliffs, due: if asked == 0 { account.incoming } else { 0 } }
}

// Whether a donor isn't resting, busy with a transfer from an earlier interval, or waiting in line
// behind one. Unassigned pages can always be asked for.
pub spec fn Interval.may_ask(self, donor: Text?) -> Bool {
  if donor is some(name) {
    @consumers.get(name)?.rest == 0
      and not @ledger.is_giving(name)
      and not waits_in_line(name, @ledger, @consumers)
  }
}

// Returns the most pages that the steps and the donor's minimum leave room for.
pub spec fn Interval.room(self, earlier: [Transfer], donor: Text?, receiver: Text) -> Int {
  if donor == receiver or pages_from(earlier, receiver) > 0 { return 0 }
  taker = @consumers.get(receiver) else return 0
  wanted = taker.step.pages - pages_to(earlier, receiver)
  asked = owed_by(@ledger.transfers, donor) + pages_from(earlier, donor)
  name = donor else return min(wanted, @ledger.unassigned.pages - asked)

  if pages_to(earlier, name) > 0 { return 0 }
  giver = @consumers.get(name) else return 0
  account = @ledger.accounts.get(name) else return 0
  min(
    wanted,
    min(giver.step.pages - pages_from(earlier, name), account.pages - asked - account.minimum),
  )
}

// Returns what there is to decide between two parties, or none if nothing can move between them.
pub spec fn Interval.choice(self, earlier: [Transfer], donor: Text?, receiver: Text) -> Choice? {
  opaque

  limit = @room(earlier, donor, receiver)
  if not 0 < limit <= 1 << 56 { return none }
  to = try @receiving(earlier, receiver)
  name = donor else return Choice { donor: none, receiver: to, limit }
  from = try @giving(earlier, name)
  Choice { donor: from, receiver: to, limit }
}

// Whether an offer may come next. There's room for it, and its estimate is what its two sides give.
pub spec fn Interval.allows(
  self,
  earlier: [Transfer],
  donor: Text?,
  receiver: Text,
  offer: Offer,
) -> Bool {
  opaque

  @may_ask(donor)
    and @choice(earlier, donor, receiver) is some(choice)
    and choice.is_met_by(offer, @settings)
}

pub spec fn Interval.allows_all(self, transfers: [Transfer]) -> Bool {
  opaque

  last = transfers.last() else return true
  earlier = transfers[..transfers.size - 1]
  offer = Offer { pages: last.pages, estimate: last.estimate }
  @allows_all(earlier) and @allows(earlier, last.donor, last.receiver, offer)
}

pub spec fn Interval.is_worth_moving(
  self,
  earlier: [Transfer],
  donor: Text?,
  receiver: Text,
) -> Bool {
  opaque

  @may_ask(donor)
    and @choice(earlier, donor, receiver) is some(choice)
    and choice.is_worth_making(@settings)
}

// Whether a move is among the transfers, or wasn't worth making at some point on the way to them.
pub spec fn Interval.has_settled(
  self,
  transfers: [Transfer],
  donor: Text?,
  receiver: Text,
) -> Bool {
  opaque

  if not @is_worth_moving(transfers, donor, receiver) { return true }
  last = transfers.last() else return false
  (last.donor == donor and last.receiver == receiver)
    or @has_settled(transfers[..transfers.size - 1], donor, receiver)
}

pub spec fn Interval.has_served(
  self,
  transfers: [Transfer],
  donors: [Text?],
  receiver: Text,
) -> Bool {
  every donor in donors { @has_settled(transfers, donor, receiver) }
}

// Whether `now` is this interval's ledger, once those transfers have been opened.
pub spec fn Interval.has_led_to(self, now: Ledger, earlier: [Transfer]) -> Bool {
  opaque

  now.has_allocations_of(@ledger)
    and now.has_opened(earlier, @ledger)
    and (every donor: Text? {
      owed_by(now.transfers, donor)
        == owed_by(@ledger.transfers, donor) + pages_from(earlier, donor)
    })
    and every name: Text {
      owed_to(now.transfers, name) == owed_to(@ledger.transfers, name) + pages_to(earlier, name)
    }
}

// What holds of all of an interval's transfers, if each was allowed in its turn.
pub proof fn allowed_transfers_keep_the_rules(interval: Interval, transfers: [Transfer]) {
  require interval.allows_all(transfers)

  claim keep_within_steps(transfers, interval.consumers)
  claim every transfer in transfers { interval.may_ask(transfer.donor) }
  claim every at, transfer in transfers {
    offer = Offer { pages: transfer.pages, estimate: transfer.estimate }
    interval.allows(transfers[..at], transfer.donor, transfer.receiver, offer)
  }

  if transfers.last() is some(last) {
    earlier = transfers[..transfers.size - 1]
    allowed_transfers_keep_the_rules(interval, earlier)
    prove 0 < last.pages <= interval.room(earlier, last.donor, last.receiver)
  }
}

pub proof fn settled_moves_stay_settled(interval: Interval, earlier: [Transfer], next: Transfer) {
  claim interval.has_settled(earlier + [next], next.donor, next.receiver)
  claim every donor: Text? {
    every receiver: Text {
      if interval.has_settled(earlier, donor, receiver) {
        interval.has_settled(earlier + [next], donor, receiver)
      }
    }
  }
}

pub proof fn no_room_settles_a_receiver(interval: Interval, earlier: [Transfer], receiver: Text) {
  require pages_from(earlier, receiver) > 0
    or (interval.consumers.get(receiver) is some(taker)
      and pages_to(earlier, receiver) == taker.step.pages)

  claim every donor: Text? { interval.has_settled(earlier, donor, receiver) }
}

pub proof fn opening_leads_on(
  interval: Interval,
  before: Ledger,
  earlier: [Transfer],
  after: Ledger,
  next: Transfer,
) {
  require interval.has_led_to(before, earlier), after.is_after_opening(next, before)

  claim interval.has_led_to(after, earlier + [next])
}

pub proof fn nothing_worthwhile_is_left_out(interval: Interval, transfers: [Transfer]) {
  claim every donor: Text? {
    every receiver: Text {
      if interval.has_settled(transfers, donor, receiver) {
        transfers.any(transfer => transfer.donor == donor and transfer.receiver == receiver)
          or any at in 0..=transfers.size {
            not interval.is_worth_moving(transfers[..at], donor, receiver)
          }
      }
    }
  }

  if transfers.size > 0 {
    nothing_worthwhile_is_left_out(interval, transfers[..transfers.size - 1])
  }
}

// A move to or from someone whom the planner doesn't list is never worth making.
pub proof fn only_listed_moves_matter(
  interval: Interval,
  transfers: [Transfer],
  donors: [Text?],
  receivers: [Text],
) {
  require donors.has(none)
  require every name, _ in interval.ledger.accounts {
    (if is_ready_to_give(name, interval.ledger, interval.consumers) { donors.has(name) })
      and if interval.consumers.get(name)?.curve is not none { receivers.has(name) }
  }

  require every receiver in receivers { interval.has_served(transfers, donors, receiver) }

  claim every donor: Text? {
    every receiver: Text { interval.has_settled(transfers, donor, receiver) }
  }

  prove every donor: Text? {
    every receiver: Text {
      if interval.is_worth_moving(transfers, donor, receiver) {
        donors.has(donor) and receivers.has(receiver)
      }
    }
  }
}
