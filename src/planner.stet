// Decides on an interval's transfers, by matching the neediest consumers with the least needy.
import ./appraisal { Choice, Offer, Side, appraise }
import ./bid { Bid }
import ./climb { Climb, climb_of }
import ./consumer { Consumer }
import ./ledger { Account, Ledger, Transfer }
import ./rules { Interval, direction_in, is_ready_to_give, pages_from, pages_to, waits_in_line }
import ./settings { Settings }
import ./step { Direction }

// The transfers proposed in one interval, and each consumer's totals.
pub type Plan {
  pub readonly transfers: List<Transfer> = [],
  given: Map<Text, Size> = Map(),
  received: Map<Text, Size> = Map(),
  interval: ProofOnly<Interval>,
}
  claim every name: Text {
    (@given.get(name) else 0) == pages_from(@transfers, name)
      and (@received.get(name) else 0) == pages_to(@transfers, name)
      and @given.get(name) != 0
      and @received.get(name) != 0
  }

fn Plan.add(edit self, take transfer: Transfer) {
  proved require @received_by(transfer.receiver) + transfer.pages <= 1 << 56
  proved require if transfer.donor is some(name) { @given_by(name) + transfer.pages <= 1 << 56 }

  claim @transfers == old @transfers + [transfer] and identical(@interval, old @interval)

  @received.get_or_insert(transfer.receiver, 0) += transfer.pages
  if transfer.donor is some(name) { @given.get_or_insert(name, 0) += transfer.pages }
  @transfers.push(transfer)
}

fn Plan.given_by(self, name: Str) -> Size { @given.get(name) else 0 }

fn Plan.received_by(self, name: Str) -> Size { @received.get(name) else 0 }

pub fn Plan.direction(self, name: Str) -> Direction? {
  claim result == direction_in(@transfers, name)

  if @received.has(name) { :growing } else if @given.has(name) { :shrinking } else { none }
}

// What stays the same while an interval's transfers are planned.
data Planner { consumers: read Map<Text, Consumer>, climb: read Climb?, settings: Settings }

// A consumer that might give or receive, with its bid if it's the climber.
data Candidate { name: Str, consumer: read Consumer, bid: Bid? }

inline fn Planner.candidate(self, name: Str) -> Candidate? {
  Candidate { name, consumer: try @consumers.get(name), bid: climb_of(name, @climb)?.bid }
}

// Nobody knows yet how much of the open transfers will be carried out. So a gain is estimated from
// the most pages that the receiver could end up with, and a loss from the fewest that the donor
// could.
fn Candidate.as_receiver(self, account: Account, received: Size) -> Side? {
  lacking = if @bid is some(bid) { max(bid.lacking - received, 0) } else { 0 }
  Side { curve: try @consumer.curve, size: account.with_due(), bid: @bid, lacking }
}

fn Candidate.as_donor(self, account: Account) -> Side? {
  Side {
    curve: try @consumer.curve,
    size: account.pages - account.outgoing,
    cliffs: @consumer.cliffs,
    // Its first transfer crosses every cliff that's held only by pages due.
    due: if account.outgoing == 0 { account.incoming } else { 0 },
    bid: @bid,
  }
}

// Opens the transfers that are worth making among the consumers that have reported.
pub fn propose(
  edit ledger: Ledger,
  consumers: Map<Text, Consumer>,
  climb: Climb?,
  settings: Settings,
) -> Plan {
  spec interval = Interval { ledger: old ledger, consumers, climb, settings }

  claim ledger.has_allocations_of(old ledger)
  claim ledger.has_opened(result.transfers, old ledger)
  claim interval.has_led_to(ledger, result.transfers)
  claim interval.allows_all(result.transfers)
  claim every donor: Text? {
    every receiver: Text { interval.has_settled(result.transfers, donor, receiver) }
  }

  planner = Planner { consumers, climb, settings }
  donors = planner.least_needy_first(ledger)
  receivers = planner.neediest_first(ledger)
  var plan = Plan { interval: proof_only(interval) }
  for served, receiver in receivers {
    // The plan so far is always one that could be returned, but for those who are still waiting.
    invariant interval.has_led_to(ledger, plan.transfers) and interval.allows_all(plan.transfers)

    // A move that was made or ruled out stays so, whatever is proposed after it.
    invariant every at in 0..served { interval.has_served(plan.transfers, donors, receivers[at]) }

    if plan.given.has(receiver) {
      proof rules.no_room_settles_a_receiver(interval, plan.transfers, receiver)
      continue
    }

    taker = planner.candidate(receiver) else continue
    for asked, donor in donors {
      // That holds after each transfer too.
      invariant interval.has_led_to(ledger, plan.transfers) and interval.allows_all(plan.transfers)
      invariant every at in 0..served { interval.has_served(plan.transfers, donors, receivers[at]) }
      invariant not plan.given.has(receiver)
      invariant every at in 0..asked { interval.has_settled(plan.transfers, donors[at], receiver) }

      offer = planner.offer_between(donor, taker, ledger, plan) else continue
      spec before = ledger
      transfer = ledger.open(donor, receiver, offer.pages, offer.estimate)
      proof rules.opening_leads_on(interval, before, plan.transfers, ledger, transfer)
      proof rules.settled_moves_stay_settled(interval, plan.transfers, transfer)
      plan.add(transfer)
      if plan.received_by(receiver) == taker.consumer.step.pages {
        proof rules.no_room_settles_a_receiver(interval, plan.transfers, receiver)
        break
      }
    }
  }

  proof rules.only_listed_moves_matter(interval, plan.transfers, donors, receivers)
  plan
}

fn Planner.neediest_first(self, ledger: Ledger) -> List<Text> {
  claim every name, _ in ledger.accounts {
    if @consumers.get(name)?.curve is not none { result.has(name) }
  }

  ranked = ledger.accounts.filter_map((name, account) => {
    taker = try @candidate(name)
    side = try taker.as_receiver(account, 0)
    (-side.page_gain(0), name)
  })

  ranked.sorted_by(entry => entry.0).map(entry => entry.1)
}

// Lists those who may be asked for pages. The unassigned pages, which are listed as none, go before
// anybody's own. Donors whose first page would cross a cliff go after the others, and those that
// keep refusing go last. A donor that's still working on an earlier request isn't given another.
fn Planner.least_needy_first(self, ledger: Ledger) -> List<Text?> {
  claim result.has(none)
  claim every donor in result {
    if donor is some(name) { is_ready_to_give(name, ledger, @consumers) }
  }

  claim every name, _ in ledger.accounts {
    if is_ready_to_give(name, ledger, @consumers) { result.has(name) }
  }

  is_line_held = awaits_a_refuser(ledger, @consumers)
  ranked = ledger.accounts.filter_map((name, account) => {
    giver = try @candidate(name)
    consumer = giver.consumer
    if account.outgoing > 0 or consumer.is_resting() { return none }
    if is_line_held and consumer.keeps_refusing() { return none }
    side = try giver.as_donor(account)
    is_on_edge = side.crossed_time(1) > 0s
    ((consumer.place_in_line(), is_on_edge, side.page_loss(0)), name)
  })

  names = ranked.sorted_by(entry => entry.0).map(entry => entry.1)
  prove every name, _ in ledger.accounts {
    if is_ready_to_give(name, ledger, @consumers) { names.has(name) }
  }

  var donors: List<Text?> = [none]
  for at, name in names {
    invariant donors.size == at + 1
      and donors[0] is none
      and every i in 0..at { donors[i + 1] == names[i] }

    donors.push(name)
  }

  donors
}

// Whether a donor that keeps refusing has a transfer open. A receiver counts on the pages due to
// it. So if those transfers could overlap without end, it might never seem to need a willing
// donor's.
fn awaits_a_refuser(ledger: Ledger, consumers: Map<Text, Consumer>) -> Bool {
  claim every name, consumer in consumers {
    waits_in_line(name, ledger, consumers) == (result and consumer.keeps_refusing())
  }

  ledger.accounts.any(
    (name, account) => account.outgoing > 0 and consumers.get(name)?.keeps_refusing() == true
  )
}

// Returns the best transfer that the plan still has room for, if that's worth making. A consumer
// only gives or only receives in one interval, and no more than its step.
fn Planner.offer_between(
  self,
  donor: Text?,
  taker: Candidate,
  ledger: Ledger,
  plan: Plan,
) -> Offer? {
  spec interval = plan.interval
  spec receiver = taker.name

  proved require identical(interval.consumers, @consumers) and interval.settings == @settings
  proved require interval.climb == @climb
  proved require interval.has_led_to(ledger, plan.transfers) and interval.may_ask(donor)
  proved require identical(@candidate(receiver), some(taker)) and not plan.given.has(receiver)

  claim if result is some(offer) { interval.allows(plan.transfers, donor, receiver, offer) }
  claim if result is none {
    not interval.is_worth_moving(plan.transfers, donor, receiver)
  }

  claim if result is some(offer) {
    ledger.can_open(donor, receiver, offer.pages)
      and plan.received_by(receiver) + offer.pages <= 1 << 56
      and if donor is some(name) { plan.given_by(name) + offer.pages <= 1 << 56 }
  }

  if donor is some(name) and (name == taker.name or plan.received.has(name)) { return none }
  received = plan.received_by(taker.name)
  to = try taker.as_receiver(try ledger.accounts.get(taker.name), received)
  wanted = taker.consumer.step.pages - received
  prove identical(interval.receiving(plan.transfers, receiver), some(to))
  if wanted <= 0 { return none }

  name = donor else return appraise(none, to, min(wanted, ledger.unassigned.spare()), @settings)
  giver = try @candidate(name)
  account = try ledger.accounts.get(name)
  offered = min(giver.consumer.step.pages - plan.given_by(name), account.spare())
  prove identical(interval.giving(plan.transfers, name), giver.as_donor(account))
  prove interval.room(plan.transfers, donor, receiver) == min(wanted, offered)
  if offered <= 0 { return none }
  from = try giver.as_donor(account)
  limit = min(wanted, offered)

  // Without this step, the proof needs the longer search.
  prove identical(
    interval.choice(plan.transfers, donor, receiver),
    some(Choice { donor: from, receiver: to, limit }),
  )
  appraise(from, to, limit, @settings)
}
