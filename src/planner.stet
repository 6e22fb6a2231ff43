// Decides on an interval's transfers, by matching the neediest consumers with the least needy.
import ./appraisal { Offer, Side, appraise }
import ./consumer { Consumer }
import ./ledger { Account, Ledger, Transfer }
import ./rules { Interval, direction_in, pages_from, pages_to }
import ./settings { Settings }
import ./step { Direction }

// The transfers proposed in one interval, and each consumer's totals.
pub type Plan {
  pub readonly transfers: List<Transfer> = [],
  given: Map<Text, Size> = Map(),
  received: Map<Text, Size> = Map(),
}
  claim every name: Text {
    (@given.get(name) else 0) == pages_from(@transfers, name)
      and (@received.get(name) else 0) == pages_to(@transfers, name)
      and @given.get(name) != 0
      and @received.get(name) != 0
  }

fn Plan.add(edit self, take transfer: Transfer) {
  proved require @received_by(transfer.receiver) + transfer.pages <= 1 << 56
  proved require if transfer.donor is some(name) { @given_by(name) + transfer.pages <= 1 << 56 }

  claim @transfers == old @transfers + [transfer]

  @received.get_or_insert(transfer.receiver, 0) += transfer.pages
  if transfer.donor is some(name) { @given.get_or_insert(name, 0) += transfer.pages }
  @transfers.push(transfer)
}

fn Plan.given_by(self, name: Str) -> Size { @given.get(name) else 0 }

fn Plan.received_by(self, name: Str) -> Size { @received.get(name) else 0 }

pub fn Plan.direction(self, name: Str) -> Direction? {
  claim result == direction_in(@transfers, name)

  if @received.has(name) { :growing } else if @given.has(name) { :shrinking } else { none }
}

// Opens the transfers that are worth making among the consumers that have reported.
pub fn propose(edit ledger: Ledger, consumers: Map<Text, Consumer>, settings: Settings) -> Plan {
  spec interval = Interval { ledger: old ledger, consumers, settings }

  claim ledger.has_allocations_of(old ledger)
  claim ledger.has_opened(result.transfers, old ledger)
  claim interval.allows_all(result.transfers)

  donors = least_needy_first(ledger, consumers)
  receivers = neediest_first(ledger, consumers)
  var plan = Plan {}
  for receiver in receivers {
    // The plan so far is always one that could be returned.
    invariant ledger.has_opened(plan.transfers, old ledger)
    invariant interval.has_led_to(ledger, plan.transfers) and interval.allows_all(plan.transfers)

    for donor in donors {
      // That holds after each transfer too.
      invariant ledger.has_opened(plan.transfers, old ledger)
      invariant interval.has_led_to(ledger, plan.transfers) and interval.allows_all(plan.transfers)

      offer = offer_between(
        donor,
        receiver,
        ledger,
        consumers,
        plan,
        settings,
        proof_only(interval),
      ) else continue
      plan.add(ledger.open(donor, receiver, offer.pages, offer.estimate))
    }
  }

  plan
}

fn neediest_first(ledger: Ledger, consumers: Map<Text, Consumer>) -> List<Text> {
  ranked = ledger.accounts.filter_map((name, account) => {
    side = try as_receiver(account, try consumers.get(name))
    (-side.curve.next_page_gain(side.size), name)
  })

  ranked.sorted_by(entry => entry.0).map(entry => entry.1)
}

// Lists those who may be asked for pages. The unassigned pages, which are listed as none, go before
// anybody's own. A donor that's still working on an earlier request isn't given another.
fn least_needy_first(ledger: Ledger, consumers: Map<Text, Consumer>) -> List<Text?> {
  claim every donor in result {
    if donor is some(name) {
      consumers.get(name)?.rest == 0 and not ledger.is_giving(name)
    }
  }

  ranked = ledger.accounts.filter_map((name, account) => {
    consumer = try consumers.get(name)
    if account.outgoing > 0 or consumer.is_resting() { return none }
    side = try as_donor(account, consumer)
    (side.curve.last_page_loss(side.size), name)
  })

  var donors: List<Text?> = [none]
  for (_, name) in ranked.sorted_by(entry => entry.0) { donors.push(name) }
  donors
}

// Nobody knows yet how much of the open transfers will be carried out. So a gain is estimated from
// the most pages that the receiver could end up with, and a loss from the fewest that the donor
// could.
fn as_receiver(account: Account, consumer: Consumer) -> Side? {
  Side { curve: try consumer.curve, size: account.pages + account.incoming }
}

fn as_donor(account: Account, consumer: Consumer) -> Side? {
  Side { curve: try consumer.curve, size: account.pages - account.outgoing }
}

// Returns the best transfer that the plan still has room for, if that's worth making. A consumer
// only gives or only receives in one interval, and no more than its step.
fn offer_between(
  donor: Text?,
  receiver: Text,
  ledger: Ledger,
  consumers: Map<Text, Consumer>,
  plan: Plan,
  settings: Settings,
  interval: ProofOnly<Interval>,
) -> Offer? {
  proved require identical(interval.consumers, consumers) and interval.settings == settings
  proved require interval.has_led_to(ledger, plan.transfers) and interval.may_ask(donor)

  claim if result is some(offer) { interval.allows(plan.transfers, donor, receiver, offer) }
  claim if result is some(offer) {
    ledger.can_open(donor, receiver, offer.pages)
      and plan.received_by(receiver) + offer.pages <= 1 << 56
      and if donor is some(name) { plan.given_by(name) + offer.pages <= 1 << 56 }
  }

  if donor == receiver or plan.given.has(receiver) { return none }
  taker = try consumers.get(receiver)
  to = try as_receiver(try ledger.accounts.get(receiver), taker)
  wanted = taker.step.pages - plan.received_by(receiver)
  if wanted <= 0 { return none }

  name = donor else return appraise(none, to, min(wanted, ledger.unassigned.spare()), settings)
  if plan.received.has(name) { return none }
  giver = try consumers.get(name)
  account = try ledger.accounts.get(name)
  offered = min(giver.step.pages - plan.given_by(name), account.spare())
  if offered <= 0 { return none }
  appraise(try as_donor(account, giver), to, min(wanted, offered), settings)
}
