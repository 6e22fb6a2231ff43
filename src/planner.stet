// Decides on an interval's transfers, by matching the neediest consumers with the least needy.
import ./appraisal { Offer, Side, appraise }
import ./consumer { Consumer }
import ./ledger { Account, Ledger, Transfer }
import ./rules {
  are_justified, direction_in, is_justified, keep_within_steps, may_be_asked, pages_from, pages_to,
}
import ./settings { Settings }
import ./step { Direction }

// The transfers proposed in one interval, and each consumer's totals.
pub type Plan {
  pub readonly transfers: List<Transfer> = [],
  given: Map<Text, Size> = Map(),
  received: Map<Text, Size> = Map(),
}
  claim every name: Text {
    (@given.get(name) else 0) == pages_from(@transfers, name)
      and (@received.get(name) else 0) == pages_to(@transfers, name)
      and @given.get(name) != 0
      and @received.get(name) != 0
  }

fn Plan.add(edit self, take transfer: Transfer) {
  proved require @received_by(transfer.receiver) + transfer.pages <= 1 << 56
  proved require if transfer.donor is some(name) { @given_by(name) + transfer.pages <= 1 << 56 }

  claim @transfers == old @transfers + [transfer]

  @received.get_or_insert(transfer.receiver, 0) += transfer.pages
  if transfer.donor is some(name) { @given.get_or_insert(name, 0) += transfer.pages }
  @transfers.push(transfer)
}

fn Plan.given_by(self, name: Str) -> Size { @given.get(name) else 0 }

fn Plan.received_by(self, name: Str) -> Size { @received.get(name) else 0 }

pub fn Plan.direction(self, name: Str) -> Direction? {
  claim result == direction_in(@transfers, name)

  if @received.has(name) { :growing } else if @given.has(name) { :shrinking } else { none }
}

// Opens the transfers that are worth making among the consumers that have reported.
pub fn propose(edit ledger: Ledger, consumers: Map<Text, Consumer>, settings: Settings) -> Plan {
  claim ledger.has_allocations_of(old ledger)
  claim are_justified(result.transfers, consumers, settings)
  claim keep_within_steps(result.transfers, consumers)
  claim every transfer in result.transfers { may_be_asked(transfer.donor, old ledger, consumers) }
  claim ledger.has_opened(result.transfers, old ledger)

  donors = least_needy_first(ledger, consumers)
  receivers = neediest_first(ledger, consumers)
  var plan = Plan {}
  for receiver in receivers {
    // The plan so far is always one that could be returned.
    invariant ledger.has_opened(plan.transfers, old ledger)
    invariant are_justified(plan.transfers, consumers, settings)
    invariant keep_within_steps(plan.transfers, consumers)
    invariant every transfer in plan.transfers {
      may_be_asked(transfer.donor, old ledger, consumers)
    }

    for donor in donors {
      // That holds after each transfer too.
      invariant ledger.has_opened(plan.transfers, old ledger)
      invariant are_justified(plan.transfers, consumers, settings)
      invariant keep_within_steps(plan.transfers, consumers)
      invariant every transfer in plan.transfers {
        may_be_asked(transfer.donor, old ledger, consumers)
      }

      offer = offer_between(donor, receiver, ledger, consumers, plan, settings) else continue
      plan.add(ledger.open(donor, receiver, offer.pages, offer.estimate))
    }
  }

  plan
}

fn neediest_first(ledger: Ledger, consumers: Map<Text, Consumer>) -> List<Text> {
  ranked = ledger.accounts.filter_map((name, account) => {
    side = try as_receiver(account, try consumers.get(name))
    (-side.curve.next_page_gain(side.size), name)
  })

  ranked.sorted_by(entry => entry.0).map(entry => entry.1)
}

// Lists those who may be asked for pages. The unassigned pages, which are listed as none, go before
// anybody's own. A donor that's still working on an earlier request isn't given another.
fn least_needy_first(ledger: Ledger, consumers: Map<Text, Consumer>) -> List<Text?> {
  claim every donor in result { may_be_asked(donor, ledger, consumers) }

  ranked = ledger.accounts.filter_map((name, account) => {
    consumer = try consumers.get(name)
    if account.outgoing > 0 or consumer.is_resting() { return none }
    side = try as_donor(account, consumer)
    (side.curve.last_page_loss(side.size), name)
  })

  var donors: List<Text?> = [none]
  for (_, name) in ranked.sorted_by(entry => entry.0) { donors.push(name) }
  donors
}

// Nobody knows yet how much of the open transfers will be carried out. So a gain is estimated from
// the most pages that the receiver could end up with, and a loss from the fewest that the donor
// could.
fn as_receiver(account: Account, consumer: Consumer) -> Side? {
  Side { curve: try consumer.curve, size: account.pages + account.incoming }
}

fn as_donor(account: Account, consumer: Consumer) -> Side? {
  Side { curve: try consumer.curve, size: account.pages - account.outgoing }
}

// Returns the best transfer that the plan still has room for, if that's worth making. A consumer
// only gives or only receives in one interval, and no more than its step.
fn offer_between(
  donor: Text?,
  receiver: Text,
  ledger: Ledger,
  consumers: Map<Text, Consumer>,
  plan: Plan,
  settings: Settings,
) -> Offer? {
  claim if result is some(offer) {
    ledger.can_open(donor, receiver, offer.pages)
      and is_justified(donor, receiver, offer, consumers, settings)
  }

  claim if result is some(offer) {
    plan.received_by(receiver) + offer.pages <= consumers[receiver].step.pages
      and plan.given_by(receiver) == 0
      and if donor is some(name) {
        plan.given_by(name) + offer.pages <= consumers[name].step.pages
          and plan.received_by(name) == 0
      }
  }

  if donor == receiver or plan.given.has(receiver) { return none }
  taker = try consumers.get(receiver)
  to = try as_receiver(try ledger.accounts.get(receiver), taker)
  wanted = taker.step.pages - plan.received_by(receiver)
  if wanted <= 0 { return none }

  name = donor else return appraise(none, to, min(wanted, ledger.unassigned.spare()), settings)
  if plan.received.has(name) { return none }
  giver = try consumers.get(name)
  account = try ledger.accounts.get(name)
  offered = min(giver.step.pages - plan.given_by(name), account.spare())
  if offered <= 0 { return none }
  appraise(try as_donor(account, giver), to, min(wanted, offered), settings)
}
