// What an interval's transfers have to be like. Only claims use these definitions. They're worked
// out from the list of transfers alone, and share none of the planner's bookkeeping.
import ./appraisal { Offer }
import ./consumer { Consumer }
import ./ledger { Ledger, Transfer }
import ./settings { Settings }
import ./step { Direction }

pub spec fn pages_from(transfers: [Transfer], donor: Text?) -> Int {
  claim result >= 0

  transfers.sum(transfer => if transfer.donor == donor { transfer.pages } else { 0 })
}

pub spec fn pages_to(transfers: [Transfer], receiver: Text) -> Int {
  claim result >= 0

  transfers.sum(transfer => if transfer.receiver == receiver { transfer.pages } else { 0 })
}

pub spec fn direction_in(transfers: [Transfer], name: Text) -> Direction? {
  if pages_to(transfers, name) > 0 {
    :growing
  } else if pages_from(transfers, name) > 0 {
    :shrinking
  } else {
    none
  }
}

// Whether each consumer only gives or only receives, and no more than its step in all.
pub spec fn keep_within_steps(transfers: [Transfer], consumers: Map<Text, Consumer>) -> Bool {
  opaque

  every name, consumer in consumers {
    (pages_from(transfers, name) == 0 or pages_to(transfers, name) == 0)
      and pages_from(transfers, name) + pages_to(transfers, name) <= consumer.step.pages
  }
}

// Whether a donor is neither resting, nor busy with a transfer from an earlier interval. Unassigned
// pages can always be asked for.
pub spec fn may_be_asked(donor: Text?, before: Ledger, consumers: Map<Text, Consumer>) -> Bool {
  if donor is some(name) {
    consumers.get(name)?.rest == 0 and not before.is_giving(name)
  }
}

pub spec fn are_justified(
  transfers: [Transfer],
  consumers: Map<Text, Consumer>,
  settings: Settings,
) -> Bool {
  every transfer in transfers {
    offer = Offer { pages: transfer.pages, estimate: transfer.estimate }
    is_justified(transfer.donor, transfer.receiver, offer, consumers, settings)
  }
}

// Whether an offer pays for itself, by estimates that are no more hopeful than the latest reports
// of both sides. They're compared page for page. A reported time is for no more than `probe` pages,
// and a reported loss is for no more pages than the donor had.
pub spec fn is_justified(
  donor: Text?,
  receiver: Text,
  offer: Offer,
  consumers: Map<Text, Consumer>,
  settings: Settings,
) -> Bool {
  opaque

  gain = offer.estimate.gain.micros()
  loss = offer.estimate.loss.micros()
  cost = offer.estimate.cost.micros()
  offer.pages > 0
    and gain > loss + cost
    and loss >= 0
    and cost == settings.cost_per_transfer.micros() + settings.cost_per_page.micros() * offer.pages
    and (consumers.get(receiver)?.latest_report() is some(more)
      and gain * more.probe <= more.saved.micros() * offer.pages)
    and if donor is some(name) {
      consumers.get(name)?.latest_report() is some(less)
        and loss * less.probe >= less.lost.micros() * offer.pages
        and consumers.get(name)?.reported_size() is some(had)
        and if had > 0 { loss * had >= less.lost.micros() * offer.pages }
    }
}
