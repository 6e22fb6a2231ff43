// The lemmas behind the claims of `Tuner.propose`.
part of tuner

// A transfer that the planner may open has an honest estimate.

proof fn allowed_transfers_have_honest_estimates(tuner: Tuner, transfers: [Transfer]) {
  require tuner.interval().allows_all(transfers)

  claim every at, transfer in transfers {
    tuner.prices(transfers[..at], transfer)
      and tuner.sizes(transfers[..at], transfer)
      and tuner.repays_cliffs(transfers[..at], transfer)
      and tuner.interval().justifies(transfers[..at], transfer)
  } by {
    allowed_transfer_is_priced(tuner, transfers[..at], transfer)
    priced_transfer_is_justified(tuner, transfers[..at], transfer)
  }

  claim every name: Text {
    tuner.gain_beyond_curve(transfers, name) <= tuner.unheld_time(name)
  } by {
    cliffs_count_once(tuner, transfers, name)
  }

  rules.allowed_transfers_keep_the_rules(tuner.interval(), transfers)
}

proof fn allowed_transfer_is_priced(tuner: Tuner, earlier: [Transfer], transfer: Transfer) {
  require tuner.interval().allows(earlier, transfer.donor, transfer.receiver, appraisal.Offer {
    pages: transfer.pages,
    estimate: transfer.estimate,
  })

  claim tuner.prices(earlier, transfer) and tuner.sizes(earlier, transfer)
  claim transfer.estimate.gain > transfer.estimate.loss + transfer.estimate.cost
  claim transfer.estimate.cost == tuner.settings.cost(transfer.pages)

  prove if transfer.donor is some(name) { ledger.owed_by(tuner.ledger.transfers, name) == 0 }
}

proof fn priced_transfer_is_justified(tuner: Tuner, earlier: [Transfer], transfer: Transfer) {
  require tuner.prices(earlier, transfer)
  require transfer.estimate.gain > transfer.estimate.loss + transfer.estimate.cost
  require transfer.estimate.cost == tuner.settings.cost(transfer.pages)

  claim tuner.interval().justifies(earlier, transfer)
  claim tuner.repays_cliffs(earlier, transfer)

  gain = transfer.estimate.gain.micros() - tuner.interval().cliff_gain(earlier, transfer)
  prove tuner.curve_gain(earlier, transfer) is some(most)
    and tuner.latest_report(transfer.receiver) is some(more)
    and gain * more.probe <= most * more.probe
}

// The shares of a bid add up to no more than its cliffs' times.

proof fn cliffs_count_once(tuner: Tuner, transfers: [Transfer], name: Text) {
  require every at, transfer in transfers { tuner.prices(transfers[..at], transfer) }

  claim tuner.gain_beyond_curve(transfers, name) <= tuner.unheld_time(name)

  shares_add_up(tuner, transfers, name)
  if tuner.interval().bid(name) is some(bid) { prove bid.time <= tuner.unheld_time(name) }
}

proof fn shares_add_up(tuner: Tuner, transfers: [Transfer], name: Text) {
  require every at, transfer in transfers { tuner.prices(transfers[..at], transfer) }

  claim if tuner.interval().bid(name) is some(bid) {
    tuner.gain_beyond_curve(transfers, name) * bid.lacking
      <= bid.time * min(pages_to(transfers, name), bid.lacking)
  } else {
    tuner.gain_beyond_curve(transfers, name) <= 0
  }

  if transfers.last() is some(last) {
    earlier = transfers[..transfers.size - 1]
    shares_add_up(tuner, earlier, name)
    if last.receiver == name and tuner.interval().bid(name) is some(bid) {
      (before, after) =
        (tuner.gain_beyond_curve(earlier, name), tuner.gain_beyond_curve(transfers, name))
      counted = min(pages_to(earlier, name), bid.lacking)
      more = min(last.pages, tuner.interval().lacking(earlier, name))
      one_more_share(bid, before, after, counted, more)
    }
  }
}

proof fn one_more_share(bid: Bid, before: Int, after: Int, counted: Int, more: Int) {
  require before * bid.lacking <= bid.time * counted, more >= 0
  require after <= before + bid.share_down(more)

  claim after * bid.lacking <= bid.time * (counted + more)
}

// An account shows whether its consumer is waiting.

proof fn an_open_transfer_shows_in_its_accounts(tuner: Tuner) {
  claim every name, account in tuner.ledger.accounts {
    account.has_open_transfer() == tuner.is_in_transfer(name)
  }
}
