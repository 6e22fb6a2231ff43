// Remembers the open transfers that have yet to count as receiving, for reversals.
import ./consumer { Consumer }
import ./ledger { Transfer, TransferId }

pub data UncountedOffer {
  has_new_workload: Bool,  // Whether that has changed in the interval of the proposal, or since.
}

pub type Uncounted { pub readonly offers: Map<TransferId, UncountedOffer> = Map() }

pub fn Uncounted.new() -> Uncounted { Uncounted {} }

// Takes an interval's new transfers, and keeps those that didn't count at their proposal.
pub fn Uncounted.end_interval(
  edit self,
  proposed: [Transfer],
  consumers: Map<Text, Consumer>,
  workload_changed: Bool,
) {
  claim every id: TransferId {
    is_new = proposed.any(
      each => each.id == id and consumers.get(each.receiver)?.receiving_counts() == :at_half
    )
    @offers.get(id)?.has_new_workload
      == if is_new {
        some(workload_changed)
      } else {
        (old @offers).get(id).map(offer => offer.has_new_workload or workload_changed)
      }
  }

  if workload_changed {
    for _, edit offer in @offers { offer.has_new_workload = true }
  }

  for transfer in proposed {
    if consumers.get(transfer.receiver)?.receiving_counts() == :at_half {
      @offers[transfer.id] = UncountedOffer { has_new_workload: workload_changed }
    }
  }
}

// Forgets an offer and returns it, or returns none if it had counted already.
pub fn Uncounted.remove(edit self, id: TransferId) -> UncountedOffer? { @offers.swap_remove(id) }
