// The open transfers that haven't yet counted as receiving, for reversals. An offer may bring
// nothing, so it counts only once half of its pages have come.
import ./consumer { Consumer }
import ./ledger { Transfer, TransferId }

pub type Uncounted {
  // For each, whether the workload has changed in the interval of its proposal, or since.
  pub readonly has_new_workload: Map<TransferId, Bool> = Map(),
}

pub fn Uncounted.new() -> Uncounted { Uncounted {} }

// Takes an interval's new transfers. Those to a consumer that has refusals have counted already.
pub fn Uncounted.end_interval(
  edit self,
  proposed: [Transfer],
  consumers: Map<Text, Consumer>,
  workload_changed: Bool,
) {
  claim every id: TransferId {
    @has_new_workload.get(id)
      == if proposed.any(each => each.id == id and counts_later(each, consumers)) {
        some(workload_changed)
      } else {
        (old @has_new_workload).get(id).map(was_new => was_new or workload_changed)
      }
  }

  if workload_changed {
    for _, edit is_new in @has_new_workload { is_new = true }
  }

  for transfer in proposed {
    if counts_later(transfer, consumers) { @has_new_workload[transfer.id] = workload_changed }
  }
}

fn counts_later(transfer: Transfer, consumers: Map<Text, Consumer>) -> Bool {
  consumers.get(transfer.receiver) is some(receiver) and not receiver.has_refusals()
}

// Returns whether the workload has changed since that proposal, or none if it had counted already.
pub fn Uncounted.remove(edit self, id: TransferId) -> Bool? { @has_new_workload.swap_remove(id) }
