// The package's rules as a user sees them, through a Tuner's own methods.
import ./tuner { Refusal, Report, Transfer, TransferId, Tuner }

pub proof fn pages_add_up(memory: Tuner) {
  claim memory.names().sum(name => memory.pages(name) else 0) + memory.unassigned()
    == memory.total()
}

pub proof fn nobody_is_below_their_minimum(memory: Tuner, name: Text) {
  claim if memory.pages(name) is some(pages) {
    memory.minimum(name) is some(minimum) and pages >= minimum
  }
}

// However the confirmations are repeated or reordered, they move no more than the largest of them.
pub fn confirm_each(edit memory: Tuner, id: TransferId, confirmations: [Int], most: Size) -> Int {
  proved require every released in confirmations { released <= most }
  claim result <= most

  var moved = 0
  for released in confirmations {
    invariant if memory.transfer(id) is some(transfer) { moved <= transfer.released }

    moved += memory.confirm(id, released) catch _ { continue }
  }

  moved
}

// A consumer is never asked for all of its pages to save less time than it just said it would lose.
pub fn report_and_propose(edit memory: Tuner, name: Text, report: Report) -> List<Transfer>
    fails Refusal {
  claim if succeeds {
    every transfer in result {
      if transfer.donor == name and transfer.pages == (old memory).pages(name) {
        transfer.estimate.gain > report.lost + transfer.estimate.cost
      }
    }
  }

  memory.report(name, report)
  memory.propose()
}
