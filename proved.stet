// The package's rules as a user sees them, through a Tuner's own methods.
import ./tuner { TransferId, Tuner }

pub proof fn pages_add_up(memory: Tuner) {
  claim memory.names().sum(name => memory.pages(name) else 0) + memory.unassigned()
    == memory.total()
}

pub proof fn nobody_is_below_their_minimum(memory: Tuner, name: Text) {
  claim if memory.pages(name) is some(pages) {
    memory.minimum(name) is some(minimum) and pages >= minimum
  }
}

// However the confirmations are repeated or reordered, they move no more than the largest of them.
pub fn confirm_each(edit memory: Tuner, id: TransferId, confirmations: [Int], most: Size) -> Int {
  proved require every released in confirmations { released <= most }
  claim result <= most

  var moved = 0
  for released in confirmations {
    invariant if memory.transfer(id) is some(transfer) { moved <= transfer.released }

    moved += memory.confirm(id, released) catch _ { continue }
  }

  moved
}
