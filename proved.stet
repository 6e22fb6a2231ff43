// The package's rules as a user sees them, through a Tuner's own methods.
import ./tuner { Refusal, Report, Transfer, TransferId, Tuner, pages_from, pages_to }

pub proof fn pages_add_up(memory: Tuner) {
  claim memory.names().sum(name => memory.pages(name) else 0) + memory.unassigned()
    == memory.total()
}

pub proof fn nobody_is_below_their_minimum(memory: Tuner, name: Text) {
  claim if memory.pages(name) is some(pages) {
    memory.minimum(name) is some(minimum) and pages >= minimum
  }
}

// However the confirmations are repeated or reordered, they move no more than the largest of them.
pub fn confirm_each(edit memory: Tuner, id: TransferId, confirmations: [Int], most: Size) -> Int {
  proved require every released in confirmations { released <= most }
  claim result <= most

  var moved = 0
  for released in confirmations {
    invariant if memory.transfer(id) is some(transfer) { moved <= transfer.released }

    moved += memory.confirm(id, released) catch _ { continue }
  }

  moved
}

// A consumer is never asked for all of its pages to save less time than it just said it would lose.
pub fn report_and_propose(edit memory: Tuner, name: Text, report: Report) -> List<Transfer>
    fails Refusal {
  claim if succeeds {
    every transfer in result {
      if transfer.donor == name and transfer.pages == (old memory).pages(name) {
        transfer.estimate.gain > report.lost + transfer.estimate.cost
      }
    }
  }

  memory.report(name, report)
  memory.propose()
}

pub proof fn no_step_is_above_the_largest(memory: Tuner, name: Text) {
  claim if memory.step(name) is some(step) { 1 <= step <= memory.largest_step() }
}

// What an application does in one interval, before it asks for proposals.
pub type Event = report(Text, Report) | confirm(TransferId, Int) | close(TransferId)

fn play(edit memory: Tuner, events: [Event]) {
  claim memory.keeps_steps_of(old memory)
  claim every name: Text {
    if (old memory).rest(name) is some(before) {
      memory.rest(name) is some(now) and now >= min(before, 3)
    }
  }

  claim every name: Text {
    (memory.step(name) is none) == ((old memory).step(name) is none)
  }

  for event in events {
    invariant memory.keeps_steps_of(old memory)
    invariant every name: Text {
      if (old memory).rest(name) is some(before) {
        memory.rest(name) is some(now) and now >= min(before, 3)
      }
    }

    invariant every name: Text {
      (memory.step(name) is none) == ((old memory).step(name) is none)
    }

    match event {
      :report(name, report) => memory.report(name, report) catch _ {}
      :confirm(id, released) => _ = memory.confirm(id, released) catch _ { 0 }
      :close(id) => memory.close(id) catch _ {}
    }
  }
}

// For as long as a consumer is proposed to give and receive by turns, the most that it can move is
// halved in each interval, down to a page. The first reversal can come in the second interval.
pub fn play_intervals(
  edit memory: Tuner,
  name: Text,
  intervals: [List<Event>],
) -> List<List<Transfer>> {
  proved require memory.step(name) is not none
  claim result.size == intervals.size
  claim if swings(result, name) { shrinks(result, name, memory.largest_step()) }

  spec largest = memory.largest_step()
  var proposed = List<List<Transfer>>()
  for at, events in intervals {
    invariant proposed.size == at and memory.largest_step() == largest
    invariant memory.step(name) is not none
    invariant if at > 0 and moved(proposed[at - 1], name) > 0 {
      memory.last_received(name) == (pages_to(proposed[at - 1], name) > 0)
        and (pages_to(proposed[at - 1], name) == 0 or pages_from(proposed[at - 1], name) == 0)
    }

    invariant if swings(proposed, name) {
      shrinks(proposed, name, largest) and (memory.step(name) else 0) <= halved(largest, at - 1)
    }

    play(edit memory, events)
    transfers = memory.propose()
    prove if swings(proposed + [transfers], name) { swings(proposed, name) }
    proposed.push(transfers)
  }

  proposed
}

pub spec fn shrinks(intervals: [List<Transfer>], name: Text, largest: Int) -> Bool {
  every i, transfers in intervals { moved(transfers, name) <= halved(largest, i - 1) }
}

pub spec fn moved(transfers: [Transfer], name: Text) -> Int {
  pages_from(transfers, name) + pages_to(transfers, name)
}

// Whether the consumer gives in one of each two intervals in a row, and receives in the other.
pub spec fn swings(intervals: [List<Transfer>], name: Text) -> Bool {
  every i in 1..intervals.size {
    (pages_from(intervals[i - 1], name) > 0 and pages_to(intervals[i], name) > 0)
      or (pages_to(intervals[i - 1], name) > 0 and pages_from(intervals[i], name) > 0)
  }
}

pub spec fn halved(pages: Int, times: Int) -> Int {
  if times <= 0 { pages } else { max(halved(pages, times - 1) / 2, 1) }
}

// A donor whose transfer is closed isn't asked in the next three intervals, whatever it reports.
pub fn close_and_play(
  edit memory: Tuner,
  id: TransferId,
  intervals: [List<Event>; 3],
) -> List<Transfer> fails Refusal {
  claim if succeeds and (old memory).transfer(id) is some(closed) and closed.donor is some(name) {
    every transfer in result { transfer.donor != name }
  }

  spec donor = memory.transfer(id)?.donor
  memory.close(id)
  var proposed = List<Transfer>()
  for at, events in intervals {
    invariant if donor is some(name) {
      memory.rest(name) is some(rest)
        and rest >= 3 - at
        and every transfer in proposed { transfer.donor != name }
    }

    play(edit memory, events)
    proposed += memory.propose()
  }

  proposed
}
