// The package's rules as a user sees them, through a Tuner's own methods.
import ./src/appraisal
import ./tuner {
  Direction, Refusal, Report, Transfer, TransferId, Tuner, outstanding_from, pages_from, pages_to,
}

pub proof fn pages_add_up(memory: Tuner) {
  claim memory.names().sum(name => memory.pages(name) else 0) + memory.unassigned()
    == memory.total()
}

pub proof fn nobody_is_below_their_minimum(memory: Tuner, name: Text) {
  claim if memory.pages(name) is some(pages) {
    memory.minimum(name) is some(minimum) and pages >= minimum
  }
}

pub proof fn open_transfers_leave_the_minimum(memory: Tuner, name: Text) {
  claim if memory.pages(name) is some(pages) {
    memory.minimum(name) is some(minimum)
      and pages - outstanding_from(memory.open_transfers(), name) >= minimum
  }
}

pub proof fn available_pages_are_those_not_on_offer(memory: Tuner) {
  claim memory.available() == memory.unassigned() - outstanding_from(memory.open_transfers(), none)
}

// However the confirmations are repeated or reordered, they move no more than the largest of them.
pub fn confirm_each(edit memory: Tuner, id: TransferId, confirmations: [Int], most: Size) -> Int {
  proved require every released in confirmations { released <= most }
  claim result <= most

  var moved = 0
  for released in confirmations {
    invariant if memory.transfer(id) is some(transfer) { moved <= transfer.released }

    moved += memory.confirm(id, released) catch _ { continue }
  }

  moved
}

// A consumer is never asked for all of its pages to save less time than it just said it would lose.
pub fn report_and_propose(edit memory: Tuner, name: Text, report: Report) -> List<Transfer>
    fails Refusal {
  claim if succeeds {
    every transfer in result {
      if transfer.donor == name and transfer.pages == (old memory).pages(name) {
        transfer.estimate.gain > report.lost + transfer.estimate.cost
      }
    }
  }

  memory.report(name, report)
  memory.propose()
}

pub proof fn no_step_is_above_the_largest(memory: Tuner, name: Text) {
  claim if memory.step(name) is some(step) { 1 <= step <= memory.largest_step() }
}

// What an application does in one interval, before it asks for proposals.
pub type Event =
  | report(Text, Report)
  | set_minimum(Text, Int)
  | confirm(TransferId, Int)
  | close(TransferId)

// Returns those for whom a confirmation counted as receiving.
fn play(edit memory: Tuner, events: [Event]) -> Set<Text> {
  claim every name: Text { has_played(memory, old memory, name, result.has(name)) }

  var receivers = Set<Text>()
  for event in events {
    invariant every name: Text { has_played(memory, old memory, name, receivers.has(name)) }

    if apply(edit memory, event) is some(name) { receivers.add(name) }
  }

  receivers
}

// Returns the receiver, if this is a confirmation that counts as receiving.
fn apply(edit memory: Tuner, event: Event) -> Text? {
  claim every name: Text { has_played(memory, old memory, name, result == name) }

  match event {
    :report(name, report) => memory.report(name, report) catch _ {}
    :set_minimum(name, minimum) => memory.set_minimum(name, minimum) catch _ {}
    :close(id) => memory.close(id) catch _ {}
    :confirm(id, released) => {
      asked = try memory.transfer(id)
      counts = 2 * i128(released) >= asked.pages and memory.uncounted_offer(id) is not none
      _ = memory.confirm(id, released) catch _ { return none }
      if counts { return asked.receiver }
    }
  }

  none
}

// What the calls between two proposals do to a consumer. They never cut a rest short, and change a
// step only by a confirmation that counts as receiving.
spec fn has_played(now: Tuner, before: Tuner, name: Text, has_received: Bool) -> Bool {
  (now.step(name) is none) == (before.step(name) is none)
    and (now.rest(name) else 0) >= min(before.rest(name) else 0, 3)
    and (if has_only_recent_offers(before, name) { has_only_recent_offers(now, name) })
    and if has_received {
      now.has_received(before, name, false)
        or (now.has_received(before, name, true) and not has_only_recent_offers(before, name))
    } else {
      now.has_step_of(before, name)
    }
}

// Whether each transfer to the consumer that has yet to count was proposed after the last change of
// workload.
pub spec fn has_only_recent_offers(memory: Tuner, name: Text) -> Bool {
  every id: TransferId {
    if memory.transfer(id)?.receiver == name {
      memory.uncounted_offer(id)?.has_new_workload != true
    }
  }
}

// An interval, as it was for one consumer.
pub data Played {
  has_received: Bool,  // Whether a confirmation counted as receiving, before the proposals.
  has_refusals: Bool,
  transfers: List<Transfer>,
}

// For as long as a consumer is proposed to give and receive by turns, and each offer counts before
// its next turn, the most that it can move is halved in each interval, down to a page. The first
// reversal can come in the second interval.
pub fn play_intervals(edit memory: Tuner, name: Text, intervals: [List<Event>]) -> List<Played> {
  proved require memory.step(name) is not none
  claim result.size == intervals.size
  claim if swings(result, name) { shrinks(result, name, memory.largest_step()) }

  spec largest = memory.largest_step()
  var played = List<Played>()
  for at, events in intervals {
    invariant played.size == at and memory.largest_step() == largest
    invariant memory.step(name) is not none
    invariant if at > 0 {
      not (played[at - 1].is_asked(name) and played[at - 1].is_offered(name))
        and if played[at - 1].turn(name) is some(direction) {
          memory.last_direction(name) == direction
        }
    }

    // A reversal that has yet to count hasn't halved the step.
    invariant if swings(played, name) {
      is_waiting =
        at > 0 and played[at - 1].is_offered(name) and memory.last_direction(name) == :shrinking
      shrinks(played, name, largest)
        and (memory.step(name) else 0) <= halved(largest, if is_waiting { at - 2 } else { at - 1 })
    }

    has_received = play(edit memory, events).has(name)
    has_refusals = memory.has_refusals(name)
    next = Played { has_received, has_refusals, transfers: memory.propose() }
    prove if swings(played + [next], name) { swings(played, name) }
    played.push(next)
  }

  played
}

pub spec fn shrinks(intervals: [Played], name: Text, largest: Int) -> Bool {
  every i, interval in intervals { moved(interval.transfers, name) <= halved(largest, i - 1) }
}

pub spec fn moved(transfers: [Transfer], name: Text) -> Int {
  pages_from(transfers, name) + pages_to(transfers, name)
}

pub spec fn Played.is_asked(self, name: Text) -> Bool { pages_from(@transfers, name) > 0 }

pub spec fn Played.is_offered(self, name: Text) -> Bool { pages_to(@transfers, name) > 0 }

// Returns the direction in which the proposals count at once, or none if they don't.
pub spec fn Played.turn(self, name: Text) -> Direction? {
  if @is_asked(name) {
    :shrinking
  } else if @is_offered(name) and @has_refusals {
    :growing
  } else {
    none
  }
}

// Whether the consumer gives in one of each two intervals in a row, and is offered pages in the
// other, which count as received before it gives again.
pub spec fn swings(intervals: [Played], name: Text) -> Bool {
  every i in 1..intervals.size {
    (first, second) = (intervals[i - 1], intervals[i])
    (first.is_asked(name) and second.is_offered(name))
      or (first.is_offered(name)
        and (first.has_refusals or second.has_received)
        and second.is_asked(name))
  }
}

pub spec fn halved(pages: Int, times: Int) -> Int {
  if times <= 0 { pages } else { max(halved(pages, times - 1) / 2, 1) }
}

// While the workload doesn't change, a consumer that gives and receives by turns has its step
// halved at each turn after its first, down to a page, however many intervals and fruitless offers
// lie between them. This stops at the first interval in which the workload does change.
pub fn play_steady_intervals(
  edit memory: Tuner,
  name: Text,
  intervals: [List<Event>],
) -> List<Played> {
  proved require memory.step(name) is not none
  claim result.size == intervals.size or memory.workload_changes()
  claim if has_only_recent_offers(old memory, name) and takes_turns(result, name) {
    memory.step(name) is some(step)
      and step <= halved(memory.largest_step(), turns(result, name) - 1)
  }

  var played = List<Played>()
  for at, events in intervals {
    invariant played.size == at and memory.step(name) is not none
    invariant if last_turn(played, name) is some(direction) {
      memory.last_direction(name) == direction
    }

    invariant if has_only_recent_offers(old memory, name) and takes_turns(played, name) {
      has_only_recent_offers(memory, name)
        and (memory.step(name) else 0) <= halved(memory.largest_step(), turns(played, name) - 1)
        and if turns(played, name) > 1 { not memory.has_new_workload(name) }
    }

    has_received = play(edit memory, events).has(name)
    if memory.workload_changes() { break }
    has_refusals = memory.has_refusals(name)
    spec before = memory
    transfers = memory.propose()
    prove every id: TransferId {
      if memory.uncounted_offer(id)?.has_new_workload == true {
        before.uncounted_offer(id)?.has_new_workload == true
          and memory.transfer(id) == before.transfer(id)
      }
    }

    played.push(Played { has_received, has_refusals, transfers })
  }

  played
}

// Returns how many turns have counted. Confirmations with no gift between them are one turn.
pub spec fn turns(intervals: [Played], name: Text) -> Int {
  claim result >= 0 and (result == 0) == (last_turn(intervals, name) is none)

  last = intervals.last() else return 0
  earlier = intervals[..intervals.size - 1]
  turns(earlier, name)
    + (if last.has_received and last_turn(earlier, name) != :growing { 1 } else { 0 })
    + if last.turn(name) is none { 0 } else { 1 }
}

// Returns the direction of the last of those, or none if there wasn't one.
pub spec fn last_turn(intervals: [Played], name: Text) -> Direction? {
  last = try intervals.last()
  last.turn(name)
    else if last.has_received {
      some(Direction.growing)
    } else {
      last_turn(intervals[..intervals.size - 1], name)
    }
}

// Whether each of the consumer's transfers is proposed the other way from its last turn.
pub spec fn takes_turns(intervals: [Played], name: Text) -> Bool {
  last = intervals.last() else return true
  earlier = intervals[..intervals.size - 1]
  before = if last.has_received { some(Direction.growing) } else { last_turn(earlier, name) }
  proposed: Direction = if last.is_offered(name) { :growing } else { :shrinking }
  takes_turns(earlier, name) and if moved(last.transfers, name) > 0 { before != proposed }
}

// A donor whose transfer is closed isn't asked in the next three intervals, whatever it reports.
pub fn close_and_play(
  edit memory: Tuner,
  id: TransferId,
  intervals: [List<Event>; 3],
) -> List<Transfer> fails Refusal {
  claim if succeeds and (old memory).transfer(id) is some(closed) and closed.donor is some(name) {
    every transfer in result { transfer.donor != name }
  }

  spec donor = memory.transfer(id)?.donor
  memory.close(id)
  var proposed = List<Transfer>()
  for at, events in intervals {
    invariant if donor is some(name) {
      memory.rest(name) is some(rest)
        and rest >= 3 - at
        and every transfer in proposed { transfer.donor != name }
    }

    _ = play(edit memory, events)
    proposed += memory.propose()
  }

  proposed
}

// A move that's clearly worth making is proposed in full, unless another transfer takes one of its
// two parties first.
pub fn propose_clear_move(
  edit memory: Tuner,
  donor: Text?,
  receiver: Text,
  _most_loss: Int,
  _least_gain: Int,
) -> List<Transfer> {
  claim if is_clearly_worth_it(old memory, donor, receiver, _most_loss, _least_gain) {
    result.find_where(transfer => involves(transfer, donor, receiver)) is some(at)
      and if result[at].donor == donor and result[at].receiver == receiver {
        result[at].pages == room_for(old memory, donor, receiver)
      }
  }

  claim (old memory).justifies(result)
  claim every at, transfer in result { (old memory).sizes(result[..at], transfer) }

  transfers = memory.propose()
  spec first =
    transfers.find_where(transfer => involves(transfer, donor, receiver)) else transfers.size
  proof if is_clearly_worth_it(old memory, donor, receiver, _most_loss, _least_gain) {
    prove every at in 0..=first {
      (old memory).is_worth_moving(transfers[..at], donor, receiver)
    } by {
      others_leave_it_clear(old memory, transfers[..at], donor, receiver, _most_loss, _least_gain)
    }

    others_leave_it_clear(old memory, transfers[..first], donor, receiver, _most_loss, _least_gain)
  }

  transfers
}

// However small a consumer is, it gives up the pages that are clearly worth more to the only other
// one. Its own are priced at its reported loss divided by the pages that it had, and no higher.
pub fn propose_between_two(
  edit memory: Tuner,
  small: Text,
  other: Text,
  most_loss: Int,
  least_gain: Int,
) -> List<Transfer> {
  spec before = old memory
  spec are_alone = before.available() == 0 and every name: Text {
    if before.pages(name) is not none { name == small or name == other }
  }

  spec has_enough = before.latest_report(small)?.saved == 0s

  claim if are_alone
      and has_enough
      and is_clearly_worth_it(before, small, other, most_loss, least_gain) {
    result.first() is some(transfer)
      and transfer.donor == small
      and transfer.receiver == other
      and transfer.pages == room_for(before, small, other)
  }

  transfers = propose_clear_move(edit memory, small, other, most_loss, least_gain)
  proof if are_alone
      and has_enough
      and not before.is_climbing(small)
      and transfers.first() is some(transfer) {
    first_transfer_is_to_the_other(before, transfer, small, other)
  }

  transfers
}

pub spec fn involves(transfer: Transfer, donor: Text?, receiver: Text) -> Bool {
  transfer.donor == donor
    or transfer.donor == receiver
    or transfer.receiver == donor
    or transfer.receiver == receiver
}

// Returns the most pages that the steps and the donor's minimum let move in one interval.
pub spec fn room_for(memory: Tuner, donor: Text?, receiver: Text) -> Int {
  wanted = memory.step(receiver) else 0
  name = donor else return min(wanted, memory.available())
  spare = (memory.pages(name) else 0) - (memory.minimum(name) else 0)
  min(wanted, min(memory.step(name) else 0, spare))
}

// Whether each page that there's room for is worth at least `least_gain` microseconds to the
// receiver and at most `most_loss` to the donor, by their latest reports and by their fitted lines,
// and the difference more than pays for the move. The donor isn't climbing, and holds no cliff in
// those pages.
pub spec fn is_clearly_worth_it(
  memory: Tuner,
  donor: Text?,
  receiver: Text,
  most_loss: Int,
  least_gain: Int,
) -> Bool {
  opaque

  pages = room_for(memory, donor, receiver)
  more = memory.curve(receiver) else return false
  settings = memory.settings()
  0 < pages <= 1 << 56
    and donor != receiver
    and (least_gain - most_loss - settings.cost_per_page.micros()) * pages
      > settings.cost_per_transfer.micros()
    and more.gains_at_least(
      least_gain,
      (memory.pages(receiver) else 0) + memory.due_to(receiver),
      pages,
    )
    and if donor is some(name) {
      memory.rest(name) == 0
        and not memory.is_giving(name)
        and not memory.waits_in_line(name)
        and memory.curve(name) is some(less)
        and less.loses_at_most(most_loss, memory.pages(name) else 0, pages)
        and not memory.is_climbing(name)
        and every cliff in memory.cliffs(name) {
          had = memory.pages(name) else 0
          not had - pages < cliff.size <= had + memory.due_to(name)
        }
    } else {
      most_loss == 0
    }
}

proof fn others_leave_it_clear(
  memory: Tuner,
  earlier: [Transfer],
  donor: Text?,
  receiver: Text,
  most_loss: Int,
  least_gain: Int,
) {
  require is_clearly_worth_it(memory, donor, receiver, most_loss, least_gain)
  require every transfer in earlier { not involves(transfer, donor, receiver) }

  claim memory.is_worth_moving(earlier, donor, receiver)
  claim every next: Transfer {
    if next.donor == donor and next.receiver == receiver and memory.sizes(earlier, next) {
      next.pages == room_for(memory, donor, receiver)
    }
  }

  prove pages_from(earlier, donor) == 0
    and pages_from(earlier, receiver) == 0
    and pages_to(earlier, receiver) == 0
  prove if donor is some(name) { pages_to(earlier, name) == 0 }
  prove memory.choice(earlier, donor, receiver)?.limit == room_for(memory, donor, receiver)

  if memory.choice(earlier, donor, receiver) is some(choice) {
    appraisal.a_clear_choice_moves_every_page(choice, most_loss, least_gain, memory.settings())
  }
}

proof fn first_transfer_is_to_the_other(memory: Tuner, first: Transfer, small: Text, other: Text) {
  require memory.sizes([], first), memory.justifies([first])
  require memory.available() == 0, memory.latest_report(small)?.saved == 0s
  require not memory.is_climbing(small)
  require every name: Text {
    if memory.pages(name) is not none { name == small or name == other }
  }

  claim first.donor == small and first.receiver == other

  prove memory.choice([], first.donor, first.receiver) is not none
  prove first.donor is some(name) and memory.pages(name) is not none and name != first.receiver
  prove memory.pages(first.receiver) is not none
  prove first.receiver != small
}
