// Simulates consumers that release their pages late, in part or not at all.
import tuner { Report, Settings, Transfer, TransferId, Tuner }
import ./helpers { stop_at }

// How much of each transfer a donor releases. A percentage is rounded down.
pub type Release = everything | nothing | one_page | percent(Int)

fn Release.pages(self, asked: Int) -> Int {
  match self {
    :everything => asked
    :nothing => 0
    :one_page => 1
    :percent(share) => asked * share / 100
  }
}

pub data Member {
  name: Text,
  pages: Int,       // Those that it starts with.
  report: Report?,  // It makes this one in every interval, or is silent if there's none.
  releases: Release = :everything,
  // It has released that, and the transfer ends, this many intervals after it's asked.
  late: Int = 0,
  is_gradual: Bool = false,  // Whether it releases a share in each interval until then.
}

// A test may change a member's report or conduct between intervals.
pub type Run {
  pub readonly memory: Tuner,
  pub members: Map<Text, Member>,
  now: Int = 0,
  asked_at: Map<TransferId, Int> = Map(),
  // The pages of the transfers that have ended, by donor and receiver.
  pub readonly given: Map<(Text, Text), Int> = Map(),
}

// Adds the members in this order, which settles ties.
pub fn Run.new(members: [Member], settings: Settings = Settings {}, unassigned: Int = 0) -> Run {
  var memory = Tuner.new(members.sum(member => member.pages) + unassigned, settings)
  for member in members { memory.add(member.name, member.pages) }
  Run { memory, members: Map.of(members, member => (member.name, member)) }
}

pub fn Run.play(edit self, intervals: Int) {
  for _ in 0..intervals {
    @now += 1
    for name, member in @members { @memory.report(name, member.report else continue) }
    for transfer in @memory.propose() { @asked_at[transfer.id] = @now }
    for transfer in @memory.open_transfers() { @answer(transfer) }
  }
}

fn Run.answer(edit self, transfer: Transfer) {
  name = transfer.donor else return stop_at(edit @memory, transfer, transfer.pages)
  donor = @members[name]
  pages = donor.releases.pages(transfer.pages)
  waited = @now - @asked_at[transfer.id]
  if waited >= donor.late {
    stop_at(edit @memory, transfer, pages)
    @given.get_or_insert((name, transfer.receiver), 0) += pages
  } else if donor.is_gradual {
    _ = @memory.confirm(transfer.id, pages * (waited + 1) / (donor.late + 1))
  }
}
