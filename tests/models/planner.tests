// Compares whole runs with a plain planner, which moves a page at a time. The proofs say that each
// transfer is fair and that none is left out, but not who goes first.
import random
import tuner { Cliff, Curve, Report, Settings, TransferId, Tuner }
import ../helpers { draw_minimum, pages_of, proposals, with_consumers }

data Bid { time: Duration, lacking: Int }

fn Bid.per_page(self) -> F64 { F64(@time.micros()) / F64(@lacking) }

// A consumer that reported. `most` and `fewest` are the sizes that its open transfers may leave it.
data Party {
  name: Text,
  curve: Curve,
  cliffs: List<Cliff>,
  most: Int,
  fewest: Int,
  minimum: Int,
  step: Int,
  may_give: Bool,
  may_climb: Bool,
  refused: List<TransferId>,  // Those closed below half, since it last gave half of a transfer.
  bid: Bid = Bid { time: 0s, lacking: 1 },  // All but the climber bid nothing.
  gave: Int = 0,
  got: Int = 0,
}

data Reading { size: Int, report: Report, cliffs: List<Cliff> }

fn Reading.lost_pages(self) -> Int {
  if @size == 0 { @report.probe } else { min(@size, @report.probe) }
}

fn Reading.is_over_twice(self, other: Reading) -> Bool {
  @report.saved * other.report.probe > other.report.saved * @report.probe * 2
    or @report.lost * other.lost_pages() > other.report.lost * @lost_pages() * 2
    or @cliffs.sum(cliff => cliff.time) > other.cliffs.sum(cliff => cliff.time) * 2
}

// Returns whether this reading is a change of workload.
fn update_baseline(edit baselines: Map<Text, Reading>, name: Text, reading: Reading) -> Bool {
  before = baselines.get(name)
  is_change = if before is some(was) {
    was.size == reading.size and (reading.is_over_twice(was) or was.is_over_twice(reading))
  } else {
    true
  }

  if is_change or before?.size != reading.size { baselines[name] = reading }
  is_change
}

data Climbs {
  offered: Map<Text, List<Int>> = Map(),  // The cliffs of a climber's offers, since it last gave.
  abandoned_by: List<Text> = [],          // Since the workload last changed.
}

// Takes the parties as an interval's plan leaves them.
fn Climbs.record(edit self, parties: [Party]) {
  for party in parties {
    edit offered = @offered.get_or_insert(party.name, [])
    if party.got > 0 and party.bid.time > 0s { offered.push(party.most + party.bid.lacking) }
    if party.gave > 0 {
      if party.most < (offered.last() else 0) { @abandoned_by.push(party.name) }
      offered.clear()
    }
  }
}

fn parties_of(
  memory: Tuner,
  readings: Map<Text, Reading>,
  resting: Set<Text>,
  refused: Map<Text, List<TransferId>>,
  climbs: Climbs,
) -> List<Party> {
  open = memory.open_transfers()
  unwilling = refused.keys().filter(name => refused[name].size >= 2)
  one_is_busy = unwilling.any(name => open.any(each => each.donor == name))
  memory.names().filter_map(name => {
    pages = try memory.pages(name)
    due = open.filter(each => each.receiver == name).sum(each => each.pages - each.released)
    owed = open.filter(each => each.donor == name).sum(each => each.pages - each.released)
    Party {
      name,
      curve: try memory.curve(name),
      cliffs: readings[name].cliffs,
      most: pages + due,
      fewest: pages - owed,
      minimum: try memory.minimum(name),
      step: try memory.step(name),
      may_give: owed == 0 and not resting.has(name) and not (one_is_busy and unwilling.has(name)),
      may_climb: climbs.abandoned_by.count(each => each == name) < 2,
      refused: refused.get(name) else [],
    }
  })
}

fn Party.held(self) -> List<Cliff> { @cliffs.filter(cliff => cliff.size <= @most) }

// Returns the time of the cliffs that giving this many more pages would cross.
fn Party.crossed(self, pages: Int) -> Duration {
  was_crossed = @held().filter(cliff => @gave > 0 and @fewest - @gave < cliff.size)
  @held()
    .filter(cliff => @fewest - @gave - pages < cliff.size and not was_crossed.has(cliff))
    .sum(cliff => cliff.time)
}

fn Party.page_gain(self, moved: Int) -> F64 {
  extra = if @got + moved < @bid.lacking { @bid.per_page() } else { 0.0 }
  @curve.next_page_gain(@most + @got + moved) + extra
}

fn Party.page_loss(self, moved: Int) -> F64 {
  @curve.last_page_loss(@fewest - @gave - moved) + @bid.per_page()
}

fn Party.gain(self, pages: Int) -> Duration {
  lacked = min(pages, max(@bid.lacking - @got, 0))
  @curve.gain(@most + @got, pages) + @bid.time * lacked / @bid.lacking
}

fn Party.loss(self, pages: Int) -> Duration {
  share = (@bid.time * pages).micros().ceil_div(@bid.lacking) * 1us
  @curve.loss(@fewest - @gave, pages) + share + @crossed(pages)
}

// With the small times and probes here, a difference below this is only rounding.
const tie = 1e-9

fn is_in_reach(
  bidder: Party,
  bid: Bid,
  parties: [Party],
  available: Int,
  settings: Settings,
) -> Bool {
  var prices = List.filled(available, 0.0)
  for other in parties {
    if other.name == bidder.name { continue }
    firm = other.held()
      .filter(cliff => cliff.time * bid.lacking >= bid.time * min(bidder.step, bid.lacking))
    for page in other.minimum + 1..=other.fewest {
      if firm.all(cliff => page > cliff.size) { prices.push(other.curve.last_page_loss(page)) }
    }
  }

  gain = bid.per_page() + bidder.curve.next_page_gain(bidder.most)
  prices.count(price => price + F64(settings.cost_per_page.micros()) + tie < gain) >= bid.lacking
}

// Returns the climber's position among the parties, and its bid.
fn plain_climb(parties: [Party], available: Int, settings: Settings) -> (Int, Bid)? {
  var bids = List<(Int, Bid)>()
  for at, party in parties {
    if not party.may_climb { continue }
    unheld = party.cliffs.filter(cliff => not party.held().has(cliff))
    for cliff in unheld {
      time = unheld.filter(lower => lower.size <= cliff.size).sum(lower => lower.time)
      bid = Bid { time, lacking: cliff.size - party.most }
      if is_in_reach(party, bid, parties, available, settings) { bids.push((at, bid)) }
    }
  }

  bids.min_by(((at, bid)) => (-bid.per_page(), parties[at].name[..], bid.lacking))
}

// Returns how many pages move, out of `room`. A donor of none stands for the unassigned pages.
fn plain_size(donor: Party?, receiver: Party, room: Int, settings: Settings) -> Int {
  var pages = 0
  while pages < room {
    loss = donor?.page_loss(pages) else 0.0
    margin = if receiver.bid.time > 0s { tie } else { 0.0 }
    if receiver.page_gain(pages) <= loss + F64(settings.cost_per_page.micros()) + margin { break }
    pages += 1
  }

  if pages == 0 { return 0 }

  var measured = min(room, receiver.curve.latest.probe)
  if donor is some(from) {
    measured = min(measured, from.curve.latest.probe)
    if from.curve.reported_size > 0 { measured = min(measured, from.curve.reported_size) }
  }

  for size in [pages, measured] {
    (gain, loss) = (receiver.gain(size), donor?.loss(size) else 0s)
    if gain > loss + settings.cost_per_page * size + settings.cost_per_transfer { return size }
  }

  0
}

// Tries each of the donor's held cliffs as a further minimum, and then the real one alone.
fn size_between(donor: Party, receiver: Party, settings: Settings) -> Int {
  steps = min(donor.step - donor.gave, receiver.step - receiver.got)
  for floor in donor.held().map(cliff => cliff.size).sorted().reversed() + [0] {
    spare = donor.fewest - donor.gave - max(floor, donor.minimum)
    pages = plain_size(donor, receiver, min(spare, steps), settings)
    if pages > 0 { return pages }
  }

  0
}

fn describe_move(donor: Party?, receiver: Party, pages: Int) -> Text {
  (from, loss) = (donor?.name else "unassigned", donor?.loss(pages) else 0s)
  "{pages} {from}>{receiver.name} +{receiver.gain(pages)} -{loss}"
}

// Describes the transfers that should be proposed. Those who tie go in the order of `names()`.
fn plain_plan(
  take parties: List<Party>,
  unassigned: Int,
  settings: Settings,
  edit climbs: Climbs,
) -> Text {
  var available = unassigned
  var moves = List<Text>()
  if plain_climb(parties, available, settings) is some((at, bid)) { parties[at].bid = bid }

  all = List.filled_by(parties.size, at => at)
  receivers = all.sorted_by(at => -parties[at].page_gain(0))
  willing = all.filter(at => parties[at].refused.size < 2).sorted_by(at => parties[at].page_loss(0))
  unwilling = all.filter(at => parties[at].refused.size >= 2)
  donors = willing.filter(at => parties[at].crossed(1) == 0s)
    + willing.filter(at => parties[at].crossed(1) > 0s)
    + unwilling.sorted_by(at => Int(parties[at].refused.last() else panic("it has two")))
  for to in receivers {
    if parties[to].gave > 0 { continue }
    free = plain_size(none, parties[to], min(parties[to].step, available), settings)
    if free > 0 { moves.push(describe_move(none, parties[to], free)) }
    available -= free
    parties[to].got += free

    for from in donors {
      (donor, receiver) = (parties[from], parties[to])
      if from == to or not donor.may_give or donor.got > 0 { continue }
      pages = size_between(donor, receiver, settings)
      if pages > 0 { moves.push(describe_move(donor, receiver, pages)) }
      parties[from].gave += pages
      parties[to].got += pages
    }
  }

  climbs.record(parties)
  moves.join(", ")
}

// Most are near the consumer's size, and their round numbers make ties likely.
fn draw_cliffs(edit rng: random.Rng, pages: Int) -> List<Cliff> {
  sizes = List.filled_by(rng.below(4), _ => pages + (rng.below(9) - 4) * [1, 10, 60][rng.below(3)])
  Set.of(sizes)
    .keys()
    .filter(size => size > 0)
    .map(size => Cliff { size, time: (1 + rng.below(4)) * [1ms, 10ms, 60ms][rng.below(3)] })
}

test "the neediest are served first, by the least needy, as a plain planner has it" (seed: u16) {
  var rng = random.new(seed)
  (has_cliffs, is_steady) = each((false, false), (true, false), (true, true))
  minimums_change = each(false, true)
  settings = Settings {
    cost_per_transfer: rng.below(3) * 1ms,
    cost_per_page: rng.below(3) * 40us,
    max_step: 30,
  }

  var memory = with_consumers(
    520,
    [("a", 200, 150), ("b", 100, 0), ("c", 100, 90), ("d", 40, 0), ("e", 5, 0), ("f", 0, 0)],
    settings,
  )
  var last_closed = Map<Text, Int>(), refused = Map<Text, List<TransferId>>(), proposed = 0
  var readings = Map<Text, Reading>(), baselines = Map<Text, Reading>(), climbs = Climbs {}
  intervals = if is_steady { 60 } else { 30 }
  for now in 0..intervals {
    var workload_changed = false
    for name in memory.names() {
      if rng.below(6) == 0 { continue }
      pages = pages_of(memory, name)

      // A steady consumer seldom changes its report at one size, so abandoned climbs can add up.
      if not is_steady or readings.get(name)?.size != pages or rng.below(100) == 0 {
        saved = rng.below(9000) * 1us
        report = Report { probe: 5 + rng.below(20), saved, lost: saved + rng.below(2000) * 1us }
        cliffs: List<Cliff> = if has_cliffs { draw_cliffs(edit rng, pages) } else { [] }
        readings[name] = Reading { size: pages, report, cliffs }
      }

      memory.report(name, readings[name].report, readings[name].cliffs)
      if update_baseline(edit baselines, name, readings[name]) { workload_changed = true }
    }

    // Donors are quick, slow or unwilling, and answer between the reports and the proposals.
    for transfer in memory.open_transfers() {
      released = [0, rng.below(transfer.pages), transfer.pages][rng.below(3)]
      moved = memory.confirm(transfer.id, released)
      is_closed = released < transfer.pages and rng.below(2) == 0
      if is_closed { memory.close(transfer.id) }

      name = transfer.donor else continue
      given = transfer.released + moved
      kept = transfer.pages - given
      if moved > 0 and given >= kept { refused[name] = [] }
      if is_closed { last_closed[name] = now }
      if is_closed and given < kept { refused.get_or_insert(name, []).push(transfer.id) }
    }

    for name in memory.names() {
      if minimums_change and rng.below(3) == 0 { draw_minimum(edit memory, name, edit rng) }
    }

    resting = Set.of(last_closed.keys().filter(name => now - last_closed[name] < 3))
    parties = parties_of(memory, readings, resting, refused, climbs)
    expected = plain_plan(parties, memory.available(), settings, edit climbs)
    if workload_changed { climbs.abandoned_by.clear() }
    expect proposals(edit memory) == expected
    if expected != "" { proposed += 1 }
  }

  expect proposed > 0
}
