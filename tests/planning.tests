// Compares whole runs with a plain planner, which moves a page at a time. The proofs say that each
// transfer is fair and that none is left out, but not who goes first.
import random
import tuner { Curve, Report, Settings, TransferId, Tuner }
import ./helpers { describe, report_worth, with_consumers }

// A consumer that reported. `most` and `fewest` are the sizes that its open transfers may leave it.
data Party {
  name: Text,
  curve: Curve,
  most: Int,
  fewest: Int,
  minimum: Int,
  step: Int,
  may_give: Bool,
  refused: List<TransferId>,  // Those closed below half, since it last gave half of a transfer.
  gave: Int = 0,
  got: Int = 0,
}

fn parties_of(
  memory: Tuner,
  resting: Set<Text>,
  refused: Map<Text, List<TransferId>>,
) -> List<Party> {
  open = memory.open_transfers()
  memory.names().filter_map(name => {
    pages = try memory.pages(name)
    due = open.filter(each => each.receiver == name).sum(each => each.pages - each.released)
    owed = open.filter(each => each.donor == name).sum(each => each.pages - each.released)
    Party {
      name,
      curve: try memory.curve(name),
      most: pages + due,
      fewest: pages - owed,
      minimum: try memory.minimum(name),
      step: try memory.step(name),
      may_give: owed == 0 and not resting.has(name),
      refused: refused.get(name) else [],
    }
  })
}

// Returns how many pages move, out of `room`. A donor of none stands for the unassigned pages.
fn plain_size(donor: Party?, receiver: Party, room: Int, settings: Settings) -> Int {
  var pages = 0
  while pages < room {
    loss = if donor is some(from) {
      from.curve.last_page_loss(from.fewest - from.gave - pages)
    } else {
      0.0
    }

    gain = receiver.curve.next_page_gain(receiver.most + receiver.got + pages)
    if gain <= loss + F64(settings.cost_per_page.micros()) { break }
    pages += 1
  }

  if pages == 0 { return 0 }

  var measured = min(room, receiver.curve.latest.probe)
  if donor is some(from) {
    measured = min(measured, from.curve.latest.probe)
    if from.curve.reported_size > 0 { measured = min(measured, from.curve.reported_size) }
  }

  for size in [pages, measured] {
    gain = receiver.curve.gain(receiver.most + receiver.got, size)
    loss = if donor is some(from) { from.curve.loss(from.fewest - from.gave, size) } else { 0s }
    if gain > loss + settings.cost_per_page * size + settings.cost_per_transfer { return size }
  }

  0
}

// Describes the transfers that should be proposed. Those who tie go in the order of `names()`.
fn plain_plan(
  memory: Tuner,
  resting: Set<Text>,
  refused: Map<Text, List<TransferId>>,
  settings: Settings,
) -> Text {
  var parties = parties_of(memory, resting, refused)
  var available = memory.available()
  var moves = List<Text>()
  all = List.filled_by(parties.size, at => at)
  receivers = all.sorted_by(at => -parties[at].curve.next_page_gain(parties[at].most))
  willing = all.filter(at => parties[at].refused.size < 2)
  unwilling = all.filter(at => parties[at].refused.size >= 2)
  donors = willing.sorted_by(at => parties[at].curve.last_page_loss(parties[at].fewest))
    + unwilling.sorted_by(at => Int(parties[at].refused.last() else panic("it has two")))
  for to in receivers {
    if parties[to].gave > 0 { continue }
    free = plain_size(none, parties[to], min(parties[to].step, available), settings)
    if free > 0 { moves.push("{free} unassigned>{parties[to].name}") }
    available -= free
    parties[to].got += free

    for from in donors {
      (donor, receiver) = (parties[from], parties[to])
      if from == to or not donor.may_give or donor.got > 0 { continue }
      spare = min(donor.step, donor.fewest - donor.minimum) - donor.gave
      pages = plain_size(donor, receiver, min(spare, receiver.step - receiver.got), settings)
      if pages > 0 { moves.push("{pages} {donor.name}>{receiver.name}") }
      parties[from].gave += pages
      parties[to].got += pages
    }
  }

  moves.join(", ")
}

test "the neediest are served first, by the least needy, as a plain planner has it" (seed: u16) {
  var rng = random.new(seed)
  settings = Settings {
    cost_per_transfer: rng.below(3) * 1ms,
    cost_per_page: rng.below(3) * 40us,
    max_step: 30,
  }

  var memory = with_consumers(
    520,
    [("a", 200, 150), ("b", 100, 0), ("c", 100, 90), ("d", 40, 0), ("e", 5, 0), ("f", 0, 0)],
    settings,
  )
  var last_closed = Map<Text, Int>(), refused = Map<Text, List<TransferId>>(), proposed = 0
  for now in 0..30 {
    for name in memory.names() {
      if rng.below(6) == 0 { continue }
      saved = rng.below(9000) * 1us
      memory.report(name, Report {
        probe: 5 + rng.below(20),
        saved,
        lost: saved + rng.below(2000) * 1us,
      })
    }

    // Donors are quick, slow or unwilling, and answer between the reports and the proposals.
    for transfer in memory.open_transfers() {
      released = [0, rng.below(transfer.pages), transfer.pages][rng.below(3)]
      moved = memory.confirm(transfer.id, released)
      is_closed = released < transfer.pages and rng.below(2) == 0
      if is_closed { memory.close(transfer.id) }

      name = transfer.donor else continue
      given = transfer.released + moved
      kept = transfer.pages - given
      if moved > 0 and given >= kept { refused[name] = [] }
      if is_closed { last_closed[name] = now }
      if is_closed and given < kept { refused.get_or_insert(name, []).push(transfer.id) }
    }

    resting = Set.of(last_closed.keys().filter(name => now - last_closed[name] < 3))
    expected = plain_plan(memory, resting, refused, settings)
    transfers = memory.propose()
    expect describe(transfers) == expected
    proposed += transfers.size
  }

  expect proposed > 0
}

type Pages = Int where 1 <= it <= 60
data Noise { probe: Pages, saved: u16, lost: u16 }

// The laws about a clear gain suppose that the fitted lines agree with the reports. This has the
// fit get there by itself, for a donor of any size.
test "whatever came before, a gain that is steady for eight intervals is proposed" (
  pages: Pages,
  probe: Pages,
  worth: u8,
  past: List<(Noise, Noise)>,
) {
  var memory = with_consumers(1000, [("sort", pages, 0), ("pool", 1000 - pages, 0)])

  // Until the last interval they take turns to report, so nothing moves.
  for (first, second) in past {
    for (name, noise) in [("sort", first), ("pool", second)] {
      memory.report(name, Report {
        probe: noise.probe,
        saved: noise.saved * 1ms,
        lost: noise.lost * 1ms,
      })

      expect memory.propose() == []
    }
  }

  steady = Report { probe, saved: probe * 1ms * worth, lost: min(pages, probe) * 1ms * worth }
  for at in 0..7 {
    if at % 2 == 0 {
      memory.report("sort", steady)
    } else {
      report_worth(edit memory, "pool", Int(worth) + 1)
    }

    expect memory.propose() == []
  }

  memory.report("sort", steady)
  report_worth(edit memory, "pool", Int(worth) + 1)
  expect describe(memory.propose()) == "{min(pages, 50)} sort>pool"
}

// This goes by the reports alone, and knows nothing of the fit. A page is worth `ask` microseconds
// to the donor and `bid` to the receiver, and the cost is the highest that they can repay.
test "a move that both reports measured is proposed if it pays, however steep their curves" (
  sizes: [Pages; 4],
  prices: [u16; 3],
  per_page: u8,
  margin: Pages,
  has_donor: Bool,
) {
  [pages, max_step, from_probe, to_probe] = sizes
  ask = if has_donor { Int(prices[0]) } else { 0 }
  bid = ask + per_page + margin
  measured = min(min(pages, max_step), min(to_probe, if has_donor { from_probe } else { pages }))
  settings = Settings {
    cost_per_transfer: (margin * measured - 1) * 1us,
    cost_per_page: per_page * 1us,
    max_step,
  }

  var memory = with_consumers(100 + pages, [("to", 100, 100)], settings)
  memory.report("to", Report {
    probe: to_probe,
    saved: to_probe * bid * 1us,
    lost: to_probe * (bid + prices[1]) * 1us,
  })

  if has_donor {
    memory.add("from", pages)
    memory.report("from", Report {
      probe: from_probe,
      saved: from_probe * min(Int(prices[2]), ask) * 1us,
      lost: min(pages, from_probe) * ask * 1us,
    })
  }

  expect memory.propose() is [transfer] and transfer.receiver == "to"
}
