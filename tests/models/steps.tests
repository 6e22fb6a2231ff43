// Compares every step with a plain model that keeps the whole history, over drawn runs in which
// reports drift, repeat and are replaced, donors are slow, and consumers come and go.
import random
import tuner { Direction, Report, Settings, Transfer, TransferId, Tuner }
import ../helpers { draw_minimum, pages_of, with_consumers }

const max_step = 16

data Reading { report: Report, size: Int }

data History {
  standing: Reading? = none,
  previous: Reading? = none,
  baseline: Reading? = none,
  step: Int = max_step,
  last_direction: Direction? = none,
  last_reversal: Int = 0,
  counted: Int = 0,  // The intervals since that reversal, but for those spent waiting.
  refusals: Int = 0,
}

data Proposal { interval: Int, counted_at_once: Bool }

data Model {
  histories: Map<Text, History>,
  proposals: Map<TransferId, Proposal> = Map(),
  now: Int = 1,
  last_change: Int = 0,
}

// Returns `saved` and `lost`, for 24 pages each. Every probe here, and every smaller size, divides
// that.
fn Reading.worths(self) -> [Duration; 2] {
  Report { probe, saved, lost } = @report
  [saved * (24 / probe), lost * (24 / if @size == 0 { probe } else { min(probe, @size) })]
}

// Returns whether the report that stands is a change.
fn History.take_report(edit self) -> Bool {
  reading = @standing.take() else return false
  previous = replace(edit @previous, reading)
  if previous?.size != reading.size {
    @baseline = reading
    return previous is none
  }

  (now, was) = (reading.worths(), (@baseline else panic("it has reported before")).worths())
  is_change = [0, 1].any(at => now[at] > was[at] * 2 or now[at] * 2 < was[at])
  if is_change { @baseline = reading }
  is_change
}

fn History.turn(edit self, interval: Int) {
  @step = max(@step / 2, 1)
  @last_reversal = interval
  @counted = 0
}

// Takes the transfer as it was before the confirmation.
fn Model.confirm(edit self, transfer: Transfer, released: Int) {
  half = (transfer.pages + 1) / 2
  if transfer.donor is some(name) and released > transfer.released and released >= half {
    @histories[name].refusals = 0
  }

  proposal = @proposals[transfer.id]
  if transfer.released < half <= released and not proposal.counted_at_once {
    edit history = @histories[transfer.receiver]
    if history.last_direction == :shrinking { history.turn(proposal.interval) }
    history.last_direction = :growing
  }
}

fn Model.close(edit self, transfer: Transfer) {
  if transfer.donor is some(name) and transfer.released < transfer.pages - transfer.released {
    @histories[name].refusals += 1
  }
}

fn Model.end_interval(edit self, proposed: [Transfer], open: [Transfer]) {
  for _, edit history in @histories {
    if history.take_report() { @last_change = @now }
  }

  for transfer in proposed {
    counted_at_once = @histories[transfer.receiver].refusals > 0
    @proposals[transfer.id] = Proposal { interval: @now, counted_at_once }
  }

  for name, edit history in @histories {
    receives = proposed.any(each => each.receiver == name)
    moves = receives or proposed.any(each => each.donor == name)
    counts = moves and (not receives or history.refusals > 0)
    direction: Direction = if receives { :growing } else { :shrinking }
    if moves and history.last_direction is some(last) and last != direction {
      if counts { history.turn(@now) }
    } else if moves or not open.any(each => each.donor == name or each.receiver == name) {
      history.counted += 1
      if history.counted >= 5 and @last_change >= history.last_reversal {
        history.step = max_step
      } else if history.counted >= 5 and moves {
        history.step = min((history.step * 3 + 1) / 2, max_step)
      }
    }

    if counts { history.last_direction = direction }
  }

  @now += 1
}

// A consumer mostly says the same of its pages as before, whatever the probe, or up to half as much
// again. It thinks afresh when its size changes, and otherwise only now and then.
fn next_report(edit rng: random.Rng, previous: Reading?, size: Int) -> Report {
  probe = 1 + rng.below(4)
  var worths = [rng.below(6) * 24ms, rng.below(6) * 24ms]
  if previous is some(reading) and reading.size == size {
    kept = reading.worths()
    for at in 0..2 {
      match rng.below(40) {
        0 => {}
        1..=4 => worths[at] = kept[at] + kept[at].ms() / 48 * 24ms
        else => worths[at] = kept[at]
      }
    }
  }

  lost_pages = if size == 0 { probe } else { min(probe, size) }
  Report { probe, saved: worths[0] * probe / 24, lost: worths[1] * lost_pages / 24 }
}

test "every step is what the history of reports and transfers calls for" (seed: u16) {
  var rng = random.new(seed)
  minimums_change = each(false, true)
  var memory = with_consumers(43, [("a", 20, 0), ("b", 20, 0), ("c", 3, 0)], Settings { max_step })
  var model = Model { histories: Map.of(memory.names(), name => (name, History {})) }
  for _ in 0..100 {
    // There are two rounds of calls, so that a report can be replaced by one at another size.
    for _ in 0..2 {
      for name, edit history in model.histories {
        if rng.below(2) == 0 { continue }
        size = pages_of(memory, name)
        report = next_report(edit rng, history.previous, size)
        memory.report(name, report)
        history.standing = Reading { report, size }
      }

      for transfer in memory.open_transfers() {
        answer(edit memory, edit model, transfer, edit rng)
        for name, history in model.histories { expect memory.step(name) == history.step }
      }
    }

    if rng.below(15) == 0 { come_or_go(edit memory, edit model, "c") }

    // The model isn't told, since a minimum has no say in a step.
    for name in memory.names() {
      if minimums_change and rng.below(3) == 0 { draw_minimum(edit memory, name, edit rng) }
    }

    proposed = memory.propose()
    model.end_interval(proposed, memory.open_transfers())
    for name, history in model.histories { expect memory.step(name) == history.step }
  }
}

fn answer(edit memory: Tuner, edit model: Model, transfer: Transfer, edit rng: random.Rng) {
  choice = rng.below(8)
  if choice == 0 {
    memory.close(transfer.id)
    model.close(transfer)
  } else if choice <= 3 {
    released = if choice == 1 { rng.below(transfer.pages) } else { transfer.pages }
    _ = memory.confirm(transfer.id, released)
    model.confirm(transfer, released)
  }
}

fn come_or_go(edit memory: Tuner, edit model: Model, name: Text) {
  if model.histories.has(name) {
    memory.remove(name) catch :has_open_transfer(_) { return }
    model.histories.swap_remove(name)
    model.last_change = model.now
  } else {
    memory.add(name, min(memory.available(), 3))
    model.histories[name] = History {}
  }
}
