// Compares every step with a plain model that keeps the whole history, over drawn runs in which
// reports drift, repeat and are replaced, donors are slow, and consumers come and go.
import random
import tuner { Report, Settings, Transfer, Tuner }
import ./helpers { draw_minimum, with_consumers }

const max_step = 16

data Reading { report: Report, size: Int }

data History {
  standing: Reading? = none,
  previous: Reading? = none,
  baseline: Reading? = none,
  step: Int = max_step,
  last_received: Bool? = none,
  last_reversal: Int = 0,
  counted: Int = 0,  // The intervals since that reversal, but for those spent waiting.
}

data Model { histories: Map<Text, History>, now: Int = 1, last_change: Int = 0 }

// Returns `saved` and `lost`, for 24 pages each. Every probe here, and every smaller size, divides
// that.
fn Reading.worths(self) -> [Duration; 2] {
  Report { probe, saved, lost } = @report
  [saved * (24 / probe), lost * (24 / if @size == 0 { probe } else { min(probe, @size) })]
}

// Returns whether the report that stands is a change.
fn History.take_report(edit self) -> Bool {
  reading = @standing.take() else return false
  previous = replace(edit @previous, reading)
  if previous?.size != reading.size {
    @baseline = reading
    return previous is none
  }

  (now, was) = (reading.worths(), (@baseline else panic("it has reported before")).worths())
  is_change = [0, 1].any(at => now[at] > was[at] * 2 or now[at] * 2 < was[at])
  if is_change { @baseline = reading }
  is_change
}

fn Model.end_interval(edit self, proposed: [Transfer], open: [Transfer]) {
  for _, edit history in @histories {
    if history.take_report() { @last_change = @now }
  }

  for name, edit history in @histories {
    receives = proposed.any(each => each.receiver == name)
    moves = receives or proposed.any(each => each.donor == name)
    if moves and history.last_received == not receives {
      history.step = max(history.step / 2, 1)
      history.last_reversal = @now
      history.counted = 0
    } else if moves or not open.any(each => each.donor == name or each.receiver == name) {
      history.counted += 1
      if history.counted >= 5 and @last_change >= history.last_reversal {
        history.step = max_step
      } else if history.counted >= 5 and moves {
        history.step = min((history.step * 3 + 1) / 2, max_step)
      }
    }

    if moves { history.last_received = receives }
  }

  @now += 1
}

// A consumer mostly says the same of its pages as before, whatever the probe, or up to half as much
// again. It thinks afresh when its size changes, and otherwise only now and then.
fn next_report(edit rng: random.Rng, previous: Reading?, size: Int) -> Report {
  probe = 1 + rng.below(4)
  var worths = [rng.below(6) * 24ms, rng.below(6) * 24ms]
  if previous is some(reading) and reading.size == size {
    kept = reading.worths()
    for at in 0..2 {
      match rng.below(40) {
        0 => {}
        1..=4 => worths[at] = kept[at] + kept[at].ms() / 48 * 24ms
        else => worths[at] = kept[at]
      }
    }
  }

  lost_pages = if size == 0 { probe } else { min(probe, size) }
  Report { probe, saved: worths[0] * probe / 24, lost: worths[1] * lost_pages / 24 }
}

test "every step is what the history of reports and transfers calls for" (seed: u16) {
  var rng = random.new(seed)
  minimums_change = each(false, true)
  var memory = with_consumers(43, [("a", 20, 0), ("b", 20, 0), ("c", 3, 0)], Settings { max_step })
  var model = Model { histories: Map.of(memory.names(), name => (name, History {})) }
  for _ in 0..100 {
    // There are two rounds of calls, so that a report can be replaced by one at another size.
    for _ in 0..2 {
      for name, edit history in model.histories {
        if rng.below(2) == 0 { continue }
        size = memory.pages(name) else panic("it was added")
        report = next_report(edit rng, history.previous, size)
        memory.report(name, report)
        history.standing = Reading { report, size }
      }

      for transfer in memory.open_transfers() {
        match rng.below(8) {
          0 => memory.close(transfer.id)
          1 => _ = memory.confirm(transfer.id, rng.below(transfer.pages))
          2 | 3 => _ = memory.confirm(transfer.id, transfer.pages)
          else => {}
        }
      }
    }

    if rng.below(15) == 0 { come_or_go(edit memory, edit model, "c") }

    // The model isn't told, since a minimum has no say in a step.
    for name in memory.names() {
      if minimums_change and rng.below(3) == 0 { draw_minimum(edit memory, name, edit rng) }
    }

    proposed = memory.propose()
    model.end_interval(proposed, memory.open_transfers())
    for name, history in model.histories { expect memory.step(name) == history.step }
  }
}

fn come_or_go(edit memory: Tuner, edit model: Model, name: Text) {
  if model.histories.has(name) {
    memory.remove(name) catch :has_open_transfer(_) { return }
    model.histories.swap_remove(name)
    model.last_change = model.now
  } else {
    memory.add(name, min(memory.available(), 3))
    model.histories[name] = History {}
  }
}
