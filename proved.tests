// A law would hold for nothing if no tuner met its conditions. These tuners do.
import ./tuner { Settings }

test "a small consumer's pages are clearly worth moving once they repay the cost" {
  var memory = Tuner.new(1000, Settings { cost_per_page: 5us, cost_per_transfer: 9us })
  memory.add("sort", 10)
  memory.add("pool", 990)
  for _ in 0..3 {
    memory.report("sort", Report { probe: 20, saved: 0s, lost: 0s })
    _ = memory.propose()
  }

  memory.report("sort", Report { probe: 20, saved: 0s, lost: 10ms })
  memory.report("pool", Report { probe: 10, saved: 10060us, lost: 10060us })
  claim is_clearly_worth_it(memory, "sort", "pool", 1000, 1006)
  claim not is_clearly_worth_it(memory, "sort", "pool", 1000, 1005)
  claim not is_clearly_worth_it(memory, "sort", "pool", 999, 1006)
  expect propose_between_two(edit memory, "sort", "pool", 1000, 1006) is [transfer]
    and transfer.pages == 10
}

test "unassigned pages are clearly worth moving to a consumer whose gains fall off" {
  var memory = Tuner.new(1000)
  memory.add("cache", 400)

  // Its page at size x is worth 1000 - x microseconds.
  memory.report("cache", Report { probe: 100, saved: 55ms, lost: 65ms })
  claim is_clearly_worth_it(memory, none, "cache", 0, 550)
  expect propose_clear_move(edit memory, none, "cache", 0, 550) is [transfer]
    and transfer.pages == 50
}

test "a consumer can take turns that are far apart, in a workload that doesn't change" {
  var memory = Tuner.new(200, Settings { max_step: 40 })
  memory.add("sort", 100)
  memory.add("pool", 100)
  (idle, needy) =
    (Report { probe: 10, saved: 0s, lost: 0s }, Report { probe: 10, saved: 1s, lost: 1s })
  memory.report("sort", idle)
  memory.report("pool", needy)
  [first] = memory.propose() else panic("expected one transfer")
  _ = memory.confirm(first.id, 40)

  var intervals = List.filled(22, List<Event>())
  intervals[10] = [:report("sort", needy), :report("pool", idle)]
  intervals[11] = [:confirm(TransferId(Int(first.id) + 1), 40)]
  intervals[21] = [:report("sort", idle), :report("pool", needy)]
  claim has_only_recent_offers(memory, "sort")
  proposed = play_steady_intervals(edit memory, "sort", intervals)
  claim takes_turns(proposed, "sort") and turns(proposed, "sort") == 2
  expect proposed.size == 22 and memory.step("sort") == 10
}

test "a consumer can swing, with each offer confirmed before it gives again" {
  var memory = Tuner.new(200, Settings { max_step: 40 })
  memory.add("sort", 100)
  memory.add("pool", 100)
  intervals = List.filled_by(4, at => {
    (donor, receiver) = if at % 2 == 0 { ("sort", "pool") } else { ("pool", "sort") }
    worth = 10.pow(at) * 1s
    var events: List<Event> = [:confirm(TransferId(at), [0, 40, 40, 20][at])]
    events.push(:report(donor, Report { probe: 100, saved: 0s, lost: 0s }))
    events.push(:report(receiver, Report { probe: 100, saved: worth, lost: worth }))
    events
  })

  played = play_intervals(edit memory, "sort", intervals)
  claim swings(played, "sort")
  expect played.map(each => each.transfers[0].pages) == [40, 40, 20, 10]
}
