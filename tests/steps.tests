// When a step is halved, and how it grows again. workload.tests has what brings it straight back.
import tuner { TransferId, Tuner }
import ./helpers { confirm_all, has_steps, interval, steps_of_50, stop_at, with_consumers }

test "two consumers that keep trading places move less each time, and others aren't slowed" {
  var memory = with_consumers(300, [("a", 100, 0), ("b", 100, 0), ("c", 100, 0)], steps_of_50)
  for round, step in [50, 50, 25, 12, 6, 3, 1, 1] {
    expect memory.step("a") == step and memory.step("b") == step and memory.step("c") == 50
    (donor, receiver) = if round % 2 == 0 { ("a", "b") } else { ("b", "a") }
    _ = interval(edit memory, [(donor, 0), (receiver, 100)])
    expect memory.open_transfers() is [transfer]
      and transfer.receiver == receiver
      and transfer.pages <= step
    confirm_all(edit memory)
  }
}

type Wait = Int where 0 <= it <= 30

test "two that keep trading places halve their steps, however long each transfer takes" (
  waits: [Wait; 8],
) {
  var memory = with_consumers(200, [("a", 100, 0), ("b", 100, 0)], steps_of_50)
  for round, step in [50, 50, 25, 12, 6, 3, 1, 1] {
    expect memory.step("a") == step and memory.step("b") == step
    (donor, receiver) = if round % 2 == 0 { ("a", "b") } else { ("b", "a") }
    _ = interval(edit memory, [(donor, 0), (receiver, 100)])
    [transfer] = memory.open_transfers() else panic("expected one transfer")
    expect transfer.receiver == receiver and transfer.pages <= step

    // The donor releases a page in each interval, and then the rest.
    for waited in 0..waits[round] {
      _ = memory.confirm(transfer.id, min(waited, transfer.pages - 1))
      _ = memory.propose()
    }

    confirm_all(edit memory)
  }
}

type Gap = Int where 0 <= it <= 40

// Each makes just one report for as long as it has one size, so the workload never changes.
test "two that give and receive by turns halve their steps, however far apart the turns are" (
  gaps: [List<Bool>; 8],
  silences: [Gap; 8],
) {
  var memory = with_consumers(200, [("sort", 100, 0), ("pool", 100, 0)], steps_of_50)
  for turn, step in [50, 50, 25, 12, 6, 3, 1, 1] {
    (donor, receiver) = if turn % 2 == 0 { ("sort", "pool") } else { ("pool", "sort") }
    worths = [(donor, 0), (receiver, 100)]

    // Nothing can move while one of them is silent.
    for _ in 0..silences[turn] { expect interval(edit memory, []) == "" }
    for is_donor in gaps[turn] {
      expect interval(edit memory, [worths[if is_donor { 0 } else { 1 }]]) == ""
    }

    // The fitted lines can lag, for as long as they remember the reports of the last turn.
    for _ in 0..8 {
      expect has_steps(memory, step)
      if interval(edit memory, worths) != "" { break }
    }

    expect memory.open_transfers() is [transfer]
      and transfer.receiver == receiver
      and transfer.pages <= step
    confirm_all(edit memory)
  }
}

test "a report at another size is no change, so the step only grows by half with each transfer" {
  var memory = with_consumers(1000, [("sort", 500, 0), ("pool", 500, 0)])
  expect interval(edit memory, [("sort", 0), ("pool", 1)]) == "50 sort>pool"
  for pages in [50, 25, 25, 25, 25, 25, 38, 50] {
    confirm_all(edit memory)
    expect interval(edit memory, [("sort", 90), ("pool", 1)]) == "{pages} pool>sort"
  }
}

// Sort gives pool 50 pages, and is then offered them back by the transfer that this returns.
fn with_offer_back() -> (Tuner, TransferId) {
  var memory = with_consumers(1000, [("pool", 500, 0), ("sort", 500, 0)])
  expect interval(edit memory, [("pool", 1), ("sort", 0)]) == "50 sort>pool"
  confirm_all(edit memory)
  expect interval(edit memory, [("pool", 1), ("sort", 90)]) == "50 pool>sort"
  id = memory.open_transfers()[0].id
  (memory, id)
}

test "a reversal halves the donor's step at once, and the receiver's when half has come" {
  var (memory, id) = with_offer_back()
  expect memory.step("pool") == 25 and memory.step("sort") == 50
  for (released, step) in [(24, 50), (25, 25), (25, 25), (50, 25)] {
    _ = memory.confirm(id, released)
    expect memory.step("sort") == step
  }
}

test "a transfer that's closed below half costs its receiver no step" {
  var (memory, id) = with_offer_back()
  _ = memory.confirm(id, 24)
  memory.close(id)
  expect memory.step("sort") == 50
  expect interval(edit memory, []) == "" and memory.step("sort") == 50
}

test "an offer counts at its proposal if the receiver has refusals of its own" {
  (released, sort_step, pool_step) = each((24, 25, 50), (25, 50, 25))
  var memory = with_consumers(1000, [("pool", 500, 0), ("sort", 500, 0)])
  expect interval(edit memory, [("pool", 1), ("sort", 0)]) == "50 sort>pool"
  stop_at(edit memory, memory.open_transfers()[0], released)
  expect interval(edit memory, [("pool", 1), ("sort", 90)]).ends_with("pool>sort")
  expect memory.step("sort") == sort_step and memory.step("pool") == pool_step
}

test "a change of workload between an offer and its confirmation brings the step back" {
  (changes, step) = each((true, 50), (false, 25))
  var (memory, id) = with_offer_back()
  memory.add("log", 0)
  if changes { memory.remove("log") }
  for _ in 0..3 { _ = memory.propose() }
  _ = memory.confirm(id, 50)
  for _ in 0..5 {
    expect memory.step("sort") == 25
    _ = memory.propose()
  }

  expect memory.step("sort") == step
}
