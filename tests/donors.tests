// Donors that release their pages slowly, or only in part.
import tuner { Report, TransferId, Tuner }
import ./helpers {
  confirm_all, content, describe, interval, pages_of, steps_of_50, stop_at, with_consumers,
  working_set_report,
}

const worths: List<(Str, Int)> = [("a", 1), ("b", 2), ("c", 9)]

fn three_consumers() -> Tuner {
  with_consumers(600, [("a", 200, 0), ("b", 300, 0), ("c", 100, 0)], steps_of_50)
}

fn oldest(memory: Tuner) -> TransferId { memory.open_transfers()[0].id }

test "a slow donor isn't asked for more until it's done, and doesn't hold up the receiver" {
  var memory = three_consumers()
  expect interval(edit memory, worths) == "50 a>c"
  slow = oldest(memory)
  expect memory.confirm(slow, 20) == 20 and memory.pages("c") == 120
  expect interval(edit memory, worths) == "50 b>c"
  expect interval(edit memory, worths) == ""

  expect memory.confirm(slow, 50) == 30
  expect interval(edit memory, worths) == "50 a>c"
}

test "a donor that stops short keeps the rest, and is passed over for three intervals" {
  var memory = three_consumers()
  expect interval(edit memory, worths) == "50 a>c"
  id = oldest(memory)
  released = each(0, 20)
  _ = memory.confirm(id, released)
  memory.close(id)
  expect memory.pages("a") == 200 - released and memory.pages("c") == 100 + released
  expect memory.confirm(id, 50) fails :not_open

  for expected in ["50 b>c", "50 b>c", "50 b>c", "50 a>c"] {
    expect interval(edit memory, worths) == expected
    confirm_all(edit memory)
  }
}

test "pages that are still on their way aren't proposed a second time" {
  var memory = with_consumers(300, [("a", 100, 0), ("b", 100, 0), ("c", 100, 0)], steps_of_50)
  for expected in ["50 a>c", "25 b>c"] {
    // Each page is worth 1 ms less than the last, down to nothing at 175.
    memory.report("c", Report { probe: 10, saved: 700ms, lost: 800ms })
    expect interval(edit memory, [("a", 0), ("b", 0)]) == expected
  }
}

test "a consumer that's waiting for pages can still give up its own" {
  var memory = three_consumers()
  expect interval(edit memory, worths) == "50 a>c"
  expect interval(edit memory, [("b", 100), ("c", 0)]) == "50 c>b"
}

test "a steady workload settles, however many intervals each donor takes to release" {
  (wait, working_set) = (each(1..=20), each(205, 221, 235))
  var memory = with_consumers(600, [("a", 300, 0), ("b", 300, 0)])
  for now in 0..800 {
    memory.report(
      "a",
      working_set_report(working_set - pages_of(memory, "a"), probe: 2, within: 3ms),
    )
    memory.report("b", working_set_report(600 - pages_of(memory, "b"), probe: 2, within: 10us))
    transfers = memory.propose()
    if now >= 700 { expect describe(transfers) == "" }
    if now % wait == wait - 1 { confirm_all(edit memory) }
  }

  expect memory.pages("a") is some(pages) and (pages - working_set).abs() <= 2
}

type Wait = Int where 0 <= it <= 30

test "two that keep trading places halve their steps, however long each transfer takes" (
  waits: [Wait; 8],
) {
  var memory = with_consumers(200, [("a", 100, 0), ("b", 100, 0)], steps_of_50)
  for round, step in [50, 50, 25, 12, 6, 3, 1, 1] {
    expect memory.step("a") == step and memory.step("b") == step
    (donor, receiver) = if round % 2 == 0 { ("a", "b") } else { ("b", "a") }
    _ = interval(edit memory, [(donor, 0), (receiver, 100)])
    [transfer] = memory.open_transfers() else panic("expected one transfer")
    expect transfer.receiver == receiver and transfer.pages <= step

    // The donor releases a page in each interval, and then the rest.
    for waited in 0..waits[round] {
      _ = memory.confirm(transfer.id, min(waited, transfer.pages - 1))
      _ = memory.propose()
    }

    confirm_all(edit memory)
  }
}

test "a donor that refuses twice in a row is asked last, until it releases enough" {
  var memory = three_consumers()
  for _ in 0..2 {
    expect interval(edit memory, worths) == "50 a>c"
    memory.close(oldest(memory))
    for _ in 0..3 { _ = memory.propose() }
  }

  // It's asked once b is busy.
  expect interval(edit memory, worths) == "50 b>c"
  expect interval(edit memory, worths) == "50 a>c"
  confirm_all(edit memory)
  expect interval(edit memory, worths) == "50 a>c"
}

// Idle is asked for 50 pages every four intervals, and releases these parts of them. Then plans
// reports for the first time, and this describes what's proposed.
fn after_idle_releases(parts: [Int]) -> Text {
  var memory = with_consumers(1000, [("cache", 100, 0), ("idle", 500, 0), ("plans", 400, 0)])
  usual = [("cache", 10), ("idle", 0)]
  for part in parts {
    expect interval(edit memory, usual) == "50 idle>cache"
    stop_at(edit memory, memory.open_transfers()[0], part)
    for _ in 0..3 { expect interval(edit memory, usual) == "" }
  }

  memory.report("plans", content(10ms))
  interval(edit memory, usual)
}

test "releasing less than half is a refusal, and exactly half isn't" {
  expect after_idle_releases([24, 24]) == "50 plans>cache"
  expect after_idle_releases([24, 25]) == "50 idle>cache"
  expect after_idle_releases([25, 24]) == "50 idle>cache"
}

test "a donor at the back of the line has to release half to leave it" {
  expect after_idle_releases([0, 0, 24]) == "50 plans>cache"
  expect after_idle_releases([0, 0, 25]) == "50 idle>cache"
}
