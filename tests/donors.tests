// Donors that release their pages slowly, or only in part.
import tuner { Report, TransferId, Tuner }
import ./helpers { confirm_all, interval, steps_of_50, with_consumers }

const worths: List<(Str, Int)> = [("a", 1), ("b", 2), ("c", 9)]

fn three_consumers() -> Tuner {
  with_consumers(600, [("a", 200, 0), ("b", 300, 0), ("c", 100, 0)], steps_of_50)
}

fn oldest(memory: Tuner) -> TransferId { memory.open_transfers()[0].id }

test "a slow donor isn't asked for more until it's done, and doesn't hold up the receiver" {
  var memory = three_consumers()
  expect interval(edit memory, worths) == "50 a>c"
  slow = oldest(memory)
  expect memory.confirm(slow, 20) == 20 and memory.pages("c") == 120
  expect interval(edit memory, worths) == "50 b>c"
  expect interval(edit memory, worths) == ""

  expect memory.confirm(slow, 50) == 30
  expect interval(edit memory, worths) == "50 a>c"
}

test "a donor that stops short keeps the rest, and is passed over for three intervals" {
  var memory = three_consumers()
  expect interval(edit memory, worths) == "50 a>c"
  id = oldest(memory)
  released = each(0, 20)
  _ = memory.confirm(id, released)
  memory.close(id)
  expect memory.pages("a") == 200 - released and memory.pages("c") == 100 + released
  expect memory.confirm(id, 50) fails :not_open

  for expected in ["50 b>c", "50 b>c", "50 b>c", "50 a>c"] {
    expect interval(edit memory, worths) == expected
    confirm_all(edit memory)
  }
}

test "pages that are still on their way aren't proposed a second time" {
  var memory = with_consumers(300, [("a", 100, 0), ("b", 100, 0), ("c", 100, 0)], steps_of_50)
  for expected in ["50 a>c", "25 b>c"] {
    // Each page is worth 1 ms less than the last, down to nothing at 175.
    memory.report("c", Report { probe: 10, saved: 700ms, lost: 800ms })
    expect interval(edit memory, [("a", 0), ("b", 0)]) == expected
  }
}

test "a consumer that's waiting for pages can still give up its own" {
  var memory = three_consumers()
  expect interval(edit memory, worths) == "50 a>c"
  expect interval(edit memory, [("b", 100), ("c", 0)]) == "50 c>b"
}
