// A halved step stays halved in a steady workload, and comes back when the workload changes.
import tuner { Report, Settings, Tuner }
import ./helpers { confirm_all, describe, with_consumers }

const costly = Settings { cost_per_transfer: 25ms, max_step: 30 }

fn pages_of(memory: Tuner, name: Str) -> Int { memory.pages(name) else panic("it was added") }

// Plays an interval in which sort's pages are worth 2 ms each up to 225 and nothing beyond, and
// pool's are all worth 1 ms. Describes what moved.
fn sort_and_pool(edit memory: Tuner) -> Text {
  worth = if pages_of(memory, "sort") < 225 { 4ms } else { 0s }
  memory.report("sort", Report { probe: 2, saved: worth, lost: worth })
  memory.report("pool", Report { probe: 2, saved: 2ms, lost: 2ms })
  transfers = memory.propose()
  confirm_all(edit memory)
  describe(transfers)
}

fn has_steps(memory: Tuner, pages: Int) -> Bool {
  memory.step("sort") == pages and memory.step("pool") == pages
}

test "pages aren't traded for ever when a halved step can't repay the cost" {
  var memory = with_consumers(600, [("sort", 300, 0), ("pool", 300, 0)], costly)
  for now in 1..=1000 {
    expected = match now {
      1..=3 => "30 sort>pool"
      11 => "30 pool>sort"
      else => ""
    }

    expect sort_and_pool(edit memory) == expected
  }

  expect memory.pages("sort") == 240 and has_steps(memory, 15)
}
