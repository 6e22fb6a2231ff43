// A scan that keeps being turned back short of its cliff stops climbing.
import tuner { Report, Settings, Tuner }
import ./helpers { confirm_all, describe, pages_of, report_cliffs, with_scan }

// What pool reports if its first `knee` pages are worth `dear` each, and the rest 1 ms.
fn kinked(memory: Tuner, knee: Int = 700, dear: Duration = 5ms) -> Report {
  short = knee - pages_of(memory, "pool")
  Report {
    probe: 10,
    saved: 10ms + (dear - 1ms) * short.clamp(0, 10),
    lost: 10ms + (dear - 1ms) * (short + 10).clamp(0, 10),
  }
}

// Plays an interval with this report from pool and this cliff from scan, and describes what moved.
fn play(edit memory: Tuner, pool: Report, cliff: (Int, Duration) = (700, 1s)) -> Text {
  memory.report("pool", pool)
  report_cliffs(edit memory, "scan", [cliff])
  transfers = memory.propose()
  confirm_all(edit memory)
  describe(transfers)
}

test "a scan whose last pages are too dear gives them all back after its second try" {
  var memory = with_scan(0)
  sizes = Map.of_pairs([(6, 300), (14, 37), (22, 300), (31, 0)])
  for now in 1..=1000 {
    moved = play(edit memory, kinked(memory))
    if sizes.get(now) is some(pages) { expect memory.pages("scan") == pages }
    if now > 31 { expect moved == "" }
  }
}

test "so it does when a transfer has a cost" {
  var memory = with_scan(0, Settings { cost_per_transfer: 5ms })
  for now in 1..=1000 {
    _ = play(edit memory, kinked(memory, 500, 10ms))
    if now >= 50 { expect memory.pages("pool") == 1000 }
  }
}
