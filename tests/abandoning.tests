// A scan that keeps being turned back short of its cliff stops climbing.
import tuner { Report, Settings, Tuner }
import ./helpers { confirm_all, describe, pages_of, report_cliffs, with_scan }

// What pool reports if its first `knee` pages are worth `dear` each, and the rest 1 ms.
fn kinked(memory: Tuner, knee: Int = 700, dear: Duration = 5ms) -> Report {
  short = knee - pages_of(memory, "pool")
  Report {
    probe: 10,
    saved: 10ms + (dear - 1ms) * short.clamp(0, 10),
    lost: 10ms + (dear - 1ms) * (short + 10).clamp(0, 10),
  }
}

// Plays an interval with this report from pool and this cliff from scan, and describes what moved.
fn play(edit memory: Tuner, pool: Report, cliff: (Int, Duration) = (700, 1s)) -> Text {
  memory.report("pool", pool)
  report_cliffs(edit memory, "scan", [cliff])
  transfers = memory.propose()
  confirm_all(edit memory)
  describe(transfers)
}

test "a scan whose last pages are too dear gives them all back after its second try" {
  var memory = with_scan(0)
  sizes = Map.of_pairs([(6, 300), (14, 37), (22, 300), (31, 0)])
  for now in 1..=1000 {
    moved = play(edit memory, kinked(memory))
    if sizes.get(now) is some(pages) { expect memory.pages("scan") == pages }
    if now > 31 { expect moved == "" }
  }
}

test "so it does when a transfer has a cost" {
  var memory = with_scan(0, Settings { cost_per_transfer: 5ms })
  for now in 1..=1000 {
    _ = play(edit memory, kinked(memory, 500, 10ms))
    if now >= 50 { expect memory.pages("pool") == 1000 }
  }
}

type Knee = Int where 500 <= it <= 900
type Dear = Int where 2 <= it <= 20
type Cost = Int where 0 <= it <= 10
type Pace = Int where 1 <= it <= 3
type Beyond = Int where -99 <= it <= 500
type PerPage = Int where 1100 <= it <= 3000

// A cliff that's `beyond` pages past those that pool has cheap, with `per_page` microseconds for
// each page of its size.
data Hope { beyond: Beyond, per_page: PerPage }

fn Hope.cliff(self, knee: Knee) -> (Int, Duration) {
  size = 1000 - knee + @beyond
  (size, size * @per_page * 1us)
}

test "a steady workload with cliffs settles, wherever its pages get dear" (
  knee: Knee,
  dear: Dear,
  scan: Hope,
  join: Hope?,
  cost: Cost,
  pace: Pace,
) {
  var memory = with_scan(0, Settings { cost_per_transfer: cost * 1ms })
  memory.add("join", 0)
  for now in 0..600 {
    memory.report("pool", kinked(memory, knee, dear * 1ms))
    report_cliffs(edit memory, "scan", [scan.cliff(knee)])
    if join is some(hope) { report_cliffs(edit memory, "join", [hope.cliff(knee)]) }
    transfers = memory.propose()
    if now >= 500 { expect describe(transfers) == "" }
    if now % pace == 0 { confirm_all(edit memory) }
  }
}
