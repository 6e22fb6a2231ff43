// A database shares 1,000 pages among a buffer pool, a sort heap and a plan cache. It serves
// lookups by day and runs reports by night, and the tuner follows the change.
import tuner { Report, Settings, Transfer, Tuner }

const probe = 20

// A stand-in for a real consumer. Its misses take `load` seconds in each interval with no pages,
// and half as long for each `halving` pages that it has. It can free `pace` pages in an interval.
data Pool { name: Text, day_load: F64, night_load: F64, halving: F64, pace: Int }

const pools: List<Pool> = [
  Pool { name: "buffers", day_load: 9.0, night_load: 2.0, halving: 200.0, pace: 40 },
  Pool { name: "sorts", day_load: 0.2, night_load: 12.0, halving: 120.0, pace: 1000 },
  Pool { name: "plans", day_load: 2.0, night_load: 0.1, halving: 40.0, pace: 1000 },
]

fn Pool.time(self, pages: Int, is_night: Bool) -> Duration {
  load = if is_night { @night_load } else { @day_load }
  Duration.from_float_seconds(load * 0.5.pow(F64(pages) / @halving)) else panic("a load is small")
}

// A real cache would measure this, by counting hits on its coldest pages and on the keys that it
// last evicted.
fn Pool.measure(self, pages: Int, is_night: Bool) -> Report {
  now = @time(pages, is_night)
  Report {
    probe,
    saved: now - @time(pages + probe, is_night),
    lost: @time(max(pages - probe, 0), is_night) - now,
  }
}

fn pages_of(memory: Tuner, pool: Pool) -> Int { memory.pages(pool.name) else panic("it was added") }

// Each donor frees what it can, and confirms its total so far. Unassigned pages need no freeing.
fn release_pages(edit memory: Tuner) {
  for transfer in memory.open_transfers() {
    pace = pools.first_where(pool => transfer.donor == pool.name)?.pace else transfer.pages
    _ = memory.confirm(transfer.id, min(transfer.released + pace, transfer.pages))
  }
}

fn describe(transfer: Transfer) -> Text {
  "{transfer.pages} {transfer.donor else "unassigned"} -> {transfer.receiver}"
}

fn print_row(cells: [Text], note: Str) {
  Console.print("{cells.map(cell => cell.pad_start(8)).join("")}  {note}".trim_end())
}

fn main() {
  var memory =
    Tuner.new(1000, Settings { cost_per_transfer: 1ms, cost_per_page: 50us, max_step: 80 })
  for pool in pools { memory.add(pool.name, 300, minimum: 50) }

  print_row(["interval", "buffers", "sorts", "plans", "misses"], "proposed")
  for interval in 1..=24 {
    is_night = interval > 8
    var cells: List<Text> = ["{if is_night { "night" } else { "day" }} {interval}"], misses = 0s
    for pool in pools {
      pages = pages_of(memory, pool)
      memory.report(pool.name, pool.measure(pages, is_night))
      cells.push("{pages}")
      misses += pool.time(pages, is_night)
    }

    cells.push("{misses.ms()}ms")
    print_row(cells, memory.propose().map(describe).join(", "))
    release_pages(edit memory)
  }
}
