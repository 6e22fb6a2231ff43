// Donors that release less than half don't keep a cache from a willing one.
import tuner { Report, Settings, TransferId, Tuner }
import ./helpers { close_all, interval, pages_of, report_worth, stop_at, with_consumers }

const idle = Report { probe: 10, saved: 0s, lost: 0s }
const modest = Report { probe: 10, saved: 10ms, lost: 10ms }

// A donor that always makes one report. `late` intervals after it's asked, it releases `percent` of
// the pages, rounded down, and the transfer is closed.
data Donor { name: Text, pages: Int, report: Report = idle, percent: Int = 0, late: Int = 0 }

data Run {
  memory: Tuner,
  donors: List<Donor>,
  now: Int = 0,
  asked_at: Map<TransferId, Int> = Map(),
  from_willing: Int = 0,  // The pages that the donor of that name has given the cache.
}

fn Run.new(cache: Int, donors: [Donor], settings: Settings = Settings {}) -> Run {
  total = cache + donors.sum(donor => donor.pages)
  var memory = with_consumers(total, [("cache", cache, 0)], settings)
  for donor in donors { memory.add(donor.name, donor.pages) }
  Run { memory, donors }
}

// Plays the rest of an interval, once the cache has reported.
fn Run.end_interval(edit self) {
  @now += 1
  for donor in @donors { @memory.report(donor.name, donor.report) }
  for transfer in @memory.propose() { @asked_at[transfer.id] = @now }
  for transfer in @memory.open_transfers() {
    donor = @donors.first_where(each => each.name == transfer.donor) else {
      stop_at(edit @memory, transfer, transfer.pages)  // The cache itself is prompt.
      continue
    }

    if @now == @asked_at[transfer.id] + donor.late {
      stop_at(edit @memory, transfer, transfer.pages * donor.percent / 100)
      if donor.name == "willing" and transfer.receiver == "cache" {
        @from_willing += transfer.pages
      }
    }
  }
}

test "offers that bring next to nothing leave a willing donor a step that repays the cost" {
  (percent, late) = each((0, 0), (0, 2), (2, 0))
  donors = [
    Donor { name: "willing", pages: 500, report: modest, percent: 100 },
    Donor { name: "a", pages: 200, percent, late },
    Donor { name: "b", pages: 200, percent, late },
  ]
  var run = Run.new(100, donors, Settings { cost_per_transfer: 30ms })
  for _ in 1..=15 {
    report_worth(edit run.memory, "cache", 2)
    run.end_interval()
    expect run.memory.step("willing") == 50
  }

  cache = pages_of(run.memory, "cache")
  if percent == 0 {
    expect cache == 600 and run.memory.pages("willing") == 0
  } else {
    expect cache >= 600
  }
}

test "offers that bring nothing don't slow a late donor to a page at a time" {
  donors = [
    Donor { name: "willing", pages: 500_000, report: modest, percent: 100, late: 1 },
    Donor { name: "a", pages: 200_000 },
    Donor { name: "b", pages: 200_000 },
  ]
  var run = Run.new(100_000, donors)
  for _ in 1..=25 {
    report_worth(edit run.memory, "cache", 10)
    run.end_interval()
    expect run.memory.step("willing") == 50_000
  }

  expect run.memory.pages("cache") == 600_000
}

type Late = Int where 0 <= it <= 6
type UnderHalf = Int where 0 <= it < 50
type Cost = Int where 0 <= it < 50
type Crowd = Int where 0 <= it <= 10
data Grudging { percent: UnderHalf, late: Late }

fn grudging_donors(crowd: [Grudging]) -> List<Donor> {
  List.filled_by(crowd.size, n => Donor {
    name: "{n}",
    pages: 2000,
    percent: crowd[n].percent,
    late: crowd[n].late,
  })
}

// A whole step of willing's pages gains the cache 50 ms more than it loses.
test "a willing donor that would gain from pages keeps its step and gives them, past any crowd" (
  others: [Grudging; 10],
  crowd: Crowd,
  late: Late,
  cost: Cost,
) {
  var donors = grudging_donors(others[..crowd])
  donors.push(Donor { name: "willing", pages: 500, report: modest, percent: 100, late })
  var run = Run.new(100, donors, Settings { cost_per_transfer: cost * 1ms, max_step: 50 })

  // After two transfers from each of the others, ten steps move all that it began with.
  for _ in 0..2 * crowd + 10 * (late + 1) {
    report_worth(edit run.memory, "cache", 2)
    run.end_interval()
    expect run.memory.step("willing") == 50
  }

  expect run.from_willing >= 500
}

// The worth of a page falls evenly, from 20 ms at no pages to nothing at 200.
fn Run.report_falling_worth(edit self) {
  pages = pages_of(@memory, "cache")
  (saved, lost) = (max(195 - pages, 0) * 1ms, max(205 - pages, 0) * 1ms)
  @memory.report("cache", Report { probe: 10, saved, lost })
}

const content = Report { probe: 10, saved: 0s, lost: 50ms }

test "donors that refuse slowly don't keep a willing one from being asked" {
  (crowd, late) = each((4, 2), (5, 1))
  var donors: List<Donor> = [Donor { name: "willing", pages: 500, report: content, percent: 100 }]
  for n in 0..crowd { donors.push(Donor { name: "{n}", pages: 400 / crowd, late }) }
  var run = Run.new(100, donors)
  for _ in 1..=60 {
    run.report_falling_worth()
    run.end_interval()
  }

  expect 140 <= pages_of(run.memory, "cache") <= 160
}

test "a cache whose gains fall off gets what's worth moving, however late a crowd is closed" (
  others: [Grudging; 10],
  crowd: Crowd,
  release_nothing: Bool,
  late: Late,
  cost: Cost,
) {
  var donors = grudging_donors(others[..crowd])
  for edit donor in donors {
    if release_nothing { donor.percent = 0 }
  }

  // Each of the others can hold the cache up for two transfers. After those, it waits for at most
  // one of them before each of willing's five.
  intervals = donors.sum(donor => 2 * (donor.late + 1)) + 5 * (7 + late + 1)
  report = Report { ..content, saved: each(0s, 50ms) }
  donors.push(Donor { name: "willing", pages: 500, report, percent: 100, late })
  var run = Run.new(100, donors, Settings { cost_per_transfer: cost * 1ms, max_step: 50 })
  for _ in 0..intervals {
    run.report_falling_worth()
    run.end_interval()
  }

  // Ten more of willing's pages wouldn't repay the cost.
  expect (195 - pages_of(run.memory, "cache")) * 1ms <= content.lost + cost * 1ms
}

const usual: List<(Str, Int)> = [("cache", 10), ("a", 0), ("b", 0)]

// Both a and b have refused twice, and a has just been asked again.
fn after_nine_intervals() -> Tuner {
  var memory =
    with_consumers(1000, [("cache", 100, 0), ("a", 300, 0), ("b", 300, 0), ("plans", 300, 0)])
  for now in 1..=9 {
    close_all(edit memory)
    expect interval(edit memory, usual) == ["", "50 a>cache", "50 b>cache", ""][now % 4]
  }

  memory
}

test "while a donor that keeps refusing is busy, no such donor is asked, but others are" {
  var memory = after_nine_intervals()
  if each(false, true) {
    memory.add("fifth", 0)
    report_worth(edit memory, "fifth", 9)
  }

  expect interval(edit memory, usual) == ""
  memory.report("plans", Report { probe: 10, saved: 0s, lost: 10ms })
  expect interval(edit memory, usual) == "50 plans>cache"
}

test "that holds even if the busy one is silent" {
  var memory = after_nine_intervals()
  expect interval(edit memory, [("cache", 10), ("b", 0)]) == ""
}

test "the next is asked once that transfer is closed, or half released" {
  var memory = after_nine_intervals()
  id = memory.open_transfers()[0].id
  if each(true, false) { memory.close(id) } else { _ = memory.confirm(id, 25) }
  expect interval(edit memory, usual) == "50 b>cache"
}
