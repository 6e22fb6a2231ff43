// Donors that release less than half don't keep a receiver from a willing one.
import tuner { Report, Settings }
import ./helpers { content, flat, idle, pages_of, steps_of_50 }
import ./run { Member, Release, Run }

type Crowd = Int where 0 <= it <= 12
type LargeCrowd = Int where 0 <= it <= 30
type Receivers = Int where 1 <= it <= 3
type Worth = Int where 0 <= it <= 5
type UnderHalf = Int where 0 <= it < 50
type Late = Int where 0 <= it <= 6
type Cost = Int where 0 <= it < 50

// Returns some idle donors that are all alike.
fn alike(count: Size, pages: Int, releases: Release = :nothing, late: Int = 0) -> List<Member> {
  List.filled_by(count, n => Member { name: "{n}", pages, report: idle, releases, late })
}

// A donor that would lose `worth` milliseconds for each page, and releases `percent` of a transfer.
data Grudging { worth: Worth, percent: UnderHalf, late: Late }

fn grudging(crowd: [Grudging], pages: Int = 2000, is_gradual: Bool = false) -> List<Member> {
  List.filled_by(crowd.size, n => Member {
    name: "{n}",
    pages,
    report: content(crowd[n].worth * 10ms),
    releases: :percent(crowd[n].percent),
    late: crowd[n].late,
    is_gradual,
  })
}

fn cache(report: Report?) -> Member { Member { name: "cache", pages: 100, report } }

fn willing(pages: Int, report: Report, late: Int = 0) -> Member {
  Member { name: "willing", pages, report, late }
}

test "four donors that never release don't keep a receiver from a fifth that does" {
  needy = Member { name: "needy", pages: 400, report: flat(1s) }
  var run = Run.new([willing(400, content(10ms)), needy] + alike(4, pages: 50))
  run.play(100)
  expect run.memory.pages("needy") == 800
}

test "four donors that release one page each time don't keep a receiver from a willing one" {
  others = alike(4, pages: 125, releases: :one_page)
  var run = Run.new([cache(flat(100ms)), willing(400, flat(10ms))] + others)
  run.play(20)
  expect pages_of(run.memory, "cache") >= 450
}

test "a donor that becomes willing is reached, whoever else refuses and for however long" (
  drawn: [Grudging; 12],
  crowd: Crowd,
  worth: Worth,
  willing_from: u8,
) {
  reluctant = Member {
    name: "reluctant",
    pages: 200,
    report: content(worth * 10ms),
    releases: :nothing,
  }

  needy = Member { name: "needy", pages: 200, report: flat(10s) }
  others = grudging(drawn[..crowd].map(donor => Grudging { ..donor, percent: 0 }), pages: 50)
  var run = Run.new([reluctant, needy] + others, steps_of_50)
  run.play(willing_from)
  run.members["reluctant"].releases = :everything

  // After a rest, and two refusals by each of the others, four steps move all that it has. At the
  // back of the line, it also waits for one transfer of each to be closed.
  run.play(3 + 2 * crowd + 4 + others.sum(donor => donor.late))
  expect run.memory.pages("needy") == 400
}

test "a donor that releases it all is reached, past any crowd that releases less than half" (
  drawn: [Grudging; 30],
  crowd: LargeCrowd,
  worth: Worth,
  receivers: Receivers,
) {
  others = grudging(drawn[..crowd], is_gradual: true)
  needy =
    List.filled_by(receivers, n => Member { name: "needy {n}", pages: 100, report: flat(10s) })
  var run = Run.new([willing(200, content(worth * 10ms))] + others + needy, steps_of_50)

  // After two transfers from each of the others, four steps move all that it has.
  run.play(2 * crowd + 4)
  expect run.memory.pages("willing") == 0
}

test "offers that bring next to nothing leave a willing donor a step that repays the cost" {
  (percent, late) = each((0, 0), (0, 2), (2, 0))
  others = alike(2, pages: 200, releases: :percent(percent), late: late)
  settings = Settings { cost_per_transfer: 30ms }
  var run = Run.new([cache(flat(20ms)), willing(500, flat(10ms))] + others, settings)
  for _ in 1..=15 {
    run.play(1)
    expect run.memory.step("willing") == 50
  }

  pages = pages_of(run.memory, "cache")
  if percent == 0 {
    expect pages == 600 and run.memory.pages("willing") == 0
  } else {
    expect pages >= 600
  }
}

test "offers that bring nothing don't slow a late donor to a page at a time" {
  large = Member { name: "cache", pages: 100_000, report: flat(100ms) }
  var run = Run.new([large, willing(500_000, flat(10ms), late: 1)] + alike(2, pages: 200_000))
  for _ in 1..=25 {
    run.play(1)
    expect run.memory.step("willing") == 50_000
  }

  expect run.memory.pages("cache") == 600_000
}

// A whole step of willing's pages gains the cache 50 ms more than it loses.
test "a willing donor that would gain from pages keeps its step and gives them, past any crowd" (
  drawn: [Grudging; 12],
  crowd: Crowd,
  late: Late,
  cost: Cost,
) {
  others = grudging(drawn[..crowd].map(donor => Grudging { ..donor, worth: 0 }))
  settings = Settings { cost_per_transfer: cost * 1ms, max_step: 50 }
  var run = Run.new([cache(flat(20ms))] + others + [willing(500, flat(10ms), late)], settings)

  // After two transfers from each of the others, ten steps move all that it began with.
  for _ in 0..2 * crowd + 10 * (late + 1) {
    run.play(1)
    expect run.memory.step("willing") == 50
  }

  expect run.given[("willing", "cache")] >= 500
}

// The worth of a page to the cache falls evenly, from 20 ms at no pages to nothing at 200.
fn play_with_falling_worth(edit run: Run, intervals: Int) {
  for _ in 0..intervals {
    pages = pages_of(run.memory, "cache")
    (saved, lost) = (max(195 - pages, 0) * 1ms, max(205 - pages, 0) * 1ms)
    run.members["cache"].report = Report { probe: 10, saved, lost }
    run.play(1)
  }
}

test "donors that refuse slowly don't keep a willing one from being asked" {
  (crowd, late) = each((4, 2), (5, 1))
  others = alike(crowd, pages: 400 / crowd, late: late)
  var run = Run.new([cache(none), willing(500, content(50ms))] + others)
  play_with_falling_worth(edit run, 60)
  expect 140 <= pages_of(run.memory, "cache") <= 160
}

test "a cache whose gains fall off gets what's worth moving, however late a crowd is closed" (
  drawn: [Grudging; 12],
  crowd: Crowd,
  release_nothing: Bool,
  late: Late,
  cost: Cost,
) {
  var others = grudging(drawn[..crowd].map(donor => Grudging { ..donor, worth: 0 }))
  for edit donor in others {
    if release_nothing { donor.releases = :nothing }
  }

  report = each(content(50ms), flat(50ms))
  settings = Settings { cost_per_transfer: cost * 1ms, max_step: 50 }
  var run = Run.new([cache(none)] + others + [willing(500, report, late)], settings)

  // Each of the others can hold the cache up for two transfers. After those, it waits for at most
  // one of them before each of willing's five.
  play_with_falling_worth(edit run, others.sum(donor => 2 * (donor.late + 1)) + 5 * (7 + late + 1))

  // Ten more of willing's pages wouldn't repay the cost.
  expect (195 - pages_of(run.memory, "cache")) * 1ms <= report.lost + cost * 1ms
}
