// Makes calls in any order, and compares the tuner with a plain record of what it was told.
import tuner { Refusal, Report, Settings, Transfer, Tuner }
import ../helpers { pages_of, with_consumers }

const total = 240

type Name = a | b | c | d
type Pages = Int where -1 <= it <= 45
data Reading { probe: Pages, saved: u8, lost: u8 }

// A transfer is picked from all those ever proposed, newest first, whether or not it's still open.
// A minimum is counted up from zero, or down from the consumer's pages.
type Call =
  | add(Name, Pages, Pages)
  | remove(Name)
  | set_minimum(Name, Pages, Bool)
  | interval([Reading?; 4])
  | confirm(u8, Pages)
  | close(u8)

data Asked { transfer: Transfer, released: Int = 0, is_open: Bool = true }

data Model {
  pages: Map<Text, Int>,
  minimums: Map<Text, Int>,
  unassigned: Int,
  asked: List<Asked> = [],
}

fn Model.owed_by(self, donor: Text?) -> Int {
  @asked
    .filter(each => each.is_open and each.transfer.donor == donor)
    .sum(each => each.transfer.pages - each.released)
}

fn Model.add(edit self, name: Str, pages: Int, minimum: Int) -> Bool {
  if @pages.has(name) or not 0 <= minimum <= pages <= @unassigned - @owed_by(none) { return false }
  @pages[name] = pages
  @minimums[name] = minimum
  @unassigned -= pages
  true
}

fn Model.remove(edit self, name: Str) -> Bool {
  if @asked.any(
    each => each.is_open and (each.transfer.donor == name or each.transfer.receiver == name)
  ) {
    return false
  }

  @unassigned += @pages.swap_remove(name) else return false
  true
}

fn Model.set_minimum(edit self, name: Str, minimum: Int) -> Bool {
  pages = @pages.get(name) else return false
  if not 0 <= minimum <= pages - @owed_by(name) { return false }
  @minimums[name] = minimum
  true
}

fn Model.confirm(edit self, at: Int, released: Int) -> Bool {
  edit asked = @asked[at]
  if not asked.is_open or not 0 <= released <= asked.transfer.pages { return false }
  while asked.released < released {
    asked.released += 1
    @pages[asked.transfer.receiver] += 1
    if asked.transfer.donor is some(name) { @pages[name] -= 1 } else { @unassigned -= 1 }
  }

  asked.is_open = asked.released < asked.transfer.pages
  true
}

fn is_accepted(call: fn() fails Refusal) -> Bool {
  call() catch _ { return false }
  true
}

// Reports, proposes, and checks the proposals against the reports themselves.
fn play_interval(edit memory: Tuner, readings: [Reading?], settings: Settings) -> List<Transfer> {
  var reports = Map<Text, Report>()
  for at, entry in readings {
    reading = entry else continue
    name = Name.all[at].name
    report = Report { probe: reading.probe, saved: reading.saved * 1ms, lost: reading.lost * 1ms }
    is_valid = memory.pages(name) is not none and report.probe > 0
    expect is_accepted(() => memory.report(name, report)) == is_valid
    if is_valid { reports[name] = report }
  }

  steps = Map.of(memory.names(), name => (name, memory.step(name) else panic("it has a name")))
  transfers = memory.propose()
  for transfer in transfers {
    more = reports[transfer.receiver]
    (lost, lost_pages) = if transfer.donor is some(name) {
      // A consumer that's smaller than its probe reports the loss of all that it has.
      had = pages_of(memory, name)
      (reports[name].lost, min(had, reports[name].probe))
    } else {
      (0s, 1)
    }

    cost = settings.cost_per_transfer + settings.cost_per_page * transfer.pages
    expect more.saved * transfer.pages * lost_pages
      > (lost * transfer.pages + cost * lost_pages) * more.probe
    expect transfer.estimate.gain > transfer.estimate.loss + cost
  }

  for name, step in steps {
    given = transfers.filter(each => each.donor == name).sum(each => each.pages)
    received = transfers.filter(each => each.receiver == name).sum(each => each.pages)
    expect min(given, received) == 0 and max(given, received) <= step
  }

  transfers
}

test "the tuner agrees with a plain record of its calls" (
  calls: List<Call>,
  fixed: u8,
  per_page: u8,
) {
  settings = Settings {
    cost_per_transfer: fixed * 100us,
    cost_per_page: per_page * 10us,
    max_step: 30,
  }

  var memory = with_consumers(total, [("a", 80, 60), ("b", 80, 0), ("c", 40, 40)], settings)
  var model = Model {
    pages: Map.of_pairs([("a", 80), ("b", 80), ("c", 40)]),
    minimums: Map.of_pairs([("a", 60), ("b", 0), ("c", 40)]),
    unassigned: 40,
  }

  for call in calls {
    count = model.asked.size
    match call {
      :add(name, pages, minimum) => expect is_accepted(() => memory.add(name.name, pages, minimum))
        == model.add(name.name, pages, minimum)
      :remove(name) => expect is_accepted(() => memory.remove(name.name)) == model.remove(name.name)
      :set_minimum(name, pages, is_from_top) => {
        minimum = if is_from_top { (model.pages.get(name.name) else 0) - pages } else { pages }
        expect is_accepted(() => memory.set_minimum(name.name, minimum))
          == model.set_minimum(name.name, minimum)
      }
      :interval(readings) => for transfer in play_interval(edit memory, readings, settings) {
        expect model.asked.all(each => each.transfer.id != transfer.id)
        model.asked.insert(0, Asked { transfer })
      }
      :confirm(pick, released) => if count > 0 {
        id = model.asked[pick % count].transfer.id
        expect is_accepted(() => { _ = memory.confirm(id, released) })
          == model.confirm(pick % count, released)
      }
      :close(pick) => if count > 0 {
        edit asked = model.asked[pick % count]
        expect is_accepted(() => memory.close(asked.transfer.id)) == asked.is_open
        asked.is_open = false
      }
    }

    expect memory.unassigned() == model.unassigned and memory.names().size == model.pages.size
    expect memory.available() == model.unassigned - model.owed_by(none)
    expect model.pages.values().sum() + model.unassigned == total
    for name, pages in model.pages {
      expect memory.pages(name) == pages and pages - model.owed_by(name) >= model.minimums[name]
      expect memory.minimum(name) == model.minimums[name]
    }

    still_open = model.asked.reversed().filter(each => each.is_open)
    expect memory.open_transfers()
      == still_open.map(each => Transfer { ..each.transfer, released: each.released })
  }
}
