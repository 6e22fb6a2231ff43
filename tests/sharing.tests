// An application whose tasks share one tuner, and whose donors free their pages in the background.
import sim
import tasks
import tuner { Transfer, Tuner }
import ./helpers { pages_of, report_worth, steps_of_50, with_consumers }

// `in_use` is the memory that each consumer really holds.
shared type App { memory: Tuner, in_use: Map<Text, Int> }

shared port Memory = App { play_interval, free, confirm, close, keep, fits, is_settled }

fn App.play_interval(edit self, neediest: Str) -> List<Transfer> {
  for name in @memory.names() {
    report_worth(edit @memory, name, if name == neediest { 9 } else { 1 }) catch e { panic("{e}") }
  }

  @memory.propose()
}

fn App.free(edit self, transfer: Transfer, pages: Int) {
  if transfer.donor is some(name) { @in_use[name] -= pages }
}

// The receiver takes up its new pages at once.
fn App.confirm(edit self, transfer: Transfer, released: Int) {
  @in_use[transfer.receiver] += @memory.confirm(transfer.id, released) catch e {
    if e is :not_open { 0 } else { panic("{e}") }
  }
}

fn App.close(edit self, transfer: Transfer) {
  @memory.close(transfer.id) catch e { expect e is :not_open }
}

// A consumer asks to keep all but `spare` of its pages, and never fewer than 60.
fn App.keep(edit self, name: Str, spare: Int) {
  pages = pages_of(@memory, name)
  @memory.set_minimum(name, max(pages - spare, 60)) catch e {
    expect e is :has_open_transfer(_)
    expect @memory.open_transfers().any(transfer => transfer.donor == name)
  }
}

fn App.fits(self) -> Bool {
  @in_use.values().sum() <= 300
    and @in_use.all((name, pages) => 60 <= pages <= (@memory.pages(name) else 0))
    and @in_use.all((name, pages) => @memory.minimum(name) is some(minimum) and pages >= minimum)
}

fn App.is_settled(self) -> Bool {
  @memory.open_transfers() == [] and @in_use.all((name, pages) => @memory.pages(name) == pages)
}

// Frees some of the pages, a few at a time. Each confirmation is sent twice, at different speeds.
fn release(transfer: Transfer) {
  willing = Sim.below(transfer.pages + 1)
  var released = 0
  while released < willing {
    pages = min(willing - released, 15)
    Memory.free(transfer, pages)
    released += pages
    _ = tasks.map([1, 2], _ => {
      _ = tasks.sleep(Sim.below(3) * 1s)
      Memory.confirm(transfer, released)
      expect Memory.fits()
    })
  }

  Memory.close(transfer)
}

test "real memory never exceeds the total while donors release at the same time" {
  memory = with_consumers(300, [("a", 90, 60), ("b", 90, 60), ("c", 90, 60)], steps_of_50)
  with Memory = App { memory, in_use: Map.of(memory.names(), name => (name, 90)) } {
    simulate(() => {
      _ = tasks.map(
        [(0, "a"), (1, "a"), (2, "b"), (3, "c"), (4, "b"), (5, "a")],
        ((second, neediest)) => {
          _ = tasks.sleep(second * 1s)
          _ = tasks.map(Memory.play_interval(neediest), release)
        },
      )
    })

    expect Memory.fits() and Memory.is_settled()
  }
}

test "real memory never falls below a minimum that changes while donors release" {
  memory = with_consumers(300, [("a", 90, 60), ("b", 90, 60), ("c", 90, 60)], steps_of_50)
  with Memory = App { memory, in_use: Map.of(memory.names(), name => (name, 90)) } {
    simulate(() => {
      _ = tasks.map(["a", "b", "c"], name => {
        for _ in 0..3 {
          _ = tasks.sleep(Sim.below(3) * 1s)
          Memory.keep(name, Sim.below(3) * 15)
          expect Memory.fits()
          _ = tasks.map(Memory.play_interval(name), release)
        }
      })
    })

    expect Memory.fits() and Memory.is_settled()
  }
}
