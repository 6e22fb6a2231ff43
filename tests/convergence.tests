// Runs the tuner against consumers whose true costs are known, and compares where it ends up with
// the best allocation, which is found by trying them all.
import random
import tuner { Report, Tuner }
import ./helpers { pages_of }

const total = 1000
const probe = 20

// How the microseconds that a consumer spends in an interval depend on its pages.
type Shape =
  | decaying(F64, F64)  // The time with no pages, and the pages that divide it by e.
  | inverse(F64)        // The time with no pages. It's halved at 50 pages.
  // The worth of each page, up to a working set past which there's no use for more.
  | working_set(F64, Int)

fn Shape.time(self, pages: Int) -> F64 {
  match self {
    :decaying(load, scale) => load * (-F64(pages) / scale).exp()
    :inverse(load) => load * 50.0 / F64(pages + 50)
    :working_set(worth, size) => worth * F64(max(size - pages, 0))
  }
}

type World {
  memory: Tuner,
  shapes: [Shape; 3],
  rng: random.Rng,
  noise: F64 = 0.0,     // Each measurement is off by up to this fraction.
  stuck: Text? = none,  // A consumer that never releases anything, and says so.
}

const names: List<Text> = ["a", "b", "c"]

fn World.new(shapes: [Shape; 3], start: [Int; 3]) -> World {
  var memory = Tuner.new(total)
  for at, name in names { memory.add(name, start[at]) }
  World { memory, shapes, rng: random.new(1) }
}

fn World.pages(self, at: Int) -> Int { pages_of(@memory, names[at]) }

fn World.measure(edit self, micros: F64) -> Duration {
  noisy = micros * (1.0 + @noise * (2.0 * @rng.float() - 1.0))
  (noisy.round().to_int() else panic("it's finite")) * 1us
}

// Plays some intervals, and returns how many pages moved.
fn World.run(edit self, intervals: Int) -> Int {
  var moved = 0
  for _ in 0..intervals {
    for at, name in names {
      (shape, pages) = (@shapes[at], @pages(at))
      saved = @measure(shape.time(pages) - shape.time(pages + probe))
      lost = @measure(shape.time(max(pages - probe, 0)) - shape.time(pages))
      @memory.report(name, Report { probe, saved, lost })
    }

    for transfer in @memory.propose() {
      if @stuck is not none and transfer.donor == @stuck {
        @memory.close(transfer.id)
      } else {
        moved += @memory.confirm(transfer.id, transfer.pages)
      }
    }
  }

  moved
}

fn World.time(self, a: Int, b: Int, c: Int) -> F64 {
  @shapes[0].time(a) + @shapes[1].time(b) + @shapes[2].time(c)
}

// Returns how much more time the consumers spend than they would at best, in percent.
fn World.waste(self) -> F64 {
  var best = F64.infinity()
  for a in 0..=total by 5 {
    for b in 0..=total - a by 5 { best = min(best, @time(a, b, total - a - b)) }
  }

  (@time(@pages(0), @pages(1), @pages(2)) / best - 1.0) * 100.0
}

const smooth: [Shape; 3] = [:decaying(9e6, 300.0), :decaying(2e6, 100.0), :inverse(3e6)]

const working_sets: [Shape; 3] = [
  :working_set(9000.0, 300),
  :working_set(5000.0, 450),
  :inverse(3e6),
]

const starts: [[Int; 3]; 5] = [[0, 0, 0], [1000, 0, 0], [0, 1000, 0], [0, 0, 1000], [333, 333, 334]]

test "from any start, the tuner comes close to the best allocation and then stops moving" {
  var world = World.new(smooth, starts[each(0..5)])
  _ = world.run(20)
  expect world.waste() < 0.1 and world.memory.unassigned() == 0
  expect world.run(100) == 0
}

test "the tuner finds the end of a working set to within a probe, and stays there" {
  var world = World.new(working_sets, starts[each(0..5)])
  _ = world.run(20)
  expect (world.pages(0) - 300).abs() < probe and (world.pages(1) - 450).abs() < probe
  expect world.run(100) == 0
}

test "the tuner follows a change of workload after a long quiet time" {
  var world = World.new(smooth, starts[each(0..5)])
  _ = world.run(100)
  world.shapes.reverse()
  expect world.waste() > 50.0
  _ = world.run(20)
  expect world.waste() < 0.1
}

test "with reports that are off by up to 30%, the tuner stays near the best and moves little" {
  var world = World.new(smooth, [333, 333, 334])
  world.noise = 0.3
  world.rng = random.new(each(0..10))
  _ = world.run(30)
  var moved = 0
  for _ in 0..10 {
    moved += world.run(10)
    expect world.waste() < 1.0
  }

  // That's an average of half a percent of the total in each interval.
  expect moved < 500
}

test "a donor that never releases anything doesn't keep the others from their best" {
  var world =
    World.new([:inverse(1e3), :decaying(5e6, 100.0), :decaying(5e6, 100.0)], [400, 600, 0])
  world.stuck = "a"
  _ = world.run(30)
  expect world.pages(0) == 400 and (world.pages(1) - world.pages(2)).abs() <= probe
}
