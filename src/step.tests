// Returns the step after each interval, where + grows, - shrinks, w waits and . does nothing. The
// workload changes in the interval whose number is `change`, counting from 1.
fn steps(largest: StepSize, intervals: Str, change: Int? = none) -> List<Int> {
  var step = Step.new(largest), sizes = List<Int>()
  for letter in intervals.chars {
    workload_changed = change == sizes.size + 1
    match letter {
      '+' => step.end_interval(:growing, workload_changed)
      '-' => step.end_interval(:shrinking, workload_changed)
      'w' => step.wait(workload_changed)
      else => step.end_interval(none, workload_changed)
    }

    sizes.push(step.pages)
  }

  sizes
}

test "each reversal halves the step, down to one page" {
  expect steps(20, "+-+-+-+") == [20, 10, 5, 2, 1, 1, 1]
}

test "a pause doesn't hide a reversal, and slow swings shrink the step too" {
  expect steps(20, "+..-") == [20, 20, 20, 10]
  expect steps(20, "+-----+++++-").last() == 2
}

test "after four calm intervals, the step grows with each transfer, but not past the largest" {
  expect steps(20, "+-++++++++++") == [20, 10, 5, 5, 5, 5, 5, 8, 12, 18, 20, 20]
  expect steps(20, "+-+......+.+") == [20, 10, 5, 5, 5, 5, 5, 5, 5, 8, 8, 12]
  expect steps(2, "+-....-").last() == 2
}

test "a change of workload brings the whole step back, once it has held for four intervals" {
  expect steps(20, each("+-+.....", "+-++++++"), change: each(3..=8)) == [20, 10, 5, 5, 5, 5, 5, 20]
}

test "a change from before the last reversal doesn't count" {
  expect steps(20, "+-+.........", change: each(1, 2)).last() == 5
}

test "a change is remembered through a wait, which leaves the step alone" {
  expect steps(20, "+-w....w.", change: each(3, 8)) == [20, 10, 10, 10, 10, 10, 10, 10, 20]
}
