// Returns the step after each interval, where + grows, - shrinks and . does neither.
fn steps(largest: StepSize, intervals: Str) -> List<Int> {
  var step = Step.new(largest), sizes = List<Int>()
  for letter in intervals.chars {
    step.end_interval(match letter {
      '+' => :growing
      '-' => :shrinking
      else => none
    })

    sizes.push(step.pages)
  }

  sizes
}

test "each reversal halves the step, down to one page" {
  expect steps(20, "+-+-+-+") == [20, 10, 5, 2, 1, 1, 1]
}

test "a pause doesn't hide a reversal, and slow swings shrink the step too" {
  expect steps(20, "+..-") == [20, 20, 20, 10]
  expect steps(20, "+-----+++++-").last() == 2
}

test "the step grows back after four calm intervals, but not past the largest" {
  expect steps(20, each("+-++++++++++", "+-+........."))
    == [20, 10, 5, 5, 5, 5, 5, 8, 12, 18, 20, 20]
  expect steps(2, "+-.....").last() == 2
}
