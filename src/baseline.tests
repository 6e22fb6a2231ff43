import ./curve { longest }

fn is_change(size: Size, before: Report, after: Report) -> Bool {
  var baseline = Baseline.new()
  baseline.end_interval(Reading { report: before, size })
  baseline.is_changed_by(Reading { report: after, size })
}

fn saving(probe: Int, saved: Duration) -> Report { Report { probe, saved, lost: 0s } }

fn losing(probe: Int, lost: Duration) -> Report { Report { probe, saved: 0s, lost } }

test "times are compared page for page, with nothing rounded" {
  (saved, expected) = each((3us, true), (4us, false), (14us, false), (15us, true))
  expect is_change(100, saving(3, 1us), saving(21, saved)) == expected
}

test "a loss is for no more pages than the consumer has, unless it has none" {
  (size, expected) = each((0, true), (5, false), (20, false), (21, true))
  expect is_change(size, losing(10, 1ms), losing(50, 1ms)) == expected
}

test "any time differs from none" {
  expect is_change(100, saving(10, 0s), saving(10, 1us))
  expect is_change(100, saving(10, 1us), saving(10, 0s))
  expect not is_change(100, saving(10, 0s), saving(1, 0s))
}

test "the largest probe and the longest time are compared exactly" {
  probe = Int.max_value()
  expect not is_change(1 << 56, saving(probe, longest), saving(probe / 2 + 1, longest))
  expect is_change(1 << 56, saving(probe, longest), saving(probe / 2, longest))
}
