test "a share is rounded down in a gain, and up in a loss" {
  bid = Bid { time: 600_000, lacking: 70 }
  expect bid.gain(50) == 428_571us and bid.loss(50) == 428_572us
  expect bid.gain(70) == 600ms and bid.loss(140) == 1200ms
}

test "the largest bids are compared exactly, and their shares stop at the longest Duration" {
  (time, lacking) = (i128(1) << 108, 1 << 56)
  expect Bid { time, lacking }.exceeds(Bid { time: time - 1, lacking })
  expect not Bid { time, lacking }.exceeds(Bid { time: time / 2, lacking: lacking / 2 })
  expect Bid { time, lacking }.gain(1) == (1 << 52) * 1us
  expect Bid { time, lacking }.gain(lacking) == longest
  expect Bid { time, lacking: 1 }.loss(lacking) == longest
}
