import ./curve { Report, Sample }

fn side(size: Size, saved: Duration, lost: Duration) -> Side {
  Side { curve: curve.fit(Sample { report: Report { probe: 100, saved, lost }, size }, []), size }
}

test "pages move until the two curves meet, or up to the limit" {
  // Past its probe, the receiver's nth page is worth 600 - n, and the donor's is worth 200 + n.
  receiver = side(400, 55ms, 65ms)
  donor = side(400, 15ms, 25ms)
  expect appraise(donor, receiver, 300, Settings {})
    == Offer { pages: 200, estimate: Estimate { gain: 100ms, loss: 60ms, cost: 0s } }
  expect appraise(donor, receiver, 70, Settings {})?.pages == 70
  expect appraise(donor, receiver, 300, Settings { cost_per_page: 100us })?.pages == 150
  expect appraise(receiver, donor, 300, Settings {}) is none
}

test "a transfer that only breaks even isn't made" {
  receiver = side(400, 30ms, 30ms)
  donor = side(400, 10ms, 10ms)
  expect appraise(receiver, receiver, 100, Settings {}) is none
  expect appraise(donor, receiver, 100, Settings { cost_per_page: 200us }) is none
  expect appraise(donor, receiver, 100, Settings { cost_per_page: 100us, cost_per_transfer: 10ms })
    is none
  expect appraise(donor, receiver, 100, Settings {
    cost_per_page: 100us,
    cost_per_transfer: 9999us,
  })?.estimate == Estimate { gain: 30ms, loss: 10ms, cost: 19999us }
}

test "unassigned pages lose nothing, but still have to pay for their move" {
  receiver = side(400, 30ms, 30ms)
  expect appraise(none, receiver, 100, Settings {})?.estimate
    == Estimate { gain: 30ms, loss: 0s, cost: 0s }
  expect appraise(none, receiver, 100, Settings { cost_per_transfer: 30ms }) is none
  expect appraise(none, side(400, 0s, 30ms), 100, Settings {}) is none
}

test "the search stops where counting page by page does" (times: [u8; 4], limit: u8, cost: u8) {
  donor = side(300, times[0] * 1ms, times[1] * 1ms)
  receiver = side(200, times[2] * 1ms, times[3] * 1ms)
  var pages = 0
  while pages < limit
      and receiver.curve.next_page_gain(200 + pages)
        > donor.curve.last_page_loss(300 - pages) + F64(cost) {
    pages += 1
  }

  expect paying_pages(donor, receiver, limit, cost * 1us) == pages
}
