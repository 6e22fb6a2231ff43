// Decides whether moving pages from one consumer to another is worth it, and how many to move.
import ./curve { Curve }
import ./settings { Settings }

// The time that a transfer should save its receiver and lose its donor in each interval, and the
// time that it takes to make.
pub data Estimate { gain: Duration, loss: Duration, cost: Duration }

// One side of a transfer: its benefit curve, and the size that it starts from.
pub data Side { curve: Curve, size: Int } where 0 <= size <= 1 << 57

pub data Offer { pages: Size, estimate: Estimate }

// Returns the best transfer of up to `limit` pages, or none if that isn't worth making. A donor of
// none stands for the unassigned pages, which nobody misses.
pub fn appraise(donor: Side?, receiver: Side, limit: Size, settings: Settings) -> Offer? {
  spec choice = Choice { donor, receiver, limit }

  claim if result is some(offer) { choice.is_met_by(offer, settings) }

  pages = paying_pages(donor, receiver, limit, settings.cost_per_page)
  if pages == 0 { return none }

  gain = receiver.curve.gain(receiver.size, pages)
  loss = if donor is some(side) { side.curve.loss(side.size, pages) } else { 0s }
  cost = settings.cost(pages)
  if gain > loss + cost { Offer { pages, estimate: Estimate { gain, loss, cost } } } else { none }
}

// Returns how many pages can move before one doesn't pay for itself. Each page gains no more than
// the one before it and loses no less, so a binary search finds that one.
fn paying_pages(donor: Side?, receiver: Side, limit: Size, cost_per_page: Duration) -> Size {
  claim result <= limit

  var low: Size = 0, high = limit
  while low < high {
    decreases high - low

    // The first page is tried first, since for most pairs even that one doesn't pay.
    moved = if low == 0 { 0 } else { low + (high - low) / 2 }
    gain = receiver.curve.next_page_gain(receiver.size + moved)
    loss = if donor is some(side) { side.curve.last_page_loss(side.size - moved) } else { 0.0 }
    if gain > loss + F64(cost_per_page.micros()) { low = moved + 1 } else { high = moved }
  }

  low
}

// What `appraise` has to decide, for claims to describe.
pub spec data Choice { donor: Side?, receiver: Side, limit: Size }

// Returns what the two curves say of moving this many pages.
pub spec fn Choice.estimate(self, pages: Size, settings: Settings) -> Estimate {
  Estimate {
    gain: @receiver.curve.gain(@receiver.size, pages),
    loss: if @donor is some(side) { side.curve.loss(side.size, pages) } else { 0s },
    cost: settings.cost_per_transfer + settings.cost_per_page * pages,
  }
}

pub spec fn Choice.is_met_by(self, offer: Offer, settings: Settings) -> Bool {
  0 < offer.pages <= @limit
    and offer.estimate == @estimate(offer.pages, settings)
    and offer.estimate.gain > offer.estimate.loss + offer.estimate.cost
}
