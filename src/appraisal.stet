// Decides whether moving pages from one consumer to another is worth it, and how many to move.
import ./bid { Bid, outbids, rounding }
import ./cliffs { Cliffs, no_cliffs }
import ./curve { Curve, longest, saturated }
import ./settings { Settings }

// The time that a transfer should save its receiver and lose its donor in each interval, and the
// time that it takes to make.
pub data Estimate { gain: Duration, loss: Duration, cost: Duration }

// One side of a transfer: its benefit curve, and the size that it starts from.
pub data Side {
  curve: Curve,
  size: Int,
  // A donor's cliffs. It still holds those that `size` reaches with `due` more pages.
  cliffs: read Cliffs = no_cliffs,
  due: Size = 0,
  // The climber's bid, and how many of its pages it still lacks.
  bid: Bid? = none,
  lacking: Size = 0,
} where 0 <= size <= 1 << 57

// Returns the whole time of each cliff that a donor would cross by giving this many pages.
pub fn Side.crossed_time(self, pages: Size) -> Duration {
  saturated(@cliffs.time_between(@size - pages, @size + @due))
}

fn Side.gain(self, pages: Size) -> Duration {
  spec share = @bid?.share_down(min(pages, @lacking)) else 0

  claim result.micros() == min(@curve.gain(@size, pages).micros() + share, longest.micros())

  @curve.gain(@size, pages) + (@bid?.gain(min(pages, @lacking)) else 0s)
}

fn Side.loss(self, pages: Size) -> Duration {
  spec share = @bid?.share_up(pages) else 0
  spec crossed = @cliffs.time_between(@size - pages, @size + @due)

  claim result.micros()
    == min(@curve.loss(@size, pages).micros() + share + crossed, longest.micros())

  @curve.loss(@size, pages) + (@bid?.loss(pages) else 0s) + @crossed_time(pages)
}

// Returns the microseconds that one more page would save a receiver, once `moved` have moved.
pub fn Side.page_gain(self, moved: Size) -> F64 {
  gain = @curve.next_page_gain(@size + moved)
  if @bid is some(bid) and moved < @lacking { gain + bid.per_page() } else { gain }
}

// Returns the microseconds that it would lose a donor, but for any cliff that it crosses.
pub fn Side.page_loss(self, moved: Size) -> F64 {
  loss = @curve.last_page_loss(@size - moved)
  if @bid is some(bid) { loss + bid.per_page() } else { loss }
}

pub data Offer { pages: Size, estimate: Estimate }

// Returns the best transfer of up to `limit` pages, or none if that isn't worth making. A donor of
// none stands for the unassigned pages, which nobody misses. A cliff is crossed only if nothing is
// worth moving above it.
pub fn appraise(donor: Side?, receiver: Side, limit: Size, settings: Settings) -> Offer? {
  spec choice = Choice { donor, receiver, limit }

  claim if result is some(offer) { choice.is_met_by(offer, settings) }
  claim if choice.is_worth_making(settings) { result is not none }

  if donor is some(side) {
    for at, cliff in reverse side.cliffs.rising {
      invariant every higher in side.cliffs.rising[at..] {
        room = side.size - higher.size
        if 0 < room < limit { not choice.within(room).pays(settings) }
      }

      above = side.size - cliff.size
      if 0 < above < limit and best_offer(donor, receiver, above, settings) is some(offer) {
        prove choice.is_sized_within(above, offer.pages, settings)
        return offer
      }
    }
  }

  best_offer(donor, receiver, limit, settings)
}

// Returns the best transfer that doesn't stop for a cliff, or none if that isn't worth making.
fn best_offer(donor: Side?, receiver: Side, limit: Size, settings: Settings) -> Offer? {
  spec choice = Choice { donor, receiver, limit }

  claim if result is some(offer) {
    choice.is_best_size(offer.pages, settings) and choice.is_repaid_by(offer, settings)
  }

  claim if choice.pays(settings) { result is not none }

  pages = paying_pages(donor, receiver, limit, settings.cost_per_page)
  if pages == 0 { return none }

  // A steep line stops a transfer short of the pages that the reports measured. If that leaves too
  // little to repay the cost, all of those pages may still do so.
  offer_of(pages, donor, receiver, settings)
    else offer_of(measured_pages(donor, receiver, limit), donor, receiver, settings)
}

// Returns a transfer of this many pages, or none if it wouldn't repay its loss and its cost.
fn offer_of(pages: Size, donor: Side?, receiver: Side, settings: Settings) -> Offer? {
  gain = receiver.gain(pages)
  loss = if donor is some(side) { side.loss(pages) } else { 0s }
  cost = settings.cost(pages)
  if gain > loss + cost { Offer { pages, estimate: Estimate { gain, loss, cost } } } else { none }
}

fn measured_pages(donor: Side?, receiver: Side, limit: Size) -> Size {
  wanted = min(limit, receiver.curve.latest.probe)
  if donor is some(side) { min(wanted, side.curve.lost_pages()) } else { wanted }
}

// Returns how many pages can move before one doesn't pay for itself. Each page gains no more than
// the one before it and loses no less, so a binary search finds that one.
fn paying_pages(donor: Side?, receiver: Side, limit: Size, cost_per_page: Duration) -> Size {
  spec choice = Choice { donor, receiver, limit }

  claim if result == 0 {
    limit == 0 or not choice.page_pays(0, cost_per_page)
  } else {
    choice.stops_at(result, cost_per_page)
  }

  claim result <= limit

  // For most pairs, even the first page doesn't pay. Between cliffs, often all of them do.
  if limit == 0 or not next_page_pays(donor, receiver, 0, cost_per_page) { return 0 }
  if next_page_pays(donor, receiver, limit - 1, cost_per_page) { return limit }

  var low: Size = 1, high = limit
  while low < high {
    invariant 0 < low <= high <= limit
    invariant choice.page_pays(low - 1, cost_per_page)
    invariant high == limit or not choice.page_pays(high, cost_per_page)
    decreases high - low

    moved = low + (high - low) / 2
    if next_page_pays(donor, receiver, moved, cost_per_page) {
      low = moved + 1
    } else {
      high = moved
    }
  }

  low
}

inline fn next_page_pays(donor: Side?, receiver: Side, moved: Size, cost: Duration) -> Bool {
  loss = if donor is some(side) { side.page_loss(moved) } else { 0.0 }
  (gain, price) = (receiver.page_gain(moved), loss + F64(cost.micros()))
  if receiver.bid is none { gain > price } else { outbids(gain, price) }
}

// What `appraise` has to decide, for claims to describe.
pub spec data Choice { donor: Side?, receiver: Side, limit: Size }

// Returns what the two curves say of moving this many pages.
pub spec fn Choice.estimate(self, pages: Size, settings: Settings) -> Estimate {
  Estimate {
    gain: @receiver.gain(pages),
    loss: if @donor is some(side) { side.loss(pages) } else { 0s },
    cost: settings.cost_per_transfer + settings.cost_per_page * pages,
  }
}

// Whether one more page would pay for itself, once `moved` have moved.
pub spec fn Choice.page_pays(self, moved: Size, cost_per_page: Duration) -> Bool {
  bid = if moved < @receiver.lacking { @receiver.bid } else { none }
  gain = with_bid(@receiver.curve.next_page_gain(@receiver.size + moved), bid)
  loss = if @donor is some(side) {
    with_bid(side.curve.last_page_loss(side.size - moved), side.bid)
  } else {
    0.0
  }

  price = loss + F64(cost_per_page.micros())
  gain > if @receiver.bid is none { price } else { price + price * rounding }
}

spec fn with_bid(price: F64, bid: Bid?) -> F64 {
  if bid is some(extra) { price + extra.per_page() } else { price }
}

// Whether the last of this many pages pays for itself, and the next doesn't or is over the limit.
pub spec fn Choice.stops_at(self, pages: Size, cost_per_page: Duration) -> Bool {
  0 < pages <= @limit
    and @page_pays(pages - 1, cost_per_page)
    and (pages == @limit or not @page_pays(pages, cost_per_page))
}

pub spec fn Choice.repays(self, pages: Size, settings: Settings) -> Bool {
  estimate = @estimate(pages, settings)
  estimate.gain > estimate.loss + estimate.cost
}

// Returns the most pages, within the limit, that both of the latest reports are about.
pub spec fn Choice.measured(self) -> Int {
  wanted = min(@limit, @receiver.curve.latest.probe)
  if @donor is some(side) { min(wanted, side.curve.pages_reported_lost()) } else { wanted }
}

// Whether the first page pays for itself, and so does the whole move, either at the size that the
// reports measured or at the size where it stops.
spec fn Choice.pays(self, settings: Settings) -> Bool {
  @limit > 0
    and @page_pays(0, settings.cost_per_page)
    and (@repays(@measured(), settings) or every pages: Size {
      if @stops_at(pages, settings.cost_per_page) { @repays(pages, settings) }
    })
}

// Whether a move goes up to where it stops. It has the measured size only if that wouldn't repay.
spec fn Choice.is_best_size(self, pages: Size, settings: Settings) -> Bool {
  @stops_at(pages, settings.cost_per_page)
    or (pages == @measured() and any stop: Size {
      @stops_at(stop, settings.cost_per_page) and not @repays(stop, settings)
    })
}

spec fn Choice.is_repaid_by(self, offer: Offer, settings: Settings) -> Bool {
  offer.pages > 0
    and offer.estimate == @estimate(offer.pages, settings)
    and offer.estimate.gain > offer.estimate.loss + offer.estimate.cost
}

spec fn Choice.within(self, limit: Size) -> Choice { Choice { ..self, limit } }

// Whether this is all the room that there is, or the part of it that's above one of the donor's
// cliffs.
spec fn Choice.has_room(self, room: Size) -> Bool {
  room == @limit
    or (0 < room < @limit
      and @donor is some(side)
      and any cliff in side.cliffs.rising { side.size - cliff.size == room })
}

pub spec fn Choice.is_worth_making(self, settings: Settings) -> Bool {
  any room: Size { @has_room(room) and @within(room).pays(settings) }
}

// Whether a move has the best size for some room, and nothing pays above any higher cliff.
pub spec fn Choice.is_sized(self, pages: Size, settings: Settings) -> Bool {
  any room: Size { @is_sized_within(room, pages, settings) }
}

spec fn Choice.is_sized_within(self, room: Size, pages: Size, settings: Settings) -> Bool {
  @has_room(room) and @within(room).is_best_size(pages, settings) and every less: Size {
    if less < room and @has_room(less) { not @within(less).pays(settings) }
  }
}

pub spec fn Choice.is_met_by(self, offer: Offer, settings: Settings) -> Bool {
  offer.pages <= @limit and @is_sized(offer.pages, settings) and @is_repaid_by(offer, settings)
}

// Whether the receiver's price for every page up to the limit exceeds the donor's, by enough to pay
// for the move. Unassigned pages have a price of zero. The donor isn't climbing, and would cross
// no cliff.
pub spec fn Choice.is_clear(self, most_loss: Int, least_gain: Int, settings: Settings) -> Bool {
  opaque

  @limit > 0
    and @receiver.curve.gains_at_least(least_gain, @receiver.size, @limit)
    and (if @donor is some(side) {
      side.size <= 1 << 56
        and side.curve.loses_at_most(most_loss, side.size, @limit)
        and side.bid is none
        and every cliff in side.cliffs.rising {
          not side.size - @limit < cliff.size <= side.size + side.due
        }
    } else {
      most_loss == 0
    })
    and (least_gain - most_loss - settings.cost_per_page.micros()) * @limit
      > settings.cost_per_transfer.micros()
}

pub proof fn a_clear_choice_moves_every_page(
  choice: Choice,
  most_loss: Int,
  least_gain: Int,
  settings: Settings,
) {
  require choice.is_clear(most_loss, least_gain, settings)

  claim choice.is_worth_making(settings)
  claim every pages: Size {
    if choice.is_sized(pages, settings) { pages == choice.limit }
  }

  cost = settings.cost_per_page
  curve.gains_are_at_least_the_price(
    choice.receiver.curve, least_gain, choice.receiver.size, choice.limit,
  )
  if choice.donor is some(side) {
    curve.losses_are_at_most_the_price(side.curve, most_loss, side.size, choice.limit)
  }

  prove every moved in 0..choice.limit { choice.page_pays(moved, cost) } by {
    gain = choice.receiver.page_gain(moved)
    a_climber_gains_no_less(choice.receiver, moved, F64(least_gain) - 0.25)
    loss = if choice.donor is some(side) {
      side.curve.last_page_loss(side.size - moved)
    } else {
      0.0
    }

    a_microsecond_is_told_apart(gain, loss, least_gain, most_loss, cost.micros())
  }

  prove choice.repays(choice.limit, settings)
  prove choice.has_room(choice.limit) and choice.within(choice.limit).pays(settings)
}

proof fn a_climber_gains_no_less(side: Side, moved: Size, least: F64) {
  require side.curve.next_page_gain(side.size + moved) >= least

  claim side.page_gain(moved) >= least
}

proof fn a_microsecond_is_told_apart(
  gain: F64,
  loss: F64,
  least_gain: Int,
  most_loss: Int,
  cost: Int,
) {
  require 0 <= most_loss, 0 <= cost, most_loss + cost < least_gain <= 1h.micros()
  require gain >= F64(least_gain) - 0.25, 0.0 <= loss <= F64(most_loss) + 0.25

  claim gain > loss + F64(cost) and outbids(gain, loss + F64(cost))
}
