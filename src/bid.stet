// What a cliff that isn't held is worth, for each of the pages that its consumer lacks.
import ./cliffs { Micros }
import ./curve { longest, saturated }

// The time is that of the cliff, and of the lower ones that aren't held. A bid is kept as a
// fraction, so that ties and shares are exact.
pub data Bid { time: Micros, lacking: Size } where lacking > 0

pub fn Bid.per_page(self) -> F64 {
  claim result >= 0.0 and result.is_finite()

  // The prover doesn't follow a conversion from an i128, so the time is converted in two parts.
  unit = 1 << 53
  (F64(Int(@time / unit)) * F64(unit) + F64(Int(@time % unit))) / F64(@lacking)
}

// A bid, a curve and a cost are added up as floats, whose rounding could tip an exact tie either
// way. This share of a price is well above that rounding, and under a microsecond in 100 days.
pub const rounding = 1e-13

// Whether a page gains a bidder more than its price, which includes the cost of moving it.
pub fn outbids(gain: F64, price: F64) -> Bool { gain > price + price * rounding }

pub fn Bid.exceeds(self, other: Bid) -> Bool {
  claim result == (@time * other.lacking > other.time * @lacking)

  // Those products may not fit in an i128, but the remainders' do.
  (whole, other_whole) = (@time / @lacking, other.time / other.lacking)
  if whole != other_whole { return whole > other_whole }
  (@time % @lacking) * other.lacking > (other.time % other.lacking) * @lacking
}

// Returns the share of this many of the pages that are lacking, rounded down.
pub fn Bid.gain(self, pages: Size) -> Duration {
  claim result.micros() == min(@share_down(pages), longest.micros())

  duration_of(@time.mul_div(pages, @lacking, :floor))
}

// Returns the share of this many pages that are given up, rounded up.
pub fn Bid.loss(self, pages: Size) -> Duration {
  claim result.micros() == min(@share_up(pages), longest.micros())

  duration_of(@time.mul_div(pages, @lacking, :ceiling))
}

// A share is none if it's too long even for an i128.
fn duration_of(share: i128?) -> Duration {
  proved require if share is some(micros) { micros >= 0 }

  if share is some(micros) { saturated(micros) } else { longest }
}

pub spec fn Bid.share_down(self, pages: Int) -> Int {
  claim if pages >= 0 { result >= 0 }

  @time * pages / @lacking
}

pub spec fn Bid.share_up(self, pages: Int) -> Int {
  claim if pages >= 0 { result >= 0 }

  (@time * pages + @lacking - 1) / @lacking
}
