// Chooses the one bid that counts in an interval. If several counted, their consumers could split
// the pages between them, and none would reach its cliff.
import ./bid { Bid, outbids }
import ./cliffs { Cliff, Cliffs }
import ./consumer { Consumer }
import ./curve { Curve }
import ./ledger { Account, Ledger }
import ./settings { Settings, StepSize }

pub data Climb { name: Text, goal: Int, bid: Bid }  // The goal is the size of the cliff.

// Returns the interval's climb, if it's this consumer's.
pub fn climb_of(name: Str, chosen: Climb?) -> read Climb? {
  if chosen is some(climb) and climb.name == name { climb } else { none }
}

// A consumer that reported.
data Party {
  name: Str,
  account: Account,
  curve: Curve,
  cliffs: read Cliffs,
  step: StepSize,
  may_climb: Bool,
}

fn Party.with_due(self) -> Int { @account.with_due() }

// Where a bidder's pages could come from: the other parties, and the available unassigned pages.
data Market { parties: [Party], available: Int, settings: Settings }

// Returns the highest bid that's in reach, and whose it is. A consumer that has abandoned two
// climbs is passed over.
pub fn choose(ledger: Ledger, consumers: Map<Text, Consumer>, settings: Settings) -> Climb? {
  claim if result is some(climb) { climb.is_for_a_cliff(ledger, consumers) }
  claim if result is some(climb) {
    consumers.get(climb.name) is some(climber) and climber.attempts.abandoned < 2
  }

  if consumers.all((_, consumer) => consumer.cliffs.rising.is_empty()) { return none }

  parties = consumers.filter_map((name, consumer) => Party {
    name,
    account: try ledger.accounts.get(name),
    curve: try consumer.curve,
    cliffs: consumer.cliffs,
    step: consumer.step.pages,
    may_climb: consumer.attempts.may_climb(),
  })

  Market { parties, available: ledger.unassigned.spare(), settings }.highest_in_reach()
}

fn Market.highest_in_reach(self) -> Climb? {
  // A bid that's out of reach never counts, and none that's in reach beats the one that does.
  claim if result is some(climb) { @supports(climb) }
  claim every party in @parties { @has_none_better(result, party, party.cliffs.rising) }

  var best: Climb? = none
  for done, party in @parties {
    if not party.may_climb { continue }
    for at, cliff in party.cliffs.rising {
      invariant every other in @parties[..done] {
        @has_none_better(best, other, other.cliffs.rising)
      }

      invariant @has_none_better(best, party, party.cliffs.rising[..at])

      climb = Climb { name: party.name, goal: cliff.size, bid: party.bid_for(cliff) else continue }
      if best is some(leader) and not climb.beats(leader) { continue }
      if @is_in_reach(party, climb.bid) { best = climb }
    }
  }

  best
}

// A tie goes to the name that sorts first, and then to the nearer cliff.
fn Climb.beats(self, other: Climb) -> Bool {
  if @bid.exceeds(other.bid) { return true }
  if other.bid.exceeds(@bid) { return false }
  if @name != other.name { @name < other.name } else { @bid.lacking < other.bid.lacking }
}

// Returns none if the cliff is held, or lacks more pages than any tuner has.
fn Party.bid_for(self, cliff: Cliff) -> Bid? {
  size = @with_due()
  if cliff.size <= size { return none }
  Bid { time: @cliffs.time_between(size, cliff.size), lacking: try Size.of(cliff.size - size) }
}

// Whether all of the pages that a bid lacks could be had for less than they'd gain.
fn Market.is_in_reach(self, bidder: Party, bid: Bid) -> Bool {
  // However high a bid is, it's never for more pages than the others could spare.
  claim if result { bid.lacking <= @available + spare_pages(@parties, bidder) }

  gain = bidder.curve.next_page_gain(bidder.with_due()) + bid.per_page()
  cost = F64(@settings.cost_per_page.micros())
  if not outbids(gain, cost) { return false }

  var found = @available
  for at, other in @parties {
    invariant found <= @available + spare_pages(@parties[..at], bidder)

    if found >= bid.lacking { break }
    if other.name == bidder.name { continue }
    spare = other.spare_for(bid, min(bidder.step, bid.lacking))
    found += other.cheap_pages(spare, price => outbids(gain, price + cost))
  }

  found >= bid.lacking
}

// Returns how many pages this has above its minimum, and above each held cliff that a transfer of
// `pages` wouldn't repay at that bid.
fn Party.spare_for(self, bid: Bid, pages: StepSize) -> Size {
  barrier = @cliffs.rising.last_where(
    cliff => cliff.size <= @with_due()
      and not bid.exceeds(Bid { time: cliff.time.micros(), lacking: pages })
  )
  kept = max(@account.minimum, barrier?.size else 0)
  max(@account.pages - @account.outgoing - kept, 0)
}

// Counts the pages that are cheap, out of the first `most` that this would give. Each is priced no
// lower than the one before it, so a binary search finds the first that isn't.
fn Party.cheap_pages(self, most: Size, is_cheap: pure fn(F64) -> Bool) -> Size {
  claim result <= most

  size = @account.pages - @account.outgoing
  var low: Size = 0, high = most
  while low < high {
    decreases high - low

    // Often none of them is cheap or all are, so the two ends are tried first.
    given = if low == 0 { 0 } else if high == most { high - 1 } else { low + (high - low) / 2 }
    if is_cheap(@curve.last_page_loss(size - given)) { low = given + 1 } else { high = given }
  }

  low
}

// Whether the bid is that of a cliff that's reported and isn't held.
pub spec fn Climb.is_for_a_cliff(self, ledger: Ledger, consumers: Map<Text, Consumer>) -> Bool {
  ledger.accounts.get(@name) is some(account)
    and consumers.get(@name) is some(consumer)
    and is_bid_of(self, consumer.cliffs.rising, account.pages + account.incoming)
}

spec fn is_bid_of(climb: Climb, cliffs: [Cliff], size: Int) -> Bool {
  opaque

  top = size + climb.bid.lacking
  (any cliff in cliffs { cliff.size == top })
    and climb.goal == top
    and climb.bid.time
      == cliffs.sum(cliff => if size < cliff.size <= top { cliff.time.micros() } else { 0 })
}

// Whether a climb is for a cliff of a consumer that may climb, and in reach.
spec fn Market.supports(self, climb: Climb) -> Bool {
  any party in @parties {
    party.name == climb.name
      and party.may_climb
      and is_bid_of(climb, party.cliffs.rising, party.with_due())
      and @is_in_reach(party, climb.bid)
  }
}

// Whether none of these cliffs of a party's has a bid in reach that beats `best`.
spec fn Market.has_none_better(self, best: Climb?, party: Party, cliffs: [Cliff]) -> Bool {
  every cliff in cliffs {
    if party.may_climb and party.bid_for(cliff) is some(bid) and @is_in_reach(party, bid) {
      best is some(leader) and not Climb { name: party.name, goal: cliff.size, bid }.beats(leader)
    }
  }
}

spec fn spare_pages(parties: [Party], bidder: Party) -> Int {
  parties.sum(other => if other.name == bidder.name { 0 } else { max(other.account.spare(), 0) })
}
