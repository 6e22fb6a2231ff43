// Chooses the one bid that counts in an interval. If several counted, their consumers could split
// the pages between them, and none would reach its cliff.
import ./bid { Bid }
import ./cliffs { Cliff, Cliffs }
import ./consumer { Consumer }
import ./curve { Curve }
import ./ledger { Account, Ledger }
import ./settings { Settings, StepSize }

pub data Climb { name: Text, bid: Bid }

// A consumer that reported.
data Party { name: Str, account: Account, curve: Curve, cliffs: read Cliffs, step: StepSize }

// Returns the highest bid that's in reach, and whose it is.
pub fn choose(ledger: Ledger, consumers: Map<Text, Consumer>, settings: Settings) -> Climb? {
  if consumers.all((_, consumer) => consumer.cliffs.rising.is_empty()) { return none }

  parties = consumers.filter_map((name, consumer) => Party {
    name,
    account: try ledger.accounts.get(name),
    curve: try consumer.curve,
    cliffs: consumer.cliffs,
    step: consumer.step.pages,
  })

  var best: Climb? = none
  for party in parties {
    for cliff in party.cliffs.rising {
      climb = Climb { name: party.name, bid: party.bid_for(cliff) else continue }
      if best is some(leader) and not climb.beats(leader) { continue }
      if party.can_reach(climb.bid, parties, ledger.unassigned.spare(), settings) { best = climb }
    }
  }

  best
}

// A tie goes to the name that sorts first, and then to the nearer cliff.
fn Climb.beats(self, other: Climb) -> Bool {
  if @bid.exceeds(other.bid) { return true }
  if other.bid.exceeds(@bid) { return false }
  if @name != other.name { @name < other.name } else { @bid.lacking < other.bid.lacking }
}

// Returns none if the cliff is held, or lacks more pages than any tuner has.
fn Party.bid_for(self, cliff: Cliff) -> Bid? {
  size = @account.pages + @account.incoming
  if cliff.size <= size { return none }
  Bid { time: @cliffs.time_between(size, cliff.size), lacking: try Size.of(cliff.size - size) }
}

// Whether all of the pages that a bid lacks could be had for less than they'd gain.
fn Party.can_reach(self, bid: Bid, parties: [Party], available: Int, settings: Settings) -> Bool {
  gain = @curve.next_page_gain(@account.pages + @account.incoming) + bid.per_page()
  cost = F64(settings.cost_per_page.micros())
  if gain <= cost { return false }

  var found = available
  for other in parties {
    if found >= bid.lacking { break }
    if other.name == @name { continue }
    spare = other.spare_for(bid, min(@step, bid.lacking))
    found += other.cheap_pages(spare, price => price + cost < gain)
  }

  found >= bid.lacking
}

// Returns how many pages this has above its minimum, and above each held cliff that a transfer of
// `pages` wouldn't repay at that bid.
fn Party.spare_for(self, bid: Bid, pages: StepSize) -> Size {
  barrier = @cliffs.rising.last_where(
    cliff => cliff.size <= @account.pages + @account.incoming
      and not bid.exceeds(Bid { time: cliff.time.micros(), lacking: pages })
  )
  kept = max(@account.minimum, barrier?.size else 0)
  max(@account.pages - @account.outgoing - kept, 0)
}

// Counts the pages that are cheap, out of the first `most` that this would give. Each is priced no
// lower than the one before it, so a binary search finds the first that isn't.
fn Party.cheap_pages(self, most: Size, is_cheap: pure fn(F64) -> Bool) -> Size {
  size = @account.pages - @account.outgoing
  var low: Size = 0, high = most
  while low < high {
    decreases high - low

    // Often none of them is cheap or all are, so the two ends are tried first.
    given = if low == 0 { 0 } else if high == most { high - 1 } else { low + (high - low) / 2 }
    if is_cheap(@curve.last_page_loss(size - given)) { low = given + 1 } else { high = given }
  }

  low
}
