# tuner
A Stet package that moves a fixed allowance of memory among competing consumers, such as caches, sort
buffers and pools. In each interval they report the time that they'd have saved with a little more and
lost with a little less. The tuner fits a benefit curve to each, and proposes transfers from the least
needy to the neediest. It only keeps the books: it allocates nothing for you, and reads no clock.

Add it to your project with `stet add PATH/TO/tuner local/tuner`, and then:

```stet
import local/tuner { Report, Settings, Tuner }

fn main() {
  var memory = Tuner.new(1000, Settings { cost_per_page: 10us })
  memory.add("cache", 500, minimum: 100)
  memory.add("sort", 500, minimum: 100)

  // In each interval, every consumer says what 20 pages more or fewer would have meant.
  memory.report("cache", Report { probe: 20, saved: 80ms, lost: 84ms })
  memory.report("sort", Report { probe: 20, saved: 5ms, lost: 6ms })

  for transfer in memory.propose() {
    // Have the donor free up to transfer.pages, and only then confirm. Here it manages 30 of 50.
    freed = 30
    granted = memory.confirm(transfer.id, freed)
    Console.print("{transfer.receiver} may grow by {granted} pages")

    // If the donor may free more later, leave the transfer open instead.
    if freed < transfer.pages { memory.close(transfer.id) }
  }
}
```

That prints `cache may grow by 30 pages`. For a day and a night in a small database, with a slow donor,
build the demo with `stet build demo/main.stet -o tmp/demo`, and run `tmp/demo`.

## Calls
| Call | What it does |
|-|-|
| `Tuner.new(total, settings)` | Starts with every page unassigned. A page is any unit that you like. |
| `add(name, pages, minimum)` | Adds a consumer, out of the unassigned pages. |
| `remove(name)` | Makes its pages unassigned again. Close its open transfers first. |
| `set_minimum(name, minimum)` | Changes its minimum at once, to anything from zero up to the pages that it has now, less any that it [has been asked for](#changing-a-minimum). No page moves. |
| `report(name, report, cliffs)` | Takes what it measured in this interval, at the size that it has now, and any [cliffs](#cliffs). |
| `propose()` | Ends the interval, and returns new transfers, each with its estimated gain, loss and cost. |
| `confirm(id, released)` | Takes the donor's **running total** for a transfer, and returns how many more pages the receiver now has. The transfer ends when all of it is confirmed. |
| `close(id)` | Ends a transfer early. The donor keeps the rest. A transfer never expires by itself. |
| `pages(name)`, `minimum(name)`, `step(name)`, `curve(name)`, `names()` | Describe the consumers. |
| `total()`, `unassigned()`, `available()` | Count pages. The available ones are unassigned, and not on offer to anyone. |
| `transfer(id)`, `open_transfers()` | Describe the open transfers. |

A transfer whose `donor` is none offers unassigned pages. Confirm it like any other. A call that can't
be honored fails with a `Refusal`. To use a tuner from several tasks, keep it in a shared type, as
tests/sharing.tests does.

| Setting | Default | Meaning |
|-|-|-|
| `cost_per_transfer`, `cost_per_page` | 0s | The cost of moving. A transfer has to repay it in one interval. Raise it to move less on noise. |
| `max_step` | a twentieth of the total | The most pages proposed to or from one consumer in an interval. |

## Changing a minimum
A sort can keep the 500 pages that it has during a run with `memory.set_minimum("sort", 500)`, and spare
them afterwards with `memory.set_minimum("sort", 0)`. An interval's proposals and the reach of its bids go
by the minimums that stand when it ends. The consumer keeps its reports, baseline, step, rest and counts of
refusals and abandoned climbs, and a new minimum isn't a change of workload.

| A minimum is refused if it's | With |
|-|-|
| for an unknown name | `no_such_consumer` |
| negative | `negative_pages` |
| above the consumer's pages. Those due to it don't count until they're confirmed | `below_minimum` |
| above what it would have left if it released all that it has been asked for | `has_open_transfer` |

So a sort with 500 pages that has been asked for 50 can set no more than 450. To keep them all, close that
transfer first, which counts like any other early close.

## How it decides
- **The curve.** A line is fitted to the worth of a page at each size reported in the last eight
  intervals, with recent reports counting for more. The benefit is the area under it.
- **The latest report.** No estimate favors a move more than that does. A consumer that's smaller than
  its probe reports the loss of all that it has, so each of its pages is priced at that share or more.
- **The transfers.** The neediest consumer takes unassigned pages first, and then those of the least
  needy, until the next page wouldn't pay for itself, or a step or a minimum stops it. If that's
  too few pages to repay the cost, it tries the *measured size*: the most pages that both reports are
  about, and that there's room for. A donor whose transfers are closed with less than half released,
  twice in a row, is asked last until it releases half of one, however small. Every early close counts,
  whatever its reason. While such a donor has a transfer open from an earlier interval, no such donor is
  asked, for any receiver. Other donors still are.
- **The step.** It's halved when a consumer turns from giving to receiving or back, and then holds for
  four intervals. After those it goes straight back to `max_step` if the workload has changed, in the
  interval that proposed that reversal or since. Otherwise it grows by half in each interval that brings
  the consumer a new transfer. Time spent waiting for a slow transfer doesn't count.
- **When a turn counts.** Giving counts when it's proposed. Receiving counts when a confirmation first
  brings a transfer to half or more, so a consumer that last gave is only waiting while it's offered pages.
  But receiving counts at the proposal if the receiver has refusals of its own: a transfer of its pages has
  been closed below half, and it hasn't released half of one since.
- **A change of workload.** Each consumer's first report at its present size is its *baseline*. The
  workload changes when anybody's `saved` or `lost`, page for page, is more than twice its baseline's
  or less than half, or the sum of its cliffs' times is. That report is then the baseline. A consumer's
  very first report is a change too, and so is removing a consumer.

Give all consumers the same interval, and keep each probe small, since the tuner settles anywhere
within about a probe of the best size. It assumes diminishing returns, so it won't find a gain that
only begins beyond the probe, unless that's reported as a cliff. And a report in which more pages would
save more than fewer would lose is averaged: one of 100 ms saved and nothing lost, with a probe of 10,
values a page at 5 ms and not 10.

Proposing takes time in the square of the number of consumers: about 60 ms for a thousand, or 250 ms if
the cost rules out most moves.

A transfer that's larger than the probe supposes that the reported worth of a page carries on, so it can
overshoot. If you see that often, bring `max_step` closer to the probe. And close a transfer whose donor
has gone quiet, since its receiver counts on those pages until you do.

No rule can always tell a swing from a new workload, and this one has its limits:
- Very noisy reports look like changes. One such consumer keeps bringing everybody's step back.
- After a smaller change, a step can stay too small to repay the cost of moving. So it can after a
  change of any size that's first reported just as the consumer's own size changes.
- A donor that has refusals of its own can still lose its step to offers that bring nothing.
- A halved step doesn't come back while its consumer, having last given, is offered pages in every interval.
  With a cost, many refusing donors can stall a willing one in that way.

## Cliffs
A scan that needs 300 pages gains nothing from 299, and a small probe can't show that. So it reports a
`Cliff`: a size, and the time saved in an interval by having at least that many pages.

```stet
import local/tuner { Cliff, Report, Tuner }

fn main() {
  var memory = Tuner.new(1000)
  memory.add("pool", 820)
  memory.add("scan", 180)

  for _ in 0..5 {
    memory.report("pool", Report { probe: 10, saved: 10ms, lost: 10ms })
    fits = Cliff { size: 300, time: 600ms }
    memory.report("scan", Report { probe: 10, saved: 0s, lost: 0s }, cliffs: [fits])
    for transfer in memory.propose() { _ = memory.confirm(transfer.id, transfer.pages) }
    if memory.pages("scan") is some(pages) { Console.print("{pages}") }
  }
}
```

That prints 230, 280, 300, 300 and 300. Leave the cliffs' times out of `saved` and `lost`, and list the
cliffs with every report, in any order. The report is refused if a size or a time isn't positive, or a
size is repeated.

- **Keeping one.** A consumer *holds* a cliff if its pages, with those due to it, reach that size. A
  transfer stops at the donor's highest held cliff. If that leaves nothing worth proposing, the next one
  down is tried, and so on. A transfer that *crosses* a cliff has its whole time added to its loss. A
  donor whose first page would cross one is asked after the others, but before those that keep refusing.
- **Reaching one.** A cliff that isn't held has a *bid*: its time, plus those of the lower ones that
  aren't held, divided by the pages that it lacks. It's *in reach* if that many pages could be had for
  less than they'd gain, as NOTES.md spells out. Only the highest bid in reach counts in an interval,
  and its consumer *climbs*: each page that it lacks gains the bid on top of its curve, and each that it
  would give loses the bid on top.
- **Giving up.** A consumer *abandons* a climb the first time that it's asked for pages after being offered
  some as the climber, if its pages and those due are then short of the latest such offer's cliff. After two
  of those, its bids are passed over, and the highest other one in reach counts. It keeps its held cliffs,
  and still trades by its curve. A change of workload clears everybody's count as that interval ends.

The limits:
- Steps, rests and minimums still apply, so a climb may take many intervals. Its gains arrive only at
  the top, though each transfer's estimate has a share of them.
- A climb can stall or be undone if donors refuse or prices rise. It stalls too if a step's share can't
  repay `cost_per_transfer`. While a stalled bid is the highest in reach, no other counts.
- A climb that has become worthwhile can stay barred until the workload changes.
- A climb that reaches its cliff isn't abandoned. So one that keeps losing that cliff again can be repeated
  for ever.
- The order of donors is fixed before an interval's first transfer. One that a transfer brings down to a
  cliff keeps its place, so a second receiver may cross that cliff, if it repays it, before a donor with
  dearer pages is asked.
- A held cliff is kept until one transfer repays it, however many pages it ties up.
- At worst, proposing takes time in the square of the number of consumers and cliffs. A thousand
  consumers with ten cliffs each took from 90 to 450 ms.

## What's proved
The claims are in tuner.stet, and the laws that follow from them in proved.stet.

**The books**
- The allocations and the unassigned pages always add up to the total, which never changes.
- Nobody is below their minimum, or would be if every open transfer were carried out.
- Apart from adding or removing a consumer, only `confirm` changes an allocation. It moves just the
  newly released pages, from that donor to that receiver, so repeated or reordered confirmations move
  no page twice. The id of a transfer that has ended is never used again.
- Only `set_minimum` changes an existing consumer's minimum, and only for the one that it names. It leaves
  everybody's pages, transfers, reports, baseline, step, rest and refusals as they were, and isn't a change
  of workload.
- Valid calls to `add`, `remove`, `set_minimum`, `report`, `confirm` and `close` are never refused, and a
  refused one changes nothing. Which reason it gives is only tested.

**What may be proposed**
- Each proposal's estimated gain exceeds its estimated loss plus the cost of moving. Page for page,
  that gain is no more than the receiver reported in this interval, and that loss is no less than the
  donor did. The donor's report counts for its probe, or for the pages that it had when it reported if
  it had some, but fewer than that. What a bid or a crossed cliff adds is left out of that comparison.
- The gain and the loss are exactly what the two consumers' curves give, plus the climber's share of its
  bid and the times of the cliffs crossed. That counts the pages that are still due to the receiver, and
  the transfers earlier in the list.
- No transfer crosses a cliff unless its gain exceeds that cliff's whole time, on top of the rest of its
  loss and its cost.
- At most one bid counts in an interval, and it's that of a reported cliff that isn't held. The interval's
  gains never count a consumer's cliffs for more than the times of those that it doesn't hold.
- A consumer that has abandoned two climbs doesn't climb, and its gains are only its curve's. Its count goes
  up just when it abandons one, and only a change of workload clears it.
- Among the others, the bid that counts is the highest one in reach. It's proved to have passed the test of
  reach, and to beat any other that was considered and would pass. That every cliff is considered, and that
  the test counts the right pages, is only tested.
- In an interval, a consumer only gives or only receives, and no more than its step in all.
- A donor isn't asked while a transfer of its pages from an earlier interval is open, or in the three
  intervals after one is closed. One that has refused twice in a row isn't asked while any such donor has
  a transfer open from an earlier interval.
- A close counts as a refusal just when less than half was released. A confirmation clears a donor's
  refusals just when it moves a page, and leaves half or more released.

**The steps**
- A reversal halves a consumer's step when it counts, down to one page, and a transfer counts as receiving
  at most once. The step holds for four intervals. Then it's `max_step` if the workload has changed, and
  otherwise grows by half in each interval with a new transfer. Intervals in which the consumer waits don't
  count, and no call but `propose` and `confirm` changes the step.
- Offering pages to a consumer that has no refusals never lowers its step, or makes a reversal of its next
  gift. Nor does confirming less than half of them, or closing the transfer.
- A consumer that gives in one interval, receives in the next, and so on, has its step halved each time, if
  each offer counts before it gives again. While the workload doesn't change, that holds however many quiet
  intervals and fruitless offers lie between the turns, unless an offer from before the last change has yet
  to count.
- Removing a consumer is a change of workload. Whether a report is one is decided by comparing it with a
  baseline, exactly as described above. That each baseline is stored and kept up to date is only tested.

It isn't proved that the moves die down. A consumer that goes one way for several intervals can win its
step back before it turns, and with a cliff that it keeps reaching, that can go on for ever.

**What has to be proposed**

These rules apply only if the donor may be asked, as given above. They cover the pages
that there's *room* for, within both steps and above the donor's minimum. A halved step can leave too
little room to repay the cost of moving, and then nothing has to be proposed.
- A move is proposed if the curves say that both its first page and the whole move pay. The whole move is
  either the pages that each pay for themselves, or the measured size. The exception is a move that no
  longer fits or pays after the interval's other transfers. The bid that counts and the cliffs crossed are
  included, and it's enough that the part of the move above one of the donor's cliffs pays.
- A transfer's last page pays for itself, and the next one wouldn't, or there's no room for it. It has
  the measured size instead only if those pages wouldn't repay the cost. The room may end at a cliff of
  the donor's, and goes past one only if the move above it wouldn't pay. For the climber, a page doesn't pay
  if it does so only by as little as rounding could explain.
- A clear gain is proposed in full, however small the donor, unless one of the two is in another transfer
  first. A gain is clear if moving all that there's room for would pay even at the receiver's lowest price
  for those pages and the donor's highest, by both their latest reports and their fitted lines. That covers
  prices in whole microseconds, up to an hour for a page, and gains that fit in a Duration. It leaves out
  a donor that's climbing, or that would cross a cliff.

No lookup or arithmetic can panic, but for the three checks below.

## What's checked at run time
The count of transfers, a report's age, and the pages due to one receiver are checked for overflow. No
real run should reach those limits.

## What's only tested
- **The fit.** The proofs take each consumer's line as given, along with the area under it and the price
  of a single page. A bad one could hold back a good move or change its size, but couldn't cause one that
  the latest reports are against, page for page. The curves are compared with a plain least-squares fit
  of the last eight intervals. A flat gain that has been steady for that long is tested to get its move,
  from a donor of any size, and so are first reports of diminishing returns, however steep.
- **The order.** That the neediest is served first, from the unassigned pages and then by the least
  needy, with donors on the edge of a cliff later and those that keep refusing last, is compared with a
  plain planner, also as minimums change. So is stopping at the very first page that doesn't pay.
- **Who climbs.** Which pages are in reach, that every reported cliff gets its bid, and who wins a tie,
  are compared with that planner, which counts a page at a time. With flat reports, an exact tie is tested
  to be out of reach.
- **Which reports count.** The proofs take it as given that the right report is stored as the baseline,
  that a consumer's last report of an interval is the one that's held against it, and that any one change
  or removal counts for everybody when the interval ends. The steps of whole runs are compared with a plain
  model for that. That a report's cliffs reach that comparison is tested by examples.
- **Where it ends up.** With prompt donors and no cost of moving, three simulated consumers come within
  0.1% of the least possible time in 20 intervals, and stay within 1% when reports are off by up to 30%.
  Two others settle though each transfer takes up to 20 intervals, and so do two whose transfers
  have a cost. None of those reports a cliff. A pool and one or two climbers settle too, unless a climb
  keeps reaching its top.
- That a willing donor is reached past up to thirty that release less than half, or up to ten with a
  `cost_per_transfer` or a receiver whose gains fall off, when transfers are closed up to five intervals late.
  Those runs start with whole steps.
- That tasks can share a tuner, and change minimums while donors release.
