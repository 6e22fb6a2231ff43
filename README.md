# tuner
This Stet package shares a fixed allowance of memory among the *consumers* that compete for it, such as an
application's caches, sort buffers and pools. Each consumer regularly reports the time that it would have
saved with a little more memory, and lost with a little less. The tuner then proposes *transfers* from the
least needy to the neediest.

The tuner only keeps the books. It allocates nothing and reads no clock, so your program frees the memory
and then tells it.

## Getting started
Add the package to your project with `stet add PATH/TO/tuner local/tuner`. Save this program as
src/main.stet, and run it with `stet run src/main.stet`.

```stet
import local/tuner { Report, Settings, Tuner }

fn main() {
  var memory = Tuner.new(1000, Settings { cost_per_page: 10us })
  memory.add("cache", 500, minimum: 100)
  memory.add("sort", 500, minimum: 100)

  // In each interval, every consumer says what 20 pages more or fewer would have meant.
  memory.report("cache", Report { probe: 20, saved: 80ms, lost: 84ms })
  memory.report("sort", Report { probe: 20, saved: 5ms, lost: 6ms })

  for transfer in memory.propose() {
    // Have the donor free up to transfer.pages, and only then confirm. Here it manages 30 of 50.
    freed = 30
    granted = memory.confirm(transfer.id, freed)
    Console.print("{transfer.receiver} may grow by {granted} pages")

    // If the donor may free more later, leave the transfer open instead.
    if freed < transfer.pages { memory.close(transfer.id) }
  }
}
```

It prints `cache may grow by 30 pages`. A real program keeps the tuner, and goes on reporting, proposing and
confirming. The demo does that for a day and a night in a small database. To see it, run
`stet run demo/main.stet` in this folder.

## Terms
- A *page* is the unit of memory, and can have any size that you like.
- An *interval* is the time between two calls of `propose`. All consumers should measure the same one.
- A report's *probe* is the number of pages that it's about. Its `saved` is the time that so many more would
  have saved, and its `lost` is the time that so many fewer would have lost.
- A consumer's *curve* is the tuner's estimate of what each page is worth to it, from its recent reports.
- A transfer *asks* a *donor* for pages, and *offers* them to a *receiver*. It's *open* until you've
  confirmed them all or closed it, and until then its unconfirmed pages are *due* to the receiver.
- A consumer's *step* is the most pages that it can be asked for or offered in one interval. The step shrinks
  at a *reversal*, which is a turn from giving to receiving, or back.
- A *rest* is the three intervals in which a donor isn't asked again, after you close a transfer of its pages.
- A donor *refuses* a transfer if you close it with less than half released, whatever your reason. Its
  refusals are cleared when it releases half of a transfer. It *keeps refusing* if it has two or more.
- A consumer's *baseline* is an earlier report that it made at its present size. A report that's very
  different from the baseline shows that the *workload has changed*.
- A *cliff* is a size at which a consumer saves time all at once, as a scan does when its table fits.
- A *bid* is what a cliff is worth for each page that its consumer still lacks. A consumer *climbs* while
  the tuner counts its bid.

## Calls
| Call | What it does |
|-|-|
| `Tuner.new(total, settings)` | Starts with every page unassigned. |
| `add(name, pages, minimum)` | Adds a consumer, out of the unassigned pages. It's never asked to go below its minimum. |
| `remove(name)` | Makes a consumer's pages unassigned again. Close its open transfers first. |
| `set_minimum(name, minimum)` | [Changes a consumer's minimum](#changing-a-minimum) at once. No page moves. |
| `report(name, report, cliffs)` | Takes what a consumer measured in this interval, at the size that it has now, and any [cliffs](#cliffs). A second report replaces the first. |
| `propose()` | Ends the interval, and returns new transfers, each with its estimated gain, loss and cost. A consumer that didn't report neither gives nor receives. |
| `confirm(id, released)` | Takes the donor's **running total** for a transfer, and returns how many more pages the receiver now has. The transfer ends when all of it is confirmed. |
| `close(id)` | Ends a transfer early. The donor keeps the rest. A transfer never expires by itself. |
| `pages(name)`, `minimum(name)`, `step(name)`, `curve(name)`, `names()` | Describe the consumers. |
| `total()`, `unassigned()`, `available()` | Count pages. The available ones are unassigned, and not on offer to anyone. |
| `transfer(id)`, `open_transfers()` | Describe the open transfers. |

A transfer whose `donor` is none offers unassigned pages, and you confirm it like any other. A call that
can't be honored fails with a `Refusal`. To use a tuner from several tasks, keep it in a shared type, as
tests/sharing.tests does.

| Setting | Default | Meaning |
|-|-|-|
| `cost_per_transfer`, `cost_per_page` | 0s | These are the cost of moving. Raise them to move less on noise. |
| `max_step` | a twentieth of the total | Every step starts at this size, and never exceeds it. |

A transfer has to repay its cost in one interval. If you can wait longer, divide your costs by the intervals
that you can wait.

## How it decides
**The curve.** The tuner fits a line to the worth of a page at each size reported in the last eight intervals,
with recent reports counting for more. A gain or a loss is the area under that line, but no estimate favors
a move more than the latest report does. A consumer that's smaller than its probe should report the loss of
all that it has, and each of its pages is priced at that share or more.

**The transfers.** The neediest consumer takes unassigned pages first, and then those of the least needy. It
goes on until the next page wouldn't pay for itself, or a step or a minimum stops it. If that's too few pages
to repay the cost, the tuner tries the *measured size*, which is the most pages that both reports are about
and that there's room for.

**The donors.** A donor isn't asked while it rests, or while a transfer of its pages is open from an earlier
interval. Those that keep refusing are asked last. While one of them has a transfer open from an earlier
interval, none of them is asked, for any receiver. Other donors still are.

**The step.** A reversal halves a consumer's step, down to one page, and the step then holds for four
intervals. After those it goes straight back to `max_step` if the workload has changed, in the interval that
proposed that reversal or since. Otherwise it grows by half in each interval that brings the consumer a new
transfer.

**When a reversal counts.** Giving counts when it's proposed. Receiving counts when a confirmation first brings
a transfer to half or more, or at the proposal if the receiver has refusals of its own.

**Waiting.** A consumer *waits* if it's in an open transfer and gets no new one, or if it last gave and is
offered pages that don't count yet. An interval of waiting leaves its step alone, and isn't one of the four.

**A change of workload.** A consumer's first report at a new size becomes its baseline, and isn't a change.
The workload changes when anybody's `saved` or `lost`, page for page, is more than twice its baseline's or
less than half, or the sum of its cliffs' times is. That report is then the baseline. A consumer's very first
report is a change too, and so is removing a consumer.

## Cliffs
A scan that needs 300 pages gains nothing from 299, and a small probe can't show that. So it reports a
`Cliff`: a size, and the time saved in an interval by having at least that many pages.

```stet
import local/tuner { Cliff, Report, Tuner }

fn main() {
  var memory = Tuner.new(1000)
  memory.add("pool", 820)
  memory.add("scan", 180)

  for _ in 0..5 {
    memory.report("pool", Report { probe: 10, saved: 10ms, lost: 10ms })
    fits = Cliff { size: 300, time: 600ms }
    memory.report("scan", Report { probe: 10, saved: 0s, lost: 0s }, cliffs: [fits])
    for transfer in memory.propose() { _ = memory.confirm(transfer.id, transfer.pages) }
    if memory.pages("scan") is some(pages) { Console.print("{pages}") }
  }
}
```

It prints 230, 280, 300, 300 and 300. Leave the cliffs' times out of `saved` and `lost`, and list the
cliffs with every report, in any order. The report is refused if a size or a time isn't positive, or a
size is repeated.

**Keeping a cliff.** A consumer *holds* a cliff if its pages, with those due to it, reach that size. A
transfer stops at the donor's highest held cliff. If that leaves nothing worth proposing, the next one down is
tried, and so on. A transfer that *crosses* a cliff has its whole time added to its loss. A donor whose first
page would cross one is asked after the others, but before those that keep refusing.

**Reaching a cliff.** The bid of a cliff that isn't held is its time, plus those of the lower ones that aren't
held, divided by the pages that it lacks. The bid is *in reach* if that many pages could be had for less than
they'd gain, as [NOTES.md](NOTES.md) spells out. Only the highest bid in reach counts in an interval, and its
consumer is the climber. Each page that it lacks gains the bid on top of its curve, and each that it would
give loses the bid on top.

**Giving up.** A consumer *abandons* a climb the first time that it's asked for pages after being offered some
as the climber, if its pages and those due are then short of the latest such offer's cliff. After two of
those, its bids are passed over, and the highest other one in reach counts. It keeps its held cliffs, and
still trades by its curve. A change of workload clears everybody's count as that interval ends.

## Changing a minimum
A sort can keep the 500 pages that it has during a run with `memory.set_minimum("sort", 500)`, and spare
them afterwards with `memory.set_minimum("sort", 0)`. An interval's proposals and the reach of its bids go
by the minimums that stand when it ends. The consumer keeps its reports, baseline, step, rest and counts of
refusals and abandoned climbs, and a new minimum isn't a change of workload.

| A minimum is refused if it's | With |
|-|-|
| for an unknown name | `no_such_consumer` |
| negative | `negative_pages` |
| above the consumer's pages. Those due to it don't count until they're confirmed | `below_minimum` |
| above what it would have left if it released all that it has been asked for | `has_open_transfer` |

So a sort with 500 pages that has been asked for 50 can set no more than 450. To keep them all, close that
transfer first, which counts like any other early close.

## Limits
Several of these last until the workload changes. You can *force a change* by adding a consumer with no pages
and removing it again. That brings back every step once it has held for its four intervals, and clears the
counts of abandoned climbs. If you do it often, the steps no longer damp a swing.

### Reports
- The tuner settles anywhere within about a probe of the best size, so keep each probe small.
- It assumes diminishing returns, so it won't find a gain that only begins beyond the probe. Report such a
  gain as a cliff.
- A report in which more pages would save more than fewer would lose is averaged. One of 100 ms saved and
  nothing lost, with a probe of 10, values a page at 5 ms and not 10. A cliff can describe that too.
- A transfer that's larger than the probe supposes that the reported worth of a page carries on, so it can
  overshoot. If you see that often, bring `max_step` closer to the probe.
- Very noisy reports look like changes of workload, so one such consumer keeps bringing everybody's step
  back. Smooth its measurements before you report them.

### Steps
- With a cost, pages can freeze though every donor is prompt and no report changes. One reversal can leave a
  step too small to repay `cost_per_transfer`, and without a transfer it doesn't grow. Say that a transfer
  costs 30 ms, and a pool's pages are each worth 1 ms more to a cache. If the pool receives once and then
  gives, its step falls from 50 to 25, and it gives no more. Force a change, or choose a lower cost or a
  larger `max_step`.
- The tuner misses a real change of workload that's within a factor of two, or that's first reported just as
  the consumer's own size changes. A step can then stay too small in the same way. Force a change if you know
  of one.
- A donor that has refusals of its own can lose its step to offers that bring nothing.
- A halved step doesn't come back while its consumer, having last given, is offered pages in every interval.
  With a cost, many refusing donors can stall a willing one in that way. For this limit and the one above,
  don't report for a consumer while it can't release anything.

### Transfers
- A receiver counts on a silent donor's pages for as long as the transfer is open, which can also stop a
  climb. Close a transfer whose donor has gone quiet.
- A receiver whose offers keep being closed can starve the next one. It's still served first, and each close
  rests the donor and counts against it. Have a consumer that can't take pages report that it would save
  nothing.
- Such a receiver can also starve itself. If you keep closing offers of unassigned pages, it's offered those
  again in every interval, and a willing donor may never be asked. Confirm those offers, and leave memory that
  can't be used out of the total.

### Cliffs and climbs
- Steps, rests and minimums still apply, so a climb may take many intervals. Its gains arrive only at the top,
  though each transfer's estimate has a share of them. A larger `max_step` makes it quicker.
- A climb can stall or be undone if donors refuse or prices rise. It stalls too if a step's share can't repay
  `cost_per_transfer`.
- A donor's own cliff can stall a climb for good. That happens if a step's share of the bid exceeds the cliff's
  time, so that the bid is in reach, but doesn't also cover what the donor's pages are worth.
- A stalled climber keeps pages that it can't use, and while its bid is the highest in reach, no other counts.
  To end any stalled climb, leave that cliff out of the climber's reports.
- A climb that has become worthwhile can stay barred after two abandoned ones, even if those brought no pages.
  Force a change to allow it again.
- A climb that reaches its cliff isn't abandoned. So a consumer that keeps losing that cliff can trade the same
  pages for ever, in a steady workload. Raise its minimum once it has the pages, or leave the cliff out.
- A held cliff is kept until one transfer repays it, however many pages it ties up. Leave out a cliff that
  isn't worth its pages.
- The order of donors is fixed before an interval's first transfer. One that a transfer brings down to a cliff
  keeps its place, so a second receiver may cross that cliff, if it repays it, before a donor with dearer
  pages is asked. No setting changes that.

### Time
At worst, proposing takes time in the square of the number of consumers and cliffs. It's slowest when few
moves pay, since every pair is then tried at every cliff within a step. So report only the cliffs that matter.

These times are for one `propose` on particular inputs, and others can take longer. There are 1,000 consumers
of 10,000 pages each. Each makes its first report, with a random worth that's the same for all of its pages,
and holds cliffs that are evenly spaced below its size.

| Held cliffs for each consumer | With no cost | With a cost that rules out every move |
|-|-|-|
| 0 | 1 ms | 60 ms |
| 10 | 2 ms | 380 ms |
| 100 | 1 ms | 4 s |

To measure them on your own machine, run `stet build bench/main.stet -o tmp/bench` and then `tmp/bench`.

## What's proved
Stet's prover shows that these statements hold for every input. They're written as claims in tuner.stet, and
as laws that follow from those in proved.stet.

**The books**
- The allocations and the unassigned pages always add up to the total, which never changes.
- Nobody is below their minimum, or would be if every open transfer were carried out.
- Apart from adding or removing a consumer, only `confirm` changes an allocation. It moves just the
  newly released pages, from that donor to that receiver, so repeated or reordered confirmations move
  no page twice. The id of a transfer that has ended is never used again.
- Only `set_minimum` changes an existing consumer's minimum, and only for the one that it names. It leaves
  everybody's pages, transfers, reports, baseline, step, rest and refusals as they were, and isn't a change
  of workload.
- Valid calls to `add`, `remove`, `set_minimum`, `report`, `confirm` and `close` are never refused, and a
  refused one changes nothing. Which reason it gives is only tested.

**What may be proposed**
- Each proposal's estimated gain exceeds its estimated loss plus the cost of moving. Page for page,
  that gain is no more than the receiver reported in this interval, and that loss is no less than the
  donor did. The donor's report counts for its probe, or for the pages that it had when it reported if
  it had some, but fewer than that. What a bid or a crossed cliff adds is left out of that comparison.
- The gain and the loss are exactly what the two consumers' curves give, plus the climber's share of its
  bid and the times of the cliffs crossed. That counts the pages that are still due to the receiver, and
  the transfers earlier in the list.
- No transfer crosses a cliff unless its gain exceeds that cliff's whole time, on top of the rest of its
  loss and its cost.
- At most one bid counts in an interval, and it's that of a reported cliff that isn't held. The interval's
  gains never count a consumer's cliffs for more than the times of those that it doesn't hold.
- A consumer that has abandoned two climbs doesn't climb, and its gains are only its curve's. Its count goes
  up just when it abandons one, and only a change of workload clears it.
- Among the others, the bid that counts is the highest one in reach. It's proved to have passed the test of
  reach, and to beat any other that was considered and would pass. That every cliff is considered, and that
  the test counts the right pages, is only tested.
- In an interval, a consumer only gives or only receives, and no more than its step in all.
- A donor isn't asked while a transfer of its pages from an earlier interval is open, or in the three
  intervals after one is closed. One that has refused twice in a row isn't asked while any such donor has
  a transfer open from an earlier interval.
- A close counts as a refusal just when less than half was released. A confirmation clears a donor's
  refusals just when it moves a page, and leaves half or more released.

**The steps**
- A reversal halves a consumer's step when it counts, down to one page, and a transfer counts as receiving
  at most once. The step holds for four intervals. Then it's `max_step` if the workload has changed, and
  otherwise grows by half in each interval with a new transfer. Intervals in which the consumer waits don't
  count, and no call but `propose` and `confirm` changes the step.
- Offering pages to a consumer that has no refusals never lowers its step, or makes a reversal of its next
  gift. Nor does confirming less than half of them, or closing the transfer.
- A consumer that gives in one interval, receives in the next, and so on, has its step halved each time, if
  each offer counts before it gives again. While the workload doesn't change, that holds however many quiet
  intervals and fruitless offers lie between the turns, unless an offer from before the last change has yet
  to count.
- Removing a consumer is a change of workload. Whether a report is one is decided by comparing it with a
  baseline, exactly as described above. That each baseline is stored and kept up to date is only tested.

It isn't proved that the moves die down. A consumer that goes one way for several intervals can win its
step back before it turns, and with a cliff that it keeps reaching, that can go on for ever.

**What has to be proposed**

These rules apply only if the donor may be asked, as given above. They cover the pages
that there's *room* for, within both steps and above the donor's minimum. A halved step can leave too
little room to repay the cost of moving, and then nothing has to be proposed.
- A move is proposed if the curves say that both its first page and the whole move pay. The whole move is
  either the pages that each pay for themselves, or the measured size. The exception is a move that no
  longer fits or pays after the interval's other transfers. The bid that counts and the cliffs crossed are
  included, and it's enough that the part of the move above one of the donor's cliffs pays.
- A transfer's last page pays for itself, and the next one wouldn't, or there's no room for it. It has
  the measured size instead only if those pages wouldn't repay the cost. The room may end at a cliff of
  the donor's, and goes past one only if the move above it wouldn't pay. For the climber, a page doesn't pay
  if it does so only by as little as rounding could explain.
- A clear gain is proposed in full, however small the donor, unless one of the two is in another transfer
  first. A gain is clear if moving all that there's room for would pay even at the receiver's lowest price
  for those pages and the donor's highest, by both their latest reports and their fitted lines. That covers
  prices in whole microseconds, up to an hour for a page, and gains that fit in a Duration. It leaves out
  a donor that's climbing, or that would cross a cliff.

No lookup or arithmetic can panic, but for the three checks below.

## What's checked at run time
The count of transfers, a report's age, and the pages due to one receiver are checked for overflow. No
real run should reach those limits.

## What's only tested
- **The fit.** The proofs take each consumer's line as given, along with the area under it and the price
  of a single page. A bad one could hold back a good move or change its size, but couldn't cause one that
  the latest reports are against, page for page. The curves are compared with a plain least-squares fit
  of the last eight intervals. A flat gain that has been steady for that long is tested to get its move,
  from a donor of any size, and so are first reports of diminishing returns, however steep.
- **The order.** That the neediest is served first, from the unassigned pages and then by the least
  needy, with donors on the edge of a cliff later and those that keep refusing last, is compared with a
  plain planner, also as minimums change. So is stopping at the very first page that doesn't pay.
- **Who climbs.** Which pages are in reach, that every reported cliff gets its bid, and who wins a tie,
  are compared with that planner, which counts a page at a time. With flat reports, an exact tie is tested
  to be out of reach.
- **Which reports count.** The proofs take it as given that the right report is stored as the baseline,
  that a consumer's last report of an interval is the one that's held against it, and that any one change
  or removal counts for everybody when the interval ends. The steps of whole runs are compared with a plain
  model for that. That a report's cliffs reach that comparison is tested by examples.
- **Where it ends up.** With prompt donors and no cost of moving, three simulated consumers come within
  0.1% of the least possible time in 20 intervals, and stay within 1% when reports are off by up to 30%.
  Two others settle though each transfer takes up to 20 intervals, and so do two whose transfers
  have a cost. None of those reports a cliff. A pool and one or two climbers settle too, unless a climb
  keeps reaching its top.
- **Refusing donors.** A willing donor is reached past up to thirty that release less than half, or up to twelve
  with a `cost_per_transfer` or a receiver whose gains fall off, when transfers are closed up to six intervals
  late. Those runs start with whole steps.
- **Sharing.** Tasks can share a tuner, and change minimums while donors release.

## Working on the package
Run `stet prove --thorough` to prove the claims, and `stet test --thorough --scripts` to run the tests.
[NOTES.md](NOTES.md) has the rules that a change has to keep.

| Where | What's there |
|-|-|
| tuner.stet | The calls, with their claims |
| terms.stet | The definitions that those claims use |
| proved.stet | The laws that follow from the claims |
| proofs/ | The lemmas behind `propose`, and the proofs that the prover has saved |
| src/ | The code behind the calls. Start with ledger.stet for the books, and planner.stet for the proposals |
| tests/ | The tests, by subject. Those in models/ compare whole runs with plain models |
| test/ | The scripts that run the largest inputs |
