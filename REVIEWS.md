# Reviews
Each describes the package as it was then. Bugs 1 to 5 and gap 2 have since been fixed, and the owner has
chosen to leave gaps 6 and 9 as they are.

## 2027-01-07, at 60c8d64
Two bugs. Intervals are numbered from 1. A report is (probe, saved, lost), and a cliff is (size, time).
The total is 1,000, so steps start at 50. Everyone reports in every interval, minimums and costs are zero,
and each transfer is confirmed in full at once, unless a case says otherwise.

### Bug 1: with a cliff, a steady workload trades the same pages for ever, at full steps
**Input.** Pool has all 1,000 pages. Its first 700 are worth 5 ms each and the rest 1 ms, and it reports
exactly that, with a probe of 10. So it reports (10, 10 ms, 10 ms) from 710 pages up, and
(10, 10 ms, 50 ms) at 700. Scan has no pages, and always reports (10, 0, 0) with a cliff (700, 1 s).

**Right answer.** The moves die down, best of all with the pages back in the pool, since the cliff would
cost it 2.3 s to save 1 s. Rule 6 in NOTES.md says that a consumer whose transfers keep reversing moves in
smaller and smaller steps, and SPEC.md says that steps shrink. README.md allows a climb to be undone, but
not to be repeated without end. The owner has called endless trading a fault before (ticket at ed84172).

**What it did.** Scan has 300 pages after interval 6. Then these sizes repeat every 16 intervals:
250, 225, 200, 175, 150, 125, 87, 37, 87, 112, 137, 162, 187, 212, 250, 300. In 1,000 intervals there were
1,000 transfers, of 32,987 pages in all, with 125 reversals. Scan's step never fell below 25, and was back
at 50 before every reversal. Scan never gained anything, and pool lost 169 ms an interval on average. The
run is the same if a transfer costs 5 ms or 10 ms.

Of 6,000 random steady workloads that could have cliffs, 73 were still moving pages after 1,500 intervals,
and 30 of those by more than a page at a time. All of 6,000 without cliffs had settled.

### Bug 2: two donors that release nothing keep a receiver from a willing one for good
**Input.** A transfer costs 30 ms. Cache has 100 pages and reports (10, 20 ms, 20 ms). Willing has 500 and
reports (10, 10 ms, 10 ms). Then come a and b, which have 200 each and report (10, 0, 0). Each transfer from
a or b is closed at once, with nothing released.

**Right answer.** Cache gets all 500 of willing's pages, since each 50 gain 100 ms for a loss of 50 ms and
a cost of 30 ms. Rule 10 says that donors that release less than half don't keep a receiver from one that
releases it all. If a and b don't report, cache has 600 pages after interval 10. No report ever changes, so
this isn't README.md's limit on steps after a change of workload.

**What it did.** In interval 1, a is asked for 50 for cache, and b for 50 for willing. In interval 2,
willing gives cache 50. It's never asked again, though it has never received a page or refused one. After
1,000 intervals cache has 150 pages, willing's step is 25, and only a and b are still asked. Cache also
ends with 150 if four, eight or ten such donors share those 400 pages.

### For the owner to decide
README.md or NOTES.md names each of these gaps, in whole or in part. Each could hurt a user.
1. **A climb can stall for good with no refusal, no rise in prices and no cost.** README.md gives only
   those causes. Pool has 1,000 pages, and reports (10, 10 ms, 10 ms) with a cliff (950, 90 ms). Scan and
   join have none, and report (10, 0, 0) with cliffs (500, 1 s) and (40, 70 ms). After 200 intervals scan
   has 50 pages that it can't use, though finishing would save 1 s for 540 ms more. Its bid also shuts out
   join, which gets its 40 pages if scan is silent.
2. **A climb that a halved step can't pay for keeps its pages.** Take bug 1 with a cost of 5 ms, and a pool
   whose first 500 pages are worth 10 ms each. After 10,000 intervals scan sits at 489 pages with a step
   of 1, which costs pool 489 ms in every interval and saves nothing.
3. **One spike can freeze an idle consumer's pages.** A transfer costs 30 ms, and pool and sort have 500
   each. Pool reports (10, 10 ms, 10 ms). Sort reports (10, 0, 0), but (10, 900 ms, 900 ms) in interval 2.
   From then on its step is 25, and it keeps all 500 for 300 intervals. Raising its minimum to 500 and
   dropping it to 0 again, as a sort would around a run, frees nothing.
4. **A cheap cliff can tie up most of the memory.** Scan has 900 pages and a cliff (900, 50 ms), and keeps
   them all, though they're worth 900 ms to a pool that reports (10, 10 ms, 10 ms).
5. **A silent donor stops a climb.** Scan lacks 50 pages for a cliff of 3 s, and they're asked of a donor
   that never answers. No other donor is asked in 200 intervals while that transfer stays open.
6. **A sort can't always pin its pages,** which is NOTES.md's open question. With 500 pages and 50 asked,
   a minimum of 500 is refused. Closing the transfer first works, but rests the sort and counts as a refusal.

### What else was tried
All of it was through callers that aren't committed, and none found a fault.
- The random workloads above had two to four consumers, with smooth or kinked curves, costs and slow donors.
- 30,000 runs of 150 random calls, from another project that imports the package. They had totals from 0
  to 2^56, the largest probes, cliffs and times, odd names, partial releases, closes, removals and new
  minimums. Nothing panicked, no price was NaN, every proposal paid, and the pages always added up.
- Times, with and without ties, which agree with README.md. Proposing took 40 to 60 ms for 1,000 consumers,
  up to 200 ms with ten cliffs each, 270 ms for 2,000, and up to 250 ms for 100 with 1,000 cliffs each.

### What's called proved
In a scratch copy, all 180 claims were still proved with two slips put in: no baseline is ever stored, and
no bid counts if any consumer has no cliffs. README.md now says that those parts are only tested. It also
says that settling isn't proved, and that a clear gain isn't proposed while its donor rests.

## 2027-01-07, a second review, at 9d54a7f
Three more bugs, worst first. None needs a cost of moving. The code hasn't changed since the review above, so
its two bugs are still open. The notation and the defaults are that review's, and the numbers go on from it.

### Bug 3: two donors that release nothing slow a willing one to a page at a time, for good
**Input.** The total is 1,000,000, so steps start at 50,000. Cache has 100,000 pages and reports
(10, 100 ms, 100 ms). Willing has 500,000 and reports (10, 10 ms, 10 ms). Each of its transfers is confirmed
in full one interval late, just after the next `propose`. Then come a and b, which have 200,000 each and
report (10, 0, 0). Each transfer from a or b is closed at once, with nothing released.

**Right answer.** Cache soon gets all of willing's pages, which are worth ten times as much to it. SPEC.md
lets donors release slowly, and rule 10 says that those that release less than half don't keep a receiver
from one that releases it all. If a and b don't report, cache has 600,000 pages after interval 20.

**What it did.** Willing's step is one page from interval 30 on, though it has never received a page or
refused one. It then gives cache one page in every other interval. After 1,000 intervals cache has 200,477
pages, and at that rate the rest would take about 800,000 more. With four such donors sharing those pages,
cache has 175,477. This is like bug 2, but here moving is free, and README.md warns only of a cost.

### Bug 4: donors that refuse slowly keep a willing one from ever being asked
**Input.** Cache has 100 pages. The worth of a page falls evenly from 20 ms at no pages to nothing at 200,
and it reports exactly that, which at 100 pages is (10, 95 ms, 105 ms). Willing has 500 and reports
(10, 0, 50 ms). Four others have 100 each and report (10, 0, 0). Each transfer from one of those four is
closed two intervals late, with nothing released, as by a timeout. So one from interval 1 is closed just
after the `propose` of interval 3.

**Right answer.** Cache gets about 50 pages from willing, which gain 375 ms for a loss of 250 ms. Rule 10
promises that "so long as their transfers are closed", and each one is. NOTES.md lets a receiver count on a
donor's pages until the close, but gives rule 10 no exception for that. Cache ends with 150 pages if the
four aren't there, or if their transfers are closed at once.

**What it did.** In 10,000 intervals the four were asked 6,667 times, willing was never asked, and cache
still had 100 pages. Willing was never asked either with five such donors whose transfers were closed one
interval late, or with three and three intervals.

### Bug 5: a bid that only ties with the price of the pages can count as in reach
**Input.** Pool has 810 pages and reports (30, 5 ms, 5 ms). Scan has 180, and reports (30, 1 ms, 1 ms) with a
cliff (300, 16 ms). The other 10 pages are unassigned.

**Right answer.** Pool ends with all 1,000 pages. Scan's bid is 16/120 ms, and with its curve's 1/30 ms that's
exactly pool's price of 5/30 ms. NOTES.md counts only pages whose price is less, so just 10 of the 120 are in
reach, and by rule 12 the bid doesn't count. The owner settled such a tie in case 5 of the ticket at f9b33a9.
If every time is tripled, pool does have 1,000 pages after interval 4.

**What it did.** Scan climbed. It got the 10 unassigned pages, and then 50, 50 and 10 of pool's, and still had
300 after 1,000 intervals. With none unassigned, 148 of 841 such ties went wrong in interval 1 with a probe of
30, and none with a probe of 10. It takes an exact tie, so this is much the least of the three.

### For the owner to decide
7. **With a cost, pages can freeze though every donor is prompt and willing, and no report ever changes.**
   A transfer costs 30 ms. Cache has 100 pages and reports (10, 20 ms, 20 ms), pool has 800 and reports
   (10, 10 ms, 10 ms), and a and b have 50 each and report (10, 0, 0). Nothing is proposed after interval 2.
   Pool's step stays at 25, and cache keeps 200 pages, which wastes 800 ms an interval. It gets 900 if a and
   b are silent. That follows the step rule, but takes neither bug 2's refusals nor gap 3's spike.
8. **A receiver that can't take its pages starves the next one.** Cache and second have 100 pages each, and
   report (10, 100 ms, 100 ms) and (10, 90 ms, 90 ms). Idle has 800 and reports (10, 0, 0). Each transfer to
   cache is closed at once, which counts against idle, as README.md says. Second gets nothing in 1,000
   intervals.
9. **Closed offers of unassigned pages starve their receiver.** Take gap 8 without second, so that 100
   pages are unassigned, and close only the offers of those. Cache gets nothing from idle in 1,000 intervals.
   Should rule 10 cover them?
10. **Cliffs can take much longer than README.md's 90 to 450 ms,** though within its square law. With a cost
    that rules out every move, one `propose` for 1,000 consumers took 1.5 s with ten held cliffs each, and
    15 s with 100 each. It took 72 s for 300 consumers with 1,000 cliffs each, all just under the total.

### What else was tried
All of it was from an importing project that isn't committed. What's called proved wasn't checked again.
- 6,400 random steady workloads without cliffs, of 3 to 16 consumers with mixed probes, and donors that were
  prompt, late, gradual, or released half or more. In all of them, no page moved after interval 1,500. The
  3,200 without a cost all came within 10% of the best benefit, and so did all but six of those with one.
- Both samples in README.md print what it says, and the demo runs.
- Proposing for 10,000 consumers without cliffs took 5 to 15 s, which agrees with README.md's square law.
