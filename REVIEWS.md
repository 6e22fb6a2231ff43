# Reviews

## 2027-01-07, at 60c8d64
Two bugs. Intervals are numbered from 1. A report is (probe, saved, lost), and a cliff is (size, time).
The total is 1,000, so steps start at 50. Everyone reports in every interval, minimums and costs are zero,
and each transfer is confirmed in full at once, unless a case says otherwise.

### Bug 1: with a cliff, a steady workload trades the same pages for ever, at full steps
**Input.** Pool has all 1,000 pages. Its first 700 are worth 5 ms each and the rest 1 ms, and it reports
exactly that, with a probe of 10. So it reports (10, 10 ms, 10 ms) from 710 pages up, and
(10, 10 ms, 50 ms) at 700. Scan has no pages, and always reports (10, 0, 0) with a cliff (700, 1 s).

**Right answer.** The moves die down, best of all with the pages back in the pool, since the cliff would
cost it 2.3 s to save 1 s. Rule 6 in NOTES.md says that a consumer whose transfers keep reversing moves in
smaller and smaller steps, and SPEC.md says that steps shrink. README.md allows a climb to be undone, but
not to be repeated without end. The owner has called endless trading a fault before (ticket at ed84172).

**What it did.** Scan has 300 pages after interval 6. Then these sizes repeat every 16 intervals:
250, 225, 200, 175, 150, 125, 87, 37, 87, 112, 137, 162, 187, 212, 250, 300. In 1,000 intervals there were
1,000 transfers, of 32,987 pages in all, with 125 reversals. Scan's step never fell below 25, and was back
at 50 before every reversal. Scan never gained anything, and pool lost 169 ms an interval on average. The
run is the same if a transfer costs 5 ms or 10 ms.

Of 6,000 random steady workloads that could have cliffs, 73 were still moving pages after 1,500 intervals,
and 30 of those by more than a page at a time. All of 6,000 without cliffs had settled.

### Bug 2: two donors that release nothing keep a receiver from a willing one for good
**Input.** A transfer costs 30 ms. Cache has 100 pages and reports (10, 20 ms, 20 ms). Willing has 500 and
reports (10, 10 ms, 10 ms). Then come a and b, which have 200 each and report (10, 0, 0). Each transfer from
a or b is closed at once, with nothing released.

**Right answer.** Cache gets all 500 of willing's pages, since each 50 gain 100 ms for a loss of 50 ms and
a cost of 30 ms. Rule 10 says that donors that release less than half don't keep a receiver from one that
releases it all. If a and b don't report, cache has 600 pages after interval 10. No report ever changes, so
this isn't README.md's limit on steps after a change of workload.

**What it did.** In interval 1, a is asked for 50 for cache, and b for 50 for willing. In interval 2,
willing gives cache 50. It's never asked again, though it has never received a page or refused one. After
1,000 intervals cache has 150 pages, willing's step is 25, and only a and b are still asked. Cache also
ends with 150 if four, eight or ten such donors share those 400 pages.

### For the owner to decide
README.md or NOTES.md names each of these gaps, in whole or in part. Each could hurt a user.
1. **A climb can stall for good with no refusal, no rise in prices and no cost.** README.md gives only
   those causes. Pool has 1,000 pages, and reports (10, 10 ms, 10 ms) with a cliff (950, 90 ms). Scan and
   join have none, and report (10, 0, 0) with cliffs (500, 1 s) and (40, 70 ms). After 200 intervals scan
   has 50 pages that it can't use, though finishing would save 1 s for 540 ms more. Its bid also shuts out
   join, which gets its 40 pages if scan is silent.
2. **A climb that a halved step can't pay for keeps its pages.** Take bug 1 with a cost of 5 ms, and a pool
   whose first 500 pages are worth 10 ms each. After 10,000 intervals scan sits at 489 pages with a step
   of 1, which costs pool 489 ms in every interval and saves nothing.
3. **One spike can freeze an idle consumer's pages.** A transfer costs 30 ms, and pool and sort have 500
   each. Pool reports (10, 10 ms, 10 ms). Sort reports (10, 0, 0), but (10, 900 ms, 900 ms) in interval 2.
   From then on its step is 25, and it keeps all 500 for 300 intervals. Raising its minimum to 500 and
   dropping it to 0 again, as a sort would around a run, frees nothing.
4. **A cheap cliff can tie up most of the memory.** Scan has 900 pages and a cliff (900, 50 ms), and keeps
   them all, though they're worth 900 ms to a pool that reports (10, 10 ms, 10 ms).
5. **A silent donor stops a climb.** Scan lacks 50 pages for a cliff of 3 s, and they're asked of a donor
   that never answers. No other donor is asked in 200 intervals while that transfer stays open.
6. **A sort can't always pin its pages,** which is NOTES.md's open question. With 500 pages and 50 asked,
   a minimum of 500 is refused. Closing the transfer first works, but rests the sort and counts as a refusal.

### What else was tried
All of it was through callers that aren't committed, and none found a fault.
- The random workloads above had two to four consumers, with smooth or kinked curves, costs and slow donors.
- 30,000 runs of 150 random calls, from another project that imports the package. They had totals from 0
  to 2^56, the largest probes, cliffs and times, odd names, partial releases, closes, removals and new
  minimums. Nothing panicked, no price was NaN, every proposal paid, and the pages always added up.
- Times, with and without ties, which agree with README.md. Proposing took 40 to 60 ms for 1,000 consumers,
  up to 200 ms with ten cliffs each, 270 ms for 2,000, and up to 250 ms for 100 with 1,000 cliffs each.

### What's called proved
In a scratch copy, all 180 claims were still proved with two slips put in: no baseline is ever stored, and
no bid counts if any consumer has no cliffs. README.md now says that those parts are only tested. It also
says that settling isn't proved, and that a clear gain isn't proposed while its donor rests.
