# Notes

## Rules that must always hold
1. No page is lost or made up: the allocations and the unassigned pages add up to the total.
2. Nobody falls below their minimum, even if every open transfer is carried out in full.
3. A receiver gets only pages that the donor has confirmed releasing, and gets each of them once.
4. No transfer is proposed unless its estimated gain exceeds its estimated loss plus the cost of moving.
   The whole time of each cliff that it crosses counts on top of the rest of that loss.
5. No transfer is proposed that the two consumers' own latest reports say isn't worth it, however
   small either of them is.
6. A consumer whose transfers keep reversing moves in smaller and smaller steps. While the workload
   doesn't change, one that gives and receives by turns has its step halved each time, down to one
   page, however far apart its transfers are. That's for the transfers that count, as README.md has it.
7. A call that's refused changes nothing.
8. Only `set_minimum` changes an existing consumer's minimum. It does so only for the consumer that it
   names, and never changes anybody's pages.
9. A move that's clearly worth making, at a size that both steps allow, is proposed, however small its
   donor. That's unless one of its two sides is in another transfer, or its donor is resting, or keeps
   refusing while any such donor has a transfer open from an earlier interval.
10. Donors that release less than half of what they're asked for don't keep a receiver from one that
    releases it all, however many they are and however late their transfers are closed, with or without a
    cost. That doesn't cover closed offers of unassigned pages, or a willing donor whose step is already
    halved, or that has refusals of its own.
11. A transfer that's closed with less than half released never costs its receiver any step, unless that
    receiver has refusals of its own.
12. A bid that's out of reach never counts, and an interval's gains never count a climber's cliffs for
    more than their times in all.
13. Between changes of workload, no consumer climbs after abandoning two climbs.

In all of these, cliffs are part of what a report says. Rule 9 knows only the bid that counts, even if
that one is stalled.

## Other rules
### Calls
- A new consumer's pages have to be available already. One that joins a full tuner starts with no
  pages and no minimum, and earns pages by its reports.
- A report needs a probe of at least one page, and times that aren't negative. A cliff may be larger than
  the total.
- A confirmation is refused if it's for more than was asked, or if its transfer has ended, even when
  it repeats the one that ended it.
- `curve(name)` leaves out cliffs and bids.

### Estimates
- A report's weight in the fit is multiplied by 0.6 in each interval. Reports that rise with the size
  are fitted by a flat line, and so are those of a consumer that has had no pages and the same probe.
- A consumer that reported with no pages has its `lost` spread over the probe. The least price that `lost`
  gives a page holds for a transfer's estimate and size, for the order of the donors, and for `curve(name)`.
- A gain is estimated as if the receiver's open transfers had all arrived, and a loss as if the donor's
  had not.
- Estimates are whole microseconds, and stop at the longest Duration. A transfer's share of a bid is rounded
  down in a gain, and up in a loss.
- A tie moves nothing, so unassigned pages stay unassigned until somebody would gain from them.

### Steps, baselines and refusals
- Each transfer is judged by itself, however small, both as receiving and as a refusal, and in rule 10 too.
- A transfer of unassigned pages counts as receiving like any other. Whether a transfer counts at its
  proposal or at half goes by the receiver's refusals when it's proposed.
- Only the report that stands when an interval ends can be a change of workload or a baseline. Adding a
  consumer isn't a change until it reports, and a baseline never expires.
- Against a baseline, pages count as they do for pricing, and any time is more than twice none. The cliffs'
  times are added up whether they're held or not, and aren't compared per page.
- Among donors that keep refusing, the one whose last refused transfer is the oldest is asked first.

### Cliffs and bids
- Which cliffs a consumer holds is decided when the interval ends. Pages that it has been asked for and
  hasn't released are still its own, for that and for its bids.
- The interval's first transfer that would leave a donor below a held cliff, not counting pages due,
  crosses it. So any first transfer crosses one that's held only by pages due.
- A bid is in reach if there are as many pages as it lacks whose price, plus the cost per page, is less
  than the bid plus what the bidder's curve gives for its next page. Steps are ignored. The available
  unassigned pages are priced at nothing. Those of each other consumer that reported, even a busy,
  resting or refusing one, are priced by its curve alone, leaving out those promised in open transfers.
  They stop at its minimum, and at a held cliff whose time is at least the bid times the bidder's step,
  or times the pages lacking if those are fewer.
- For reach, and for the size of a transfer to the climber, a gain within one part in 10^13 of a page's price
  and cost is a tie.
- Bids are compared exactly. A tie goes to the name whose bytes sort first, and then to the nearer cliff.
- An offer to the climber can lead to an abandoned climb even if it brings no page. A change of workload
  clears the count, but not the memory of that offer.
