# Notes

## Rules that must always hold
1. No page is lost or made up: the allocations and the unassigned pages add up to the total.
2. Nobody falls below their minimum, even if every open transfer is carried out in full.
3. A receiver gets only pages that the donor has confirmed releasing, and gets each of them once.
4. No transfer is proposed unless its estimated gain exceeds its estimated loss plus the cost of moving.
5. No transfer is proposed that the two consumers' own latest reports say isn't worth it, however
   small either of them is.
6. A consumer whose transfers keep reversing moves in smaller and smaller steps. While the workload
   doesn't change, one that gives and receives by turns has its step halved each time, down to one
   page, however far apart its transfers are. That's for the transfers that count, as README.md has it.
7. A call that's refused changes nothing.
8. A small consumer still gives up pages that are worth more to another.
9. A move that's clearly worth making, at a size that both steps allow, is proposed, unless one of its
   two sides is in another transfer, or its donor is resting after a close, or has refused twice in a
   row while any such donor has a transfer open from an earlier interval.
10. Donors that release less than half of what they're asked for don't keep a receiver from one that
    releases it all, however many they are and however late their transfers are closed, with or without a
    cost. That doesn't cover closed offers of unassigned pages, or a willing donor whose step is already
    halved, or that has refusals of its own.
11. No transfer crosses a cliff unless its gain exceeds that cliff's whole time, on top of the rest of
    its loss and its cost.
12. A bid that's out of reach never counts, and an interval's gains never count a climber's cliffs for
    more than their times in all.
13. Only `set_minimum` changes an existing consumer's minimum, and only for the consumer that it names.
14. Changing a minimum never changes anybody's pages.
15. A transfer that's closed with less than half released never costs its receiver any step, unless that
    receiver has refusals of its own.
16. Between changes of workload, no consumer climbs after abandoning two climbs.

In all of these, cliffs are part of what a report says. Rule 9 knows only the bid that counts, even if
that one is stalled.

## Other rules
- The gain has to exceed the sum of the loss and the cost in one interval. An application that can wait
  longer should divide its costs by the intervals that it can wait.
- The application confirms a transfer of unassigned pages, as it does any other. So proposing never
  changes an allocation.
- A transfer never expires by itself. If its donor never answers, it stays open until it's closed.
- A consumer that doesn't report in an interval neither gives nor receives in it.
- A second report in one interval replaces the first.
- A report needs a probe of at least one page, and times that aren't negative. Each of its cliffs needs
  a positive size and time, and a size of its own. A cliff may be larger than the total.
- A page that a consumer gives up is priced at no less than `lost` divided by the probe, or by the pages
  that it had when it reported if those were fewer. If it had none, it's the probe. That price holds for
  a transfer's estimate and size, for the order of the donors, and for `curve(name)`.
- A report's weight in the fit is multiplied by 0.6 in each interval. Reports that rise with the size
  are fitted by a flat line, and so are those of a consumer that has had no pages and the same probe.
- A report in which more pages would save more than fewer would lose is averaged.
- Estimates are whole microseconds, and stop at the longest Duration.
- A tie moves nothing, so unassigned pages stay unassigned until somebody would gain from them.
- In one interval, a consumer either gives or receives.
- A transfer counts as receiving at most once. Whether that's at its proposal or at half goes by the
  receiver's refusals when it's proposed. Each transfer counts by itself, as does one of unassigned pages.
- A reversal halves the step as soon as it counts, down to one page. The step then holds for four
  intervals. From the fifth on, it goes straight back to `max_step` if the workload has changed in the
  interval that proposed that consumer's last reversal, or since. Otherwise it grows by half, up to
  `max_step`, but only in an interval in which the consumer is in a new transfer.
- An interval that a consumer spends waiting doesn't count, and never changes its step. It waits if it's
  in an open transfer with no new one, or if it last gave and is offered pages that don't count yet. A
  change of workload in that interval is still remembered.
- The workload changes in an interval if any consumer's `saved` or `lost`, page for page, is more than
  twice its baseline's, or less than half. That report becomes its baseline. Pages count as they do for
  pricing, and any time is more than twice none. The sum of a report's cliff times, held or not, is
  compared in the same way, but not per page.
- A report at another size than the consumer's previous one becomes its baseline, and is never a change.
- A consumer's very first report is a change, and is its first baseline. Removing a consumer is a change
  too, but adding one isn't until it reports. A baseline never expires.
- Only the report that stands when an interval ends can be a change, a baseline or the previous report.
- A donor with an open transfer isn't asked for more. Its receiver may still get pages from others.
- A gain is estimated as if the receiver's open transfers had all arrived, and a loss as if the donor's
  had not.
- A receiver counts on a silent donor's pages until the application closes that transfer.
- A donor whose transfer is closed early isn't asked again for three intervals.
- A donor refuses a transfer if it's closed with less than half of its pages released. Exactly half
  isn't a refusal. After two refusals in a row, it's asked after all the others. Among such donors, the
  one whose last refused transfer is the oldest is asked first.
- A donor's count of refusals starts again only when a confirmation moves a page, and leaves a transfer
  of its pages at half or more. Each transfer is judged by itself, however small, in rule 10 too.
- Every early close counts against the donor, whatever its reason.
- A confirmation is refused if it's for more than was asked, or if its transfer has ended, even when
  it repeats the one that ended it.
- A new consumer's pages have to be available already. One that joins a full tuner starts with no
  pages and no minimum, and earns pages by its reports.
- A consumer holds a cliff if its pages, with those due to it, reach that size when the interval ends.
  Pages that it has been asked for and hasn't released are still its own, for that and for its bids.
- The interval's first transfer that would leave a donor below a held cliff, not counting pages due,
  crosses it. So any first transfer crosses one that's held only by pages due.
- A bid is in reach if there are as many pages as it lacks whose price, plus the cost per page, is less
  than the bid plus what the bidder's curve gives for its next page. Steps are ignored. The available
  unassigned pages are priced at nothing. Those of each other consumer that reported, even a busy,
  resting or refusing one, are priced by its curve alone, leaving out those promised in open transfers.
  They stop at its minimum, and at a held cliff whose time is at least the bid times the bidder's step,
  or times the pages lacking if those are fewer.
- For reach, and for the size of a transfer to the climber, a gain within one part in 10^13 of a page's price
  and cost is a tie.
- An offer to the climber can lead to an abandoned climb even if it brings no page. A change of workload
  clears the count, but not the memory of that offer.
- Bids are compared exactly. A tie goes to the name whose bytes sort first, and then to the nearer cliff.
- A transfer's share of the bid is rounded down in a gain, and up in a loss.
- `curve(name)` leaves out cliffs and bids.
