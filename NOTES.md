# Notes

## Open questions about the spec
- **Does "exceeds the loss and the cost of moving" mean their sum?** It's taken to, since that's the
  stricter reading. The gain and the loss are for one interval, so a move has to pay for itself in
  one. An application that can wait longer should divide its costs by the intervals that it can wait.
- **Who confirms unassigned pages, which have no donor?** The application does, as for any other
  transfer. So proposing never changes an allocation.
- **What if a donor never answers?** Its transfer stays open until the application closes it. The
  tuner can't tell a slow donor from a stuck one, and a timeout would refuse a late but true release.

## Rules that must always hold
1. No page is lost or made up: the allocations and the unassigned pages add up to the total.
2. Nobody falls below their minimum, even if every open transfer is carried out in full.
3. A receiver gets only pages that the donor has confirmed releasing, and gets each of them once.
4. No transfer is proposed unless its estimated gain exceeds its estimated loss plus the cost of moving.
5. No transfer is proposed that the two consumers' own latest reports say isn't worth it.
6. A consumer whose transfers keep reversing moves in smaller and smaller steps.
7. A call that's refused changes nothing.
