# Notes

## Open questions about the spec
- **How does a half-synced book differ from one that was shortened on purpose?** Their bytes can be
  the same. So a change that would withdraw a point, or leave one unresolved, waits until the book
  has a last line `end N` that counts its entries. Every other change is taken without one.
- **Is there a tolerance?** The spec names none, so 1 mm is enough to list a stake. `--tolerance`
  raises that.
- **What if a point is measured twice, with different values?** Nothing is averaged and neither
  reading wins: the point is unresolved. A check shot needs a name of its own.
- **Does "earlier measured" mean an earlier line?** Books have no order among themselves, and the
  spec allows for loops, so a reading may refer to a point on any line of any book.
- **Are there heights?** The spec speaks of none. Positions are on a flat grid, and distances are
  horizontal grid distances.

## Rules that must always hold
1. Every stake that's off is on the list, and no stake that's right. It's judged in whole
   millimeters against the coordinates that it was placed from, so small corrections add up.
2. If I move a stake as the list says, it ends up on its point.
3. A point's position follows from the readings now in use, by a chain back to known points. If the
   chain breaks or loops, the point has no position, and its stake is never passed as right.
4. A half-synced field book never withdraws a point, even if the watcher restarts meanwhile.
5. A half-synced stake log never makes the watcher forget a stake.
6. If a file of mine isn't being used as it stands, the list says so.
7. The watcher never changes my books or my stake log, and I never see half a list.
