# Notes

## Open questions about the spec
- **Is a debt wiped when the bus returns?** Not here. The passenger comes back to the same window and
  calls for it, and it leaves the book only when the change is handed over.
- **May a marked sale be made anyway?** Here it may, by a key of its own, and she then owes the change.
  The usual key refuses it.
- **Are the forty seconds the red, or the whole cycle?** Here they're the red.
- **Is tomorrow played?** No. A game is one day, and nothing is saved. What's still owed at dusk is in
  the report.

## Rules that must always hold
1. My change is exact, comes from pieces that are really in the pouch, and uses as few as it can.
2. A sale that I can't change is marked before I start it. If I start one that isn't marked, its
   change will be there, whoever else I serve first.
3. What I owe a passenger stays in the book until I hand it to them, and their bus brings them back.
4. No money appears or vanishes: all that I hold is my float, my takings and what I owe.
5. A sale goes bag, bill, change, and nothing changes hands unless I'm at that window.
6. A red light gives me forty seconds, and no bus gets away before the green.
