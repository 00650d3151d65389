# Notes

## Open questions about the spec
- **Is tomorrow played?** No. A game is one day, and nothing is saved. So a bus that leaves light 5 or 6
  never returns, and what's still owed on it can't be repaid. It's in the report.

## Rules that must always hold
1. My change is exact, comes from pieces that are really in the pouch, and uses as few as it can,
   leaving out what's set aside for others.
2. A sale that I can't change is marked before I start it. If I start one that isn't marked, its
   change will be there, whoever else I serve first.
3. What I owe a passenger stays in the book until I hand it to them. Their bus brings them back two
   lights later, unless I left them at light 5 or 6. Then the debt is still in the book at dusk, and
   the report lists it.
4. No money appears or vanishes: all that I hold is my float, my takings and what I owe.
5. A sale goes bag, bill, change, and nothing changes hands unless I'm at that window.
6. A red light gives me forty seconds, and no bus gets away before the green.
7. Among the callers and the people in my book, one name means one passenger, whether or not their
   bus is on the road. Nobody's name changes while they're calling or in the book.
8. The report gives the whole number of the day that I played.

## Other rules
- A bag costs ₵3, and a passenger wants one to three. The tray never runs out.
- The coins are ₵1 and ₵2, and the bills ₵5, ₵10, ₵20 and ₵50. The float is ₵34, with ₵14 in coins.
- A sale's change is set aside as its bag goes up, and stays aside even if the bus has gone for the
  day, since it's that passenger's money. The pouch on the screen, the marks and other sales' change
  all leave it out.
- A marked sale may be made with `o`, and she then owes the change. Nothing is set aside for it.
- An old debt has no first call on new coins. The player chooses whether to keep them for it or spend
  them on a sale.
- Change of more than ten pieces is shown as a count of each kind, so that it fits on its line.
- Exact money takes only two handoffs.
- Counting change takes longer for each piece, and any handoff is slower the faster the bus rolls.
- Each press of space is one handoff, even while she's jogging or busy. An arrow that sends her
  elsewhere drops those that haven't begun, but she finishes the one in her hands.
- A refusal for want of change drops the presses behind it, even an `o`. Its message shows only while
  that caller is the one she has chosen.
- She keeps pace with the window that she chose. If the bus outruns her, a half-made handoff hasn't
  happened. Change is handed over whole or not at all.
- Once a window has crossed the line, the arrows skip it, and it isn't counted at the screen's edge.
- There are eight buses, four at each light, and each returns at every second light. A green lasts
  until the road is clear.
- A passenger who rides off with chips unpaid is in the book too, and pays when their bus returns.
  Takings count a bag once it's paid for.
- A window calls at most once at each light, and gives up after sixteen seconds. Someone in the book
  never gives up.
- The names come round in turn, skipping those of callers and of people in the book. That changes
  nothing else about a call, and none is held back for want of a name.
- A customer will look for her tomorrow if their exchange is finished, and either she began it within
  eight seconds of their call, or she kept their change until their bus returned.
- Time stops in the guide, in a pause, and while the terminal is too small.
- A day's number that's too long for the report's first line goes on the blank line below it, so
  nothing else moves.
- A day's number gives the same day for the same play. Different play can change the later callers
  and traffic.
