# Notes

## Open questions about the spec
None.

## Rules that must always hold
1. My change is exact, comes from pieces that are really in the pouch, and uses as few as it can,
   leaving out what's set aside for others.
2. A sale that I can't change is marked before I start it. If I start one that isn't marked, its
   change will be there, whoever else I serve first.
3. What I owe a passenger stays in the book until I hand it to them. Their bus brings them back two
   lights later. If I left them at light 5 or 6, the report lists the debt, and they're back tomorrow
   at light 1 or 2.
4. No money appears or vanishes: all that I hold is ₵34, every day's takings and what I owe.
5. A sale goes bag, bill, change, and nothing changes hands unless I'm at that window.
6. A red light gives me forty seconds, and no bus gets away before the green.
7. Among the callers, the people in my book, the regulars whom I still expect and those won over for
   tomorrow, one name means one passenger, whether or not their bus is on the road. Nobody's name
   changes while they're any of those.
8. The report gives the whole number of the day that I played.
9. The night changes nothing: every piece and every entry in the book is there in the morning.
10. Every customer whom the report counts calls as a regular exactly once tomorrow, unless their window
    is held and no stop is left for them. Nobody else is a regular. If someone in my book holds the
    window as the bus rolls in, the regular is put off to that bus's first later stop that day with no
    other regular due at that window. They're the same regular there, and can be put off again.
11. The kiosk neither gains me nor costs me a cedi. Change that's set aside doesn't go to it, even if
    that leaves my pouch empty.
12. Apart from Ctrl-C, and `q` in a terminal that's too small, no key throws play away unless I then
    press `y`. Saying no changes nothing.
13. A customer is won over just if I finish their exchange, and their heart or their ★ showed as their
    bag started up. When I hand over their change makes no difference.

## Other rules

### Money
- A bag costs ₵3, and a passenger wants one to three. The tray never runs out.
- The coins are ₵1 and ₵2, and the bills ₵5, ₵10, ₵20 and ₵50. The float has ₵14 in coins.
- The pouch on the screen leaves out change that's set aside. None is set aside for a marked sale.
- An old debt has no first call on new coins. The player chooses whether to keep them for it or spend
  them on a sale.
- A passenger who rides off with chips unpaid is in the book too, and pays when their bus returns.
  Takings count a bag on the day that it's paid for.
- The kiosk always counts its own way, even if she came with more coins. A pouch under ₵34 gets small
  money as far as it goes, ones first, then twos, then fives, and what's left in the fewest pieces. So
  ₵32 is (1)×9 (2)×9 [5]×1.

### Handoffs
- Counting change takes longer for each piece, and any handoff is slower the faster the bus rolls.
- Each press of space is one handoff, even while she's jogging or busy. An arrow that sends her
  elsewhere drops those that haven't begun, but she finishes the one in her hands.
- A refusal for want of change drops the presses behind it, even an `o`. Its message shows only while
  that caller is the one she has chosen.
- She keeps pace with the window that she chose. If the bus outruns her, a half-made handoff hasn't
  happened. Change is handed over whole or not at all.

### Buses and passengers
- There are eight buses, four at each light. A green lasts until the road is clear.
- A window calls at most once at each light, and a stranger gives up after sixteen seconds.
- The 48 usual names come round in turn, skipping those that rule 7 says are in use, so a lost regular's
  name is free again. A spare name is given only when all 48 are in use. That changes nothing else about
  a call, and none is held back for want of a name.
- No stranger calls from a window at a light where a regular is due there.
- A regular holds up money as any caller might for that many bags, and is lost if she never passes them
  a bag.
- A regular's ★ stands in for the heart and its timer, so like them it goes once the bag is up. One
  who's still in the book at dusk has no ★ in the morning.

### From day to day
- Tomorrow's number is one higher, and 0 follows the largest.
- `r` leaves nothing of the try that she gave up. So it undoes tonight's visit to the kiosk, and not
  last night's.
- The same first number and the same play give the same run of days. Different play can change the
  later callers and traffic.

### The screen
- Change of more than ten pieces is shown as a count of each kind, so that it fits on its line.
- A window that has crossed the line isn't counted at the screen's edge.
- From the second day on, the report begins with all that she held last night, including what she owed.
  It adds the takings of all the days, and how many of last night's customers she kept.
- The report shows the pouch as it's shown by day, and `b` changes only that line.
- A day's number that's too long for the report's first line goes on the blank line below it, so
  nothing else moves.
- Leaving the guide at dusk brings back the report, with its book scrolled to the top.
- Time stops in the guide, in a pause, while a question is asked, and while the terminal is too small.
- A question takes the place of the line of keys. A capital `Y`, Ctrl-Z and Ctrl-L say no like any other
  key, and pasted text is no answer. While the terminal is too small to show a question, it can't be
  answered, and waits.
