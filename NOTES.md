# Notes

## Open questions about the spec
None.

## Rules that must always hold
1. My change is exact, comes from pieces that are really in the pouch, and uses as few as it can,
   leaving out what's set aside for others.
2. A sale that I can't change is marked before I start it. If I start one that isn't marked, its
   change will be there, whoever else I serve first.
3. What I owe a passenger stays in the book until I hand it to them. Their bus brings them back two
   lights later. If I left them at light 5 or 6, the report lists the debt, and they're back tomorrow
   at light 1 or 2.
4. No money appears or vanishes: all that I hold is ₵34, every day's takings and what I owe.
5. A sale goes bag, bill, change, and nothing changes hands unless I'm at that window.
6. A red light gives me forty seconds, and no bus gets away before the green.
7. Among the callers, the people in my book, the regulars whom I still expect and those won over for
   tomorrow, one name means one passenger, whether or not their bus is on the road. Nobody's name
   changes while they're any of those.
8. The report gives the whole number of the day that I played.
9. The night changes nothing: every piece and every entry in the book is there in the morning.
10. Every customer whom the report counts calls as a regular exactly once tomorrow, unless their window
    is held and no stop is left for them. Nobody else is a regular.
11. The kiosk neither gains me nor costs me a cedi.
12. If I never press `b`, the kiosk makes no difference to how any day plays.
13. Apart from Ctrl-C, and `q` in a terminal that's too small, no key throws play away unless I then
    press `y`. Saying no changes nothing.
14. When I hand over change makes no difference to whether that customer is won over.

## Other rules
- A bag costs ₵3, and a passenger wants one to three. The tray never runs out.
- The coins are ₵1 and ₵2, and the bills ₵5, ₵10, ₵20 and ₵50. The float is ₵34, with ₵14 in coins.
- A sale's change is set aside as its bag goes up, and stays aside even if the bus won't be back until
  tomorrow, since it's that passenger's money. The pouch on the screen, the marks, other sales'
  change and the kiosk all leave it out.
- A marked sale may be made with `o`, and she then owes the change. Nothing is set aside for it.
- An old debt has no first call on new coins. The player chooses whether to keep them for it or spend
  them on a sale.
- Change of more than ten pieces is shown as a count of each kind, so that it fits on its line.
- Exact money takes only two handoffs.
- Counting change takes longer for each piece, and any handoff is slower the faster the bus rolls.
- Each press of space is one handoff, even while she's jogging or busy. An arrow that sends her
  elsewhere drops those that haven't begun, but she finishes the one in her hands.
- A refusal for want of change drops the presses behind it, even an `o`. Its message shows only while
  that caller is the one she has chosen.
- She keeps pace with the window that she chose. If the bus outruns her, a half-made handoff hasn't
  happened. Change is handed over whole or not at all.
- Once a window has crossed the line, the arrows skip it, and it isn't counted at the screen's edge.
- There are eight buses, four at each light, and each returns at every second light. A green lasts
  until the road is clear.
- A passenger who rides off with chips unpaid is in the book too, and pays when their bus returns.
  Takings count a bag on the day that it's paid for.
- A window calls at most once at each light, and a stranger gives up after sixteen seconds. Someone in
  the book never gives up.
- The 48 usual names come round in turn, skipping those that rule 7 says are in use. A spare name is
  given only when all 48 are. That changes nothing else about a call, and none is held back for want
  of a name.
- A customer will look for her tomorrow just if their exchange is finished, and she began it while their
  heart showed, which is for eight seconds, or they called as a regular. She begins as the bag starts up.
- A regular comes at the light at which their exchange was finished, and calls as soon as their bus
  has rolled in. No stranger calls from that window at that light.
- A regular wants one bag more than last time, up to three, and holds up money as any caller might for
  that many. They wait until their bus leaves, and are lost if she never passes them a bag.
- A regular's ★ stands in for the heart and its timer, so like them it goes once the bag is up.
- If someone in the book holds a regular's window as the bus rolls in, the regular is put off to that
  bus's first later stop today at which no other regular is due at that window. They keep their name,
  bags and ★, every rule for regulars applies at that stop, and they can be put off again. If no such
  stop is left, they're lost. A lost regular's name is free again.
- A regular is counted as kept once, on the day that their bag goes up. Their heart waits until the
  exchange is finished. One who's still in the book at dusk has no ★ in the morning.
- At dusk, and only then, `t` starts the next day. Its number is one higher, and 0 follows the largest.
  Takings and hearts start at 0, and there's no new float. Nothing is saved when she quits.
- From the second day on, the report begins with all that she held last night, including what she owed.
  It adds the takings of all the days, and how many of last night's customers she kept.
- At dusk, and only then, `b` has the kiosk count her pouch back to her, for free: first ₵34 as
  (1)×8 (2)×8 [5]×2, then as many [10] as the rest allows, then what's left in the fewest pieces. It
  always counts this way, even if she came with more coins, so a second press changes nothing.
- A pouch under ₵34 gets small money as far as it goes, ones first, then twos, then fives, and what's left
  in the fewest pieces. So ₵32 is (1)×9 (2)×9 [5]×1. Change that's set aside doesn't go to the kiosk, even
  if that leaves the pouch empty.
- The report shows the pouch as it's shown by day, and `t` starts tomorrow with that pouch. `b` changes
  only that line.
- `r` replays the day from its own morning, and leaves nothing of the try that she gave up. So it undoes
  tonight's visit to the kiosk, and not last night's. `n` and `--day` start afresh.
- Leaving the guide at dusk brings back the report, with its book scrolled to the top.
- Time stops in the guide, in a pause, while a question is asked, and while the terminal is too small.
- A question takes the place of the line of keys. A capital `Y`, Ctrl-Z and Ctrl-L say no like any other
  key. While the terminal is too small to show a question, it can't be answered, and waits.
- A day's number that's too long for the report's first line goes on the blank line below it, so
  nothing else moves.
- The same first number and the same play give the same run of days. Different play can change the
  later callers and traffic.
