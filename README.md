# Chips Before the Green

Sell plantain chips through bus windows in stop-and-go traffic. A sale takes three handoffs (bag,
bill and change), a red light lasts forty seconds, and your coins won't last long. A day is six
lights, or about five minutes. It ends with your takings, your unfinished exchanges and the number
of customers who will look for you tomorrow.

Then you can play on. Your pouch and your book carry over, and those customers come back as regulars,
marked ★. They wait until their bus leaves, and want one bag more, up to three. Nothing is saved when
you quit.

Before you go home, you can buy coins. The kiosk counts your pouch back to you for free: first ₵34 as
(1)×8 (2)×8 [5]×2, then tens, then what's left in the fewest pieces. Change that's set aside for a
passenger stays aside. The report shows the pouch that you'll start tomorrow with.

It needs a terminal of at least 80 by 24.

    stet build
    tmp/main             # a random day
    tmp/main --day 7     # a day that you can play again

| Key | What it does |
|-|-|
| ← → | Jog to the next caller that way. The line above the buses is a map of the whole road. |
| space | Make the next handoff. A sale that's marked ✗ is refused, since you can't change it. |
| o | Start a marked sale anyway, and owe the change. |
| p | Pause, and read the whole book of unfinished exchanges. |
| ? | Show the guide. |
| b | At dusk, buy coins at the kiosk. |
| t | At dusk, start the next day. |
| r | At dusk, play this day again from its morning. |
| n | At dusk, start afresh on a random day. |
| q | Quit. |

## What's proved
These have the numbers of the rules in NOTES.md. The proofs cover the game's state, and stop at the
keyboard, the clock and the screen.

1. Change is exact, and made of pieces that you really have. No other choice from the pouch and that
   passenger's set-aside change takes fewer pieces, and if there's any way to make it, it's found.
2. A sale is marked just when its change can't be made. A marked sale starts only if you ask to sell
   and owe. An unmarked one goes ahead if you've asked for it, are at its window and have your hands
   free. If a sale is unmarked as you begin to pass up its bag, its change is set aside when the bag
   arrives, and stays there whoever else you serve. Once you've begun counting out change, the pouch
   can't come up short. Which key asks for what, and the drawing of the ✗, are only tested.
3. A debt stays in the book, unchanged, until that much money leaves your hands. Each bus is on the
   road for the whole of every second red, and whoever is in the book has a call open while their bus
   is there. That the call is shown, and that you can get to its window, are only tested.
4. No money appears or vanishes. What you hold is always your first float, every day's takings and what
   you owe. Taking a bill adds just the pieces that were held up.
5. A sale goes bag, bill, change, and only exact money skips the change. Until dusk, no money moves and
   nothing in the book changes unless that bus is on the road and you're within three cells of its
   window.
6. A red counts down from forty seconds' worth of ticks, no bus crosses the line in one, and no light
   is skipped. That the ticks keep time with the clock is only tested.
7. Among callers, the book, expected regulars and those won over, no two passengers have the same
   name. Nobody's name changes while they're calling, in the book or expected. That a free name is
   always found, and that skipping a name changes nothing else about the calls, are only tested.
8. Nothing is proved about the day's number.
9. The morning has the same pieces in the pouch and the same entries in the book as you left at dusk,
   with whatever is set aside. Whether finishing will win each of them over is the same too. It's
   light 1, and the takings and hearts are 0.
10. A customer is counted only as their exchange is finished, under their own name, for that window and
    light, and for one bag more, up to three. The morning expects just those who were counted. Each is
    expected until their bus is at the curb in that red, and then calls unless the window is already
    held. Nobody else becomes a regular. It's only tested that every bus rolls in before the green, that
    only someone in the book can hold the window, and that everyone who's won over is counted, and
    never replaced by a later customer.
11. The kiosk leaves you holding the same amount, and changes nothing but the pieces in the pouch. A
    pouch of ₵34 or more comes back as the small money, as many tens as the rest allows, and what's
    left in the fewest pieces. A second visit changes nothing. Whatever the pouch is worth, it can then
    make any one passenger's change up to that amount. That `b` works only at dusk is only tested, and
    so are the exact pieces for less than ₵34.
12. Nothing is proved about playing without `b`, beyond the rules above.

It's also proved that jogging to the next caller never picks a window that has already crossed the line.

## What's only tested
- The keys, and that a press counts only for the caller it was meant for.
- What's drawn. Through whole days, the marks are compared with a separate search for change, and the
  pouch, the takings, the book and the report with the till. The advice about missing change and the
  counts of callers off the screen are checked too. Colors and scenery aren't checked.
- That the report gives the day's whole number, which is tried at every length and with either sign.
- That a handoff finishes and how long it takes, that a green ends, and how the buses creep.
- Who calls and gives up, who will look for you tomorrow, and that coins run short.
- What a regular holds up, that they wait for their bus to leave, their ★, and how many were kept.
- The next day's number, that `r` goes back to the morning and undoes only tonight's kiosk, and
  that `n` starts afresh.
- That nothing is cut off at 80 by 24, through a hundred days with or without buying coins, and with
  the most hearts and the fullest book.
- That a first day has the calls that it had before there was a second, and that ten days without `b`
  play as they did before there was a kiosk.
- That the game doesn't crash. Overflow, indexes and that a payment covers its order are checked at
  run time, where the compiler hasn't ruled them out.

src/whole_days.tests plays whole days, and checks the money and the book at every tick.
src/names.tests checks the names at every tick. src/marks.tests and src/figures.tests play whole days
on the screen. src/runs.tests plays runs of days, and checks the regulars, the names and the money at
every tick.

## Where things are
- **Money:** cash, change, kiosk and till, in src/.
- **The road:** routes, traffic, passengers and seller, which day joins together.
- **The run of days:** app, which keeps each morning so that it can be replayed.
- **The screen:** view has the keys, and street, panels, book, guide and report draw.
