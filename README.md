# Chips Before the Green

Sell plantain chips through bus windows in stop-and-go traffic. A sale takes three handoffs (bag,
bill and change), a red light lasts forty seconds, and your coins won't last long. A day is six
lights, or about five minutes. It ends with your takings, your unfinished exchanges and the number
of customers who will look for you tomorrow.

Then you can play on. Your pouch and your book carry over, and those customers come back as regulars,
marked ★. They wait until their bus leaves, and want one bag more, up to three. If someone in your book
has their window, they try a later stop. Nothing is saved when you quit.

Before you go home, you can buy coins. The kiosk counts your pouch back to you for free: first ₵34 as
(1)×8 (2)×8 [5]×2, then tens, then what's left in the fewest pieces. Change that's set aside for a
passenger stays aside. The report shows the pouch that you'll start tomorrow with.

It needs a terminal of at least 80 by 24.

    stet build
    tmp/main             # a random day
    tmp/main --day 7     # a day that you can play again

| Key | What it does |
|-|-|
| ← → | Jog to the next caller that way. The line above the buses is a map of the whole road. |
| space | Make the next handoff. A sale that's marked ✗ is refused, since you can't change it. |
| o | Start a marked sale anyway, and owe the change. |
| p | Pause, and read the whole book of unfinished exchanges. |
| ? | Show the guide, by day or at dusk. |
| b | At dusk, buy coins at the kiosk. |
| t | At dusk, start the next day. |
| r | At dusk, play this day again from its morning. |
| n | At dusk, start afresh on a random day. |
| q | Quit. |

`r`, `n` and `q` ask first. `y` goes ahead, and any other key says no and does nothing else. `q` quits at
once before play has begun or while the terminal is too small, and Ctrl-C always does.

## What's proved
These have the numbers of the rules in NOTES.md. The proofs cover what happens during a day, at the
kiosk and overnight. They don't cover the keys, the clock or the screen, so it's only tested that each
key does its job, that the game keeps real time, and that what you see is right. That includes `t`
starting tomorrow from the day that you just played, and `b` working only at dusk. `r` and `n` throw
play away, so no rule about keeping money or debts holds across them.

1. Change is exact, and made of pieces that you really have. It takes the fewest pieces possible from
   the pouch and whatever is set aside for that passenger. If there's any way to make it, it's found.
2. A sale is marked just when its change can't be made, and a marked sale starts only if you ask to sell
   and owe. An unmarked one starts once you've asked, are at the window and have your hands free. Its
   change is set aside when the bag arrives, and stays there whoever else you serve. Once you've begun
   counting out change, the pouch can't come up short.
3. A debt stays in the book, unchanged, until you hand over that much. Each bus is on the road for the
   whole of every second red, and whoever is in the book calls for you while their bus is there. That
   you can get to their window is only tested.
4. No money appears or vanishes. What you hold is always the money that you first began with, plus
   every day's takings, plus what you owe. Taking a bill adds just the pieces that were held up.
5. A sale goes bag, bill, change, and only exact money skips the change. Until dusk, no money moves and
   nothing in the book changes unless you're within three columns of that passenger's window.
6. A red counts down from forty seconds, no bus crosses the line in one, and no light is skipped.
7. No two passengers have the same name, among callers, people in the book, and today's and tomorrow's
   regulars. Nobody's name changes while they're calling, in the book or due to come as a regular. That
   a free name is always found, and that skipping a name changes nothing else, are only tested.
8. That the report gives the day's whole number is only tested.
9. The morning has the same pouch, the same book and the same change set aside as you left at dusk.
   Anyone in the book whom you'd have won over by finishing can still be won over. It's light 1, and the
   takings and hearts are 0.
10. A customer earns you a heart only as you finish their exchange. Those customers, and nobody else,
    are tomorrow's regulars. Each calls once their bus has rolled in, at the same light and window, under
    the same name, and for one bag more, up to three, and isn't expected again. But if someone else holds
    that window, they're put off to that bus's first later stop with no regular due there. They miss
    their call only if there's no such stop. The day's count of regulars kept goes up by one as each gets
    their bag, and at no other time. It's only tested that every bus rolls in before the green, that only
    someone in the book can hold a window, and that no customer whom you win over takes another's place
    in tomorrow's list.
11. The kiosk leaves you holding the same amount, and changes nothing but the pieces in the pouch. A
    pouch of ₵34 or more comes back as (1)×8 (2)×8 [5]×2, as many tens as the rest allows, and what's
    left in the fewest pieces. The exact pieces for less than ₵34 are only tested. A second visit changes
    nothing. Straight after a visit, the pouch can make any one amount of change, up to its own worth.
12. That you're asked before play is thrown away, and that saying no changes nothing, are only tested.
13. A finished exchange wins its customer just if they had a heart or a ★ as you began to pass up their
    bag. How long you then take over the bill or the change makes no difference, even overnight.

It's also proved that jogging to the next caller never picks a window that has already crossed the line.

## What's only tested
- The keys, and that a press counts only for the caller it was meant for. Every key is tried on every
  page, and as the answer to every question.
- What's drawn. Through whole days, the marks are compared with a separate search for change, and the
  pouch, the takings, the book and the report with the till. The advice about missing change and the
  counts of callers off the screen are checked too. Colors and scenery aren't checked.
- That the report gives the day's whole number, which is tried at every length and with either sign.
- That a handoff finishes and how long it takes, that a green ends, and how the buses creep.
- Who calls and gives up, that a heart lasts eight seconds, and that coins run short.
- What a regular holds up, that they wait for their bus to leave, and their ★.
- The next day's number, that `r` goes back to the morning and undoes only tonight's kiosk, and
  that `n` starts afresh.
- That nothing is cut off at 80 by 24, through a hundred days with or without buying coins, and with
  the most hearts and the fullest book.
- That a first day has the calls that it had before there was a second, and that ten days without `b`
  match a recorded run.
- That the game doesn't crash. Overflow, indexes and that a payment covers its order are checked at
  run time, where the compiler hasn't ruled them out.

src/whole_days.tests plays whole days, and checks the money and the book at every tick.
src/names.tests checks the names at every tick. src/marks.tests and src/figures.tests play whole days
on the screen. src/runs.tests plays runs of days, and checks the regulars, the names and the money at
every tick.

## Where things are
- **Money:** cash, change, kiosk and till, in src/.
- **The road:** routes, traffic, passengers and seller, which day joins together.
- **The run of days:** app, which keeps each morning so that it can be replayed.
- **The screen:** view has the keys, and street, panels, book, guide and report draw.
