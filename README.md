# Chips Before the Green

This is a game for the terminal, in which you sell plantain chips through bus windows at a traffic
light. A sale takes three handoffs: you pass up the bag, take the bill and count out the change. A red
light lasts forty seconds, and the change has to come from the coins that are really in your pouch.

The aim is to sell all that you can, without running out of coins or leaving anyone short. A day is six
lights, or about five minutes. It ends with a report of your takings, your unfinished exchanges and the
number of customers who will look for you tomorrow.

## Your first sale
You need Stet, and a terminal of at least 80 columns by 24 rows. Build the game, and start day 10:

    stet build
    tmp/main --day 10

Money is in cedis (₵). A coin is written like (2), and a bill like [5]. The sale takes only a few
seconds, so read these steps before you begin.

1. The game opens on its guide. Press space to play. The light counts down from `RED 40s` as the buses
   roll in.
2. At `RED 36s`, Prosper calls from a window a little to your right. Press → straight away to jog there.
   The screen says:

       Sale   Prosper wants 2 bags for ₵6, and holds up [10].

3. Press space to pass up the chips. Do it while the ♥ shows over that window, which is for eight
   seconds. A moment later the screen says:

       Sale   Prosper has 2 bags for ₵6. Take the [10].

4. Press space to take the bill.

       Sale   Prosper has paid, and is waiting for ₵4 in change.

5. Press space to count out the change. The top line then ends with `♥ 1   Takings ₵6`, and below the
   street it says:

              Prosper has ₵4 in change, and will look for you tomorrow. ♥
       Pouch  (1)×4    (2)×3    [5]×2    [10]×2   [20]×0   [50]×0

6. Play on, or press `q` and then `y` to quit.

## How to play
| Key | What it does |
|-|-|
| ← → | Jog to the next caller that way. The line above the buses is a map of the whole road. |
| space | Make the next handoff. A sale that's marked ✗ is refused, since you can't change it. |
| o | Start a marked sale anyway, and owe the change. |
| p | Pause, and read the whole book of unfinished exchanges. |
| ↑ ↓ | Scroll the book, in a pause or at dusk. |
| ? | Show the guide, by day or at dusk. |
| b | At dusk, buy coins at the kiosk. |
| t | At dusk, start the next day. |
| r | At dusk, play this day again from its morning. |
| n | At dusk, start afresh on a random day. |
| q | Quit. Nothing is saved. |

`r`, `n` and `q` ask first. `y` goes ahead, and any other key says no and does nothing else. `q` quits at
once before play has begun or while the terminal is too small, and Ctrl-C always does.

If a bus pulls away in the middle of a sale, the exchange stays in your book. You can finish it when
that bus comes back, two lights later.

You win a customer over by starting their sale while their ♥ shows, and then finishing it. They come
back the next day as a regular, marked ★. A regular waits until their bus leaves, and wants one bag
more, up to three. If someone in your book has their window, they try a later stop.

Your pouch and your book carry over to the next day too, and at dusk you can buy coins for it. The kiosk
counts your pouch back to you for free: first ₵34 as (1)×8 (2)×8 [5]×2, then tens, and then what's left
in the fewest pieces. The report shows the pouch that you'll start tomorrow with.

### Numbered days
Without `--day`, the game picks a day at random, and the report gives its number.

`--day` always starts afresh, with ₵34, an empty book and no regulars. So it can bring back the first day
of a run, but the number on a later day's report doesn't bring back that day. A later day depends on
how you played the ones before it, and the only way to play it again is to press `r` at its dusk.

## What's proved
`stet prove` shows that these hold on every day, however you play. They cover what happens at the
roadside, at the kiosk and overnight. `r` and `n` throw play away, so nothing here holds across them.

### Money
- Change is exact, and is made of pieces that you really have. It takes the fewest pieces possible from
  the pouch and whatever is set aside for that passenger. If there's any way to make it, it's found.
- No money appears or vanishes. What you hold is always the money that you first began with, plus every
  day's takings, plus what you owe. Taking a bill adds just the pieces that were held up.
- A debt stays in the book, unchanged, until you hand over that much. Whoever is in the book calls for
  you whenever their bus is on the road.

### Sales
- A sale goes bag, bill, change, and only exact money skips the change.
- Until dusk, no money moves and nothing in the book changes unless you're within three columns of that
  passenger's window.
- A sale is marked just when its change can't be made, and a marked sale starts only if you ask to sell
  and owe. An unmarked one starts once you've asked, are at the window and have your hands free.
- An unmarked sale's change is set aside when the bag arrives, and stays there whoever else you serve.
  Once you've begun counting out change, the pouch can't come up short.

### The road
- A red counts down from forty seconds of the game's time, and no bus crosses the line in one.
- No light is skipped, and each bus is on the road for the whole of every second red.
- Jogging to the next caller never picks a window that has already crossed the line.

### Customers
- A customer is won over only as you finish their exchange, and just if they had a ♥ or a ★ as you began
  to pass up their bag. How long you take over the bill or the change makes no difference, even
  overnight.
- The morning's regulars are just the customers who were on tomorrow's list at dusk.
- A regular is due at the light and the window where you won them over. When their bus is at the curb in
  that red, they call under the same name, for one bag more, up to three, and aren't expected again.
- If someone else holds that window, the regular is put off to that bus's first later stop with no
  regular due there. They miss their call only if there's no such stop.
- The day's count of regulars kept goes up by one as each gets their bag, and at no other time.
- No two passengers have the same name, among the callers, the people in the book, and today's and
  tomorrow's regulars. Nobody's name changes while they're calling, in the book or expected today.

### The kiosk and the night
- The kiosk leaves you holding the same amount. It changes nothing but the pieces in the pouch, so change
  that's set aside stays aside. A second visit changes nothing at all.
- A pouch of ₵34 or more comes back as (1)×8 (2)×8 [5]×2, as many tens as the rest allows, and what's
  left in the fewest pieces.
- Straight after a visit, the pouch can make any one amount of change, up to its own worth.
- The morning has the same pouch, the same book and the same change set aside as you left at dusk. It's
  light 1, and the takings and hearts are 0.

## What's only tested
`stet test --scripts` tries these on examples and on many whole days, but no proof covers them.

- **The keys.** Each key does its job, and a press counts only for the caller it was meant for. You're
  asked before play is thrown away, and saying no changes nothing. Every key is tried on every page, and
  as the answer to every question.
- **The run of days.** `t` starts tomorrow from the day that you just played, under the next number, and
  `b` works only at dusk. `r` goes back to the morning, and `n` and `--day` start afresh.
- **The screen.** The marks, the pouch, the takings, the book, the advice about missing change and the
  counts of callers off the screen are right. So is the report, which gives the day's whole number.
  Nothing is cut off at 80 by 24, even after a hundred days. Colors and scenery aren't checked at all.
- **Time and traffic.** The game keeps real time, handoffs finish, and every green ends. Every bus rolls
  in before the green and creeps at its own rate, and you can get to every window.
- **Strangers.** They call and give up when they should, their ♥ lasts eight seconds, and what they hold
  up makes your coins run short. A free name is always found, and skipping a name changes nothing else.
- **Regulars.** They hold up the usual money, show a ★ and wait for their bus to leave. Only someone in
  the book can hold their window, and no customer whom you win over takes another's place on tomorrow's
  list.
- **The kiosk.** A pouch of less than ₵34 comes back as the right pieces.
- **Numbered days.** They play as they did when they were recorded.
- **Crashes.** The game doesn't crash. Overflow, indexes and that a payment covers its order are checked
  as it runs, where the compiler hasn't ruled them out.

## Where things are
All of these are in src/.

- The money is in cash, change, kiosk and till.
- The buses are in routes and traffic. Who is at each window is in passengers, which draws on offers,
  names and regulars.
- day joins those to the seller, and tick_rules spells out what each of its ticks is proved to do.
- app holds the run of days, and keeps each morning so that it can be replayed.
- view has the keys, and street, panels, book, guide and report draw the screen.

Each .tests file is named for its module or its subject, as hearts.tests and questions.tests are.
game.tests and players.tests hold what they share. whole_days.tests and runs.tests check the rules at
every tick, and recordings.tests catches changes to play that nobody meant.
