# Chips Before the Green

Sell plantain chips through bus windows in stop-and-go traffic. A sale takes three handoffs (bag,
bill and change), a red light lasts forty seconds, and your coins won't last long. A day is six
lights, or about five minutes. It ends with your takings, your unfinished exchanges and the number
of customers who will look for you tomorrow.

It needs a terminal of at least 80 by 24.

    stet build
    tmp/main             # a random day
    tmp/main --day 7     # a day that you can play again

| Key | What it does |
|-|-|
| ← → | Jog to the next caller that way. The line above the buses is a map of the whole road. |
| space | Make the next handoff. A sale that's marked ✗ is refused, since you can't change it. |
| o | Start a marked sale anyway, and owe the change. |
| p | Pause, and read the whole book of unfinished exchanges. |
| ? | Show the guide. |
| q | Quit. |

## What's proved
- Change is exact, and made of pieces that you really have. No other choice from the pouch and that
  passenger's set-aside change takes fewer pieces, and if there's any way to make it, it's found.
- If a sale can be changed as its bag goes up, that change is set aside. No other sale can spend it,
  and handing it over can't come up short.
- No money appears or vanishes. What you hold is always your float, your takings and what you owe.
- A debt stays in the book, unchanged, until that much money leaves your hands. No entry in the book
  changes unless its bus is on the road and you're within reach of its window.

## What's only tested
- That space refuses a marked sale, and that the handoffs come in order.
- That a bus comes back when the book says, with the same passenger calling from the same window.
- The light and the traffic, who will look for you tomorrow, and that coins run short.
- All that's drawn, including the marks and the report.

src/whole_days.tests plays whole days, and checks the money and the book at every tick.

## Where things are
- **Money:** cash, change and till, in src/.
- **The road:** routes, traffic, passengers and seller, which day joins together.
- **The screen:** view has the keys, and street, panels, book, guide and report draw.
