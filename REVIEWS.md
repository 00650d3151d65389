# Reviews

## 2027-01-07, at 77a96ab
**No bug found.**

### What I tried
- The built game on a terminal, from the guide through dusk, `b` and `t`. A red took 40.0 seconds, even
  under a flood of keys. Ctrl-Z and a terminal that was too small both stopped the clock. Also sizes
  from 1 by 1 to 400 by 100, stray text, `b` and `t` twice each, bad `--day` values, and no terminal.
- 240 days in 16 runs, with careful play and random keys, and `b`, `r` and `t` mixed at dusk. All
  change matched a separate search for the fewest pieces. `r` always brought back the morning's screen,
  and `t` the report's pouch. No customer who was won over was dropped or replaced, and no regular was
  missed except at a window held by someone in the book. `b`, `t`, `r` and `n` moved no money by day,
  in a pause or in the guide. Nothing that I looked at was cut off at 80 by 24.
- The kiosk with every amount from ₵0 to ₵2,999, against a separate count.
- Scrolling a book of 25 entries in a pause and at dusk, and pressing `b` while it's scrolled.
- Making ₵47 from 500 or more of each piece up to [20], which takes about 10 microseconds.

### For the owner to decide
These all do what README.md or NOTES.md says, but could hurt a player.

1. **One stray key ends a whole run, and it's next to `b`.** `n` doesn't ask, and can't be undone. On
   day 1, take Bright's [5] and keep the change. At the third dusk, press `n`. The takings, the pouch and
   the ₵2 owed to Bright are gone, and `r` only replays the new game. `q` doesn't ask either, and nothing
   is saved. Should they ask first, once there's more than a day to lose?
2. **The kiosk can leave her with few coins, or none,** because change that's set aside doesn't go to it.
   On day 1, pass Bright a bag, do nothing else, and press `b` at dusk. She holds ₵34, but gets
   (1)×9 (2)×9 [5]×1, and not the ticket's (1)×8 (2)×8 [5]×2. On day 17, wait for light 5, then pass a bag
   to every unmarked caller who needs ₵7 or more in change, and take no bills. She holds ₵34, all set
   aside, and the pouch is empty before and after `b`. NOTES.md has both open questions behind this.
3. **The report counts customers who can't come.** On day 1, sell to Bright while the heart shows. At
   light 3, pass a bag to Araba, at the same window, and don't take the bill. The report says "1 customer
   will look for you". But Araba holds that window as the bus rolls in, so Bright never calls, whatever
   the player does. The next report says "Kept 0 of 1 regular". Neither the screen nor the guide says why.
4. **The guide can't be opened at dusk,** which is the only time that `b` and `t` work. `?` does nothing
   there, so a player can't look up `b` while choosing whether to press it.
