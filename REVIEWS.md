# Reviews

## 2027-01-07, at 77a96ab
**No bug found.**

### What I tried
- The built game on a terminal, from the guide through dusk, `b` and `t`. A red took 40.0 seconds, even
  under a flood of keys. Ctrl-Z and a terminal that was too small both stopped the clock. Also sizes
  from 1 by 1 to 400 by 100, stray text, `b` and `t` twice each, bad `--day` values, and no terminal.
- 240 days in 16 runs, with careful play and random keys, and `b`, `r` and `t` mixed at dusk. All
  change matched a separate search for the fewest pieces. `r` always brought back the morning's screen,
  and `t` the report's pouch. No customer who was won over was dropped or replaced, and no regular was
  missed except at a window held by someone in the book. `b`, `t`, `r` and `n` moved no money by day,
  in a pause or in the guide. Nothing that I looked at was cut off at 80 by 24.
- The kiosk with every amount from ₵0 to ₵2,999, against a separate count.
- Scrolling a book of 25 entries in a pause and at dusk, and pressing `b` while it's scrolled.
- Making ₵47 from 500 or more of each piece up to [20], which takes about 10 microseconds.

### For the owner to decide
These all do what README.md or NOTES.md says, but could hurt a player.

1. **One stray key ends a whole run, and it's next to `b`.** `n` doesn't ask, and can't be undone. On
   day 1, take Bright's [5] and keep the change. At the third dusk, press `n`. The takings, the pouch and
   the ₵2 owed to Bright are gone, and `r` only replays the new game. `q` doesn't ask either, and nothing
   is saved. Should they ask first, once there's more than a day to lose?
2. **The kiosk can leave her with few coins, or none,** because change that's set aside doesn't go to it.
   On day 1, pass Bright a bag, do nothing else, and press `b` at dusk. She holds ₵34, but gets
   (1)×9 (2)×9 [5]×1, and not the ticket's (1)×8 (2)×8 [5]×2. On day 17, wait for light 5, then pass a bag
   to every unmarked caller who needs ₵7 or more in change, and take no bills. She holds ₵34, all set
   aside, and the pouch is empty before and after `b`. NOTES.md has both open questions behind this.
3. **The report counts customers who can't come.** On day 1, sell to Bright while the heart shows. At
   light 3, pass a bag to Araba, at the same window, and don't take the bill. The report says "1 customer
   will look for you". But Araba holds that window as the bus rolls in, so Bright never calls, whatever
   the player does. The next report says "Kept 0 of 1 regular". Neither the screen nor the guide says why.
4. **The guide can't be opened at dusk,** which is the only time that `b` and `t` work. `?` does nothing
   there, so a player can't look up `b` while choosing whether to press it.

## 2027-01-07, at 067b5e4
**No bug found.** This review looked where the one above didn't, and its four questions still stand.

### What I tried
- Ending the built game with SIGHUP, SIGINT, SIGQUIT and SIGTERM, each of which put the terminal back,
  and by closing the terminal. It also starts and quits with `TERM` as dumb, vt100 or linux, with
  `NO_COLOR` and with `LANG=C`.
- Input that resembles `q`: a paste, Alt-Q, keypad 1, F2, terminal replies, control keys and bad UTF-8.
  None ended the game.
- Slow terminals. A red took 40.5 seconds at 11,500 bytes a second, and 47 at 2,000. Ten seconds under
  SIGSTOP cost the player no time. While output is stalled, the clock runs on.
- The traffic of 3,000 days, since reaching a window is only tested. Every bus rolled in within four
  seconds, no window halted behind where she can jog, and every green ended in about seven seconds.
- One run of 1,500 days, serving whoever she could and buying coins each night. No report was cut off,
  and no call lacked a name.
- A long book scrolled to its end in a pause, through shrinking and restoring the terminal, playing on,
  dusk and `t`.
- The last frames of a caller's heart and of their patience. A key takes effect on the next frame, so
  space in the heart's very last frame (50 ms) wins no customer. I don't count that as a bug.

### For the owner to decide
None of these breaks a rule in SPEC.md, README.md or NOTES.md.

1. **`r` throws away the day just played, and it's next to `t`,** which is pressed every night. It doesn't
   ask, and can't be undone. On day 1, take Bright's [5] and keep the change. At dusk, press `r`. The
   takings and the ₵2 owed are gone. Should it ask, or be another key? This goes with question 1 above.
2. **Keeping someone's change wins them over, where handing it to them doesn't.** On day 1, wait at
   Bright's window until the heart has gone. Finish the sale at once, and there's no heart. Take the [5],
   let the bus leave and pay the ₵2 at light 3, and there's one. NOTES.md has this rule, but it rewards
   holding back change that she could give, and the guide doesn't mention it.
3. **A regular who's paid the next morning is never counted as kept.** Win Bright on day 1. On day 2,
   take Bright's bill and keep the change. The report says "Kept 0 of 1 regular". Pay it on day 3, and
   that report says "Kept 0 of 0 regulars", though Bright will look for her again. NOTES.md says so, but
   a player would read it as a customer lost.
4. **The number on a later day's report doesn't replay that day.** Win Bright on day 1, and press `t`.
   That's day 2, but `--day 2` has no regulars, and its callers are at other windows: Zenab is on the
   Achimota bus, and not the Lapaz. NOTES.md says that `--day` starts afresh, but `--help` offers to
   "play the day that has this number", and the report doesn't give the number that the run began with.
