# Reviews

## 2027-01-07, of be9fc5d
One small bug, in `hush`. Everything below was seen on the built server, over real sockets.

### Bug: an order that ends a very long hush is obeyed, but the player isn't shown its line
- **Input.** On a new game with `--tick 24h`, ann boards and gives `hush`. Others add exactly 1,000
  entries to the log, as hal does in 50 visits of 18 `say` lines each. Ann gives `steer 900`.
- **Right answer.** `The log is back.`, the 1,000 entries, `ann steers for 900 m.` and
  `!! WARNING: that's past the 750 m that the shell can bear.` README.md says that an order brings
  what you missed "unless that's more than the 1,000 entries", and `hush off` does bring them all at
  that point. The ticket says that a player sees their order's line, and NOTES.md says that steering
  past the limit brings a warning.
- **What it did.** It sent just `The log is back.`, `You fell behind, and missed some of the log.`
  and `[0:00] depth 50 m of 750 m, sinking 4.0 m/s | tilt 1 deg nose up | food 200`. The jet was set
  for 900 m, and she got neither her own line nor its warning.
- After 999 entries, all is right. After 1,100, it's right that she has fallen behind, but her own
  line and its warning are lost there too. This doesn't touch the warnings within 60 m.

### For the owner to decide
These follow the notes or the ticket, but could hurt a player.
1. **`hush` is of little use at a natural hunting depth.** README.md's `build roomy medium` bears
   460 m, and lobster molts begin at 400 m. Holding steady there counts as danger, so the readings
   end every hush within 10 seconds, though the warning says nothing new. This bears on the open
   question in NOTES.md.
2. **A hushed player hears late of a fatal course.** Bo gave `flood 7` and `steer 900`. Ann got that
   warning only when the limit was 56 m away, and they were sinking at 5 m/s.
3. **A warning can come too late to help.** At 609 m, a hatchling sealed `vast thick`, which bears
   670 m. It imploded within 20 seconds, despite `steer 0` and `pump 8` at once.
4. **A newcomer gets no pause if someone else is aboard,** even someone who's doing nothing. Bo
   boarded 6 m above the limit, and the shell imploded two seconds later.
5. **A feast can end up past the limit.** After a `snug thin` seal made the limit 280 m, `look` still
   offered `a feast at 330 m, worth 300 food, for 54 s more`, with no caution.
6. **One visitor can wipe out what a hush is holding.** By reconnecting, a script wrote over 1,000
   entries in 0.2 seconds, and the hushed player got none of them.
7. **A player who falls behind isn't told that the voyage is over.** After an implosion, the catch-up
   was `depth 753 m of 750 m, steady`, with no word of `hatch`.

### Tried, with nothing wrong
- Some 70 odd lines and names: Unicode spaces, control characters, bad UTF-8, 400 and 401 bytes,
  70,000 bytes, huge numbers and HTTP.
- Three players giving random commands at once, over about 500 voyages. Nothing panicked, and every
  implosion was warned of. A player who hushed and caught up about 150 times read the same log as
  one who never did.
- Six whole voyages to a win, with up to 31 chambers. All 284 `balance` and `level` orders ended at
  the percentage, pull and tilt that `trim` had shown, and its rows stayed within 80 columns.
- A real 15 minutes of silence: plain, hushed, partway through a line, and at the name prompt.
- `kill -9`, a second server on the same data, data reached through a link or replaced while in use,
  and a game saved by an early build (57b79b7).
- Each of the store's files that holds data, cut short, damaged and removed. The server kept the
  game, refused to start, or said on stderr that it had dropped a torn end.
