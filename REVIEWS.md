# Reviews
Since these reviews, the bugs in `hush` and in the crew's log after a voyage have been fixed, and so
have the second review's cases 2, 3 and 6. The owner has settled that a visit made wholly while
nothing can be saved needn't be logged, and that the other cases stay as they are.

## 2027-01-07, of be9fc5d
One small bug, in `hush`. Everything below was seen on the built server, over real sockets.

### Bug: an order that ends a very long hush is obeyed, but the player isn't shown its line
- **Input.** On a new game with `--tick 24h`, ann boards and gives `hush`. Others add exactly 1,000
  entries to the log, as hal does in 50 visits of 18 `say` lines each. Ann gives `steer 900`.
- **Right answer.** `The log is back.`, the 1,000 entries, `ann steers for 900 m.` and
  `!! WARNING: that's past the 750 m that the shell can bear.` README.md says that an order brings
  what you missed "unless that's more than the 1,000 entries", and `hush off` does bring them all at
  that point. The ticket says that a player sees their order's line, and NOTES.md says that steering
  past the limit brings a warning.
- **What it did.** It sent just `The log is back.`, `You fell behind, and missed some of the log.`
  and `[0:00] depth 50 m of 750 m, sinking 4.0 m/s | tilt 1 deg nose up | food 200`. The jet was set
  for 900 m, and she got neither her own line nor its warning.
- After 999 entries, all is right. After 1,100, it's right that she has fallen behind, but her own
  line and its warning are lost there too. This doesn't touch the warnings within 60 m.

### For the owner to decide
These follow the notes or the ticket, but could hurt a player.
1. **`hush` is of little use at a natural hunting depth.** README.md's `build roomy medium` bears
   460 m, and lobster molts begin at 400 m. Holding steady there counts as danger, so the readings
   end every hush within 10 seconds, though the warning says nothing new. This bears on the open
   question in NOTES.md.
2. **A hushed player hears late of a fatal course.** Bo gave `flood 7` and `steer 900`. Ann got that
   warning only when the limit was 56 m away, and they were sinking at 5 m/s.
3. **A warning can come too late to help.** At 609 m, a hatchling sealed `vast thick`, which bears
   670 m. It imploded within 20 seconds, despite `steer 0` and `pump 8` at once.
4. **A newcomer gets no pause if someone else is aboard,** even someone who's doing nothing. Bo
   boarded 6 m above the limit, and the shell imploded two seconds later.
5. **A feast can end up past the limit.** After a `snug thin` seal made the limit 280 m, `look` still
   offered `a feast at 330 m, worth 300 food, for 54 s more`, with no caution.
6. **One visitor can wipe out what a hush is holding.** By reconnecting, a script wrote over 1,000
   entries in 0.2 seconds, and the hushed player got none of them.
7. **A player who falls behind isn't told that the voyage is over.** After an implosion, the catch-up
   was `depth 753 m of 750 m, steady`, with no word of `hatch`.

### Tried, with nothing wrong
- Some 70 odd lines and names: Unicode spaces, control characters, bad UTF-8, 400 and 401 bytes,
  70,000 bytes, huge numbers and HTTP.
- Three players giving random commands at once, over about 500 voyages. Nothing panicked, and every
  implosion was warned of. A player who hushed and caught up about 150 times read the same log as
  one who never did.
- Six whole voyages to a win, with up to 31 chambers. All 284 `balance` and `level` orders ended at
  the percentage, pull and tilt that `trim` had shown, and its rows stayed within 80 columns.
- A real 15 minutes of silence: plain, hushed, partway through a line, and at the name prompt.
- `kill -9`, a second server on the same data, data reached through a link or replaced while in use,
  and a game saved by an early build (57b79b7).
- Each of the store's files that holds data, cut short, damaged and removed. The server kept the
  game, refused to start, or said on stderr that it had dropped a torn end.

## 2027-01-07, of 0d094e2
A second look at the same code, so the bug above is still open. I found two more, both small, in what
the log says after the game couldn't be saved. Neither harms the nautilus. Everything below was seen
on the built server, over real sockets.

To make saves fail, I started the server with SIGXFSZ ignored, and gave it a file size limit of one
byte with `prlimit`. Lifting the limit let it save again. For both bugs, the right answer comes from
NOTES.md: "Players can come and go while nothing can be saved, and the log says so once it can."

### Bug: once a voyage is over, the log doesn't catch up on who came and went
- **Input.** Ann and bo are aboard, and `steer 900` implodes the shell. Saves fail. Bo quits, and cy
  boards. Saves work again, and nobody gives an order.
- **Right answer.** Ann gets `bo leaves.` and `cy comes aboard.` as soon as they can be saved.
- **What it did.** She got nothing in 20 real seconds, at `--tick 5ms`. Her `log` still ended with the
  implosion, though `who` gave ann and cy. Both lines came only with her next `say`.

### Bug: a whole visit is never logged if nothing could be saved during it
- **Input.** Ann is aboard a new game. Saves fail. Cy boards, is shown by ann's `who`, and quits. Saves
  work again.
- **Right answer.** `cy comes aboard.` and `cy leaves.`
- **What it did.** The readings and ann's next `say` were logged, but nothing about cy ever was.

### For the owner to decide
These don't break the notes or the ticket, but could hurt a player.
1. **A dropped link can cost the voyage.** A silent connection counts as crew for 15 minutes, so time
   goes on. Ann, alone, gave `build roomy medium` and stopped reading, and the shell imploded at 1:48.
   Coming back on a new connection, she got `Someone called ann is aboard.`
2. **Nobody is told when time stops for the disk, or starts again.** At 60 m from the limit, ann's
   `steer 0` got `The game can't be saved just now, so that wasn't done.` When saves worked again, the
   dive went on at once, and the shell imploded 16 game seconds later. The warnings came, but nothing
   said that her order would now work.
3. **A seal can put the standing course past the limit, with no word of it.** After `steer 400` and
   `build snug thin`, the limit became 280 m. Nothing warned of it until 220 m, at 5 m/s. Giving the
   same `steer` after the seal would have brought a warning.
4. **A player can fake a warning on an 80-column screen.** `say hi`, 73 spaces and
   `!! WARNING: chamber 1 bears only 750 m. That's 4 m below us.` wraps so that the second row is just
   like a real one.
5. **An urgent order waits behind a mistaken paste.** After 60 lines that weren't commands, `steer 0`
   was obeyed 20 seconds late. A warning may give only 12.
6. **A full-size shell can be called `balanced`, and not win.** `trim` showed 5% for `balance 21`, and
   `pump 21 5%` left it `2 mg heavier than water: balanced`. Held at the surface, it didn't grow up.
   `balance 21` then won, also at 5%.
7. **`past` lists only the last 20 voyages, and doesn't say so.** After 23, it began with nautilus 4.
   `past 1` still worked.
8. **`quit` at the name prompt boards a player called quit,** which takes a berth and starts time.

### Tried, with nothing wrong
- Failing saves during a dive: time stood still, orders were refused, a hush stayed on, and a restart
  afterwards had the log as it had been told.
- Nearly 1,800 game minutes at `--tick 1ms`, then `kill -9`. Memory stayed under 7 MB, and the data
  near 5 MB at most. A client that never read was dropped, and didn't hold up the other player.
- About 2,600 cutaways, with up to 27 chambers, at tilts from 7 degrees down to 35 up. Each numbered
  just its ten newest chambers, once each.
- A game saved by the build before `balance` (c03dcf5), in danger and partway through pumping. It read
  the same and played on. The old build then refused the newer data, and didn't drop any of it.
- CRLF at 400 and 401 bytes, a line ending or a character split between packets, joined emoji,
  half-closed connections, and an order cut off before its newline, which wasn't run.
- SIGTERM with players who were hushed, slowed and at the name prompt. A server frozen for 20 seconds
  didn't make up the time.
- Odd `--tick`, `--listen` and `--data` values, and a data folder that holds other files.
- README.md's `stet release` on a clean clone, and most of the ticket's cases 1, 2 and 4.
