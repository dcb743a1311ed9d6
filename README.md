# Crew of the Nautilus Shell

A game for up to eight players, who tend one nautilus over plain TCP. Raise it from a hatchling to
full size, one chamber at a time, which takes about half an hour.

    stet release
    out/main --listen 127.0.0.1:9000

Then each player connects with any line-by-line client, and gives a name:

    nc 127.0.0.1 9000

The game is saved in `data`, or in the folder that `--data` names. `--tick 500ms` doubles its speed.
There are no passwords, so listen only where you trust whoever can connect.

## How to play
Each chamber costs food, and is sealed full of liquid. It drags the shell down and tips it back
until it's pumped out, and the nautilus has only six shares of pumping effort. Food is richer deeper
down, but pumping is slower there, and the weakest wall decides for good how deep you can go. Past
that depth the shell implodes. You win when the shell is full size and floats.

| Type | To |
|-|-|
| `look` | see depth, tilt, food and what's behind them |
| `shell`, `log` | see the cutaway, with each chamber's builders; `log` adds the latest news |
| `steer 200`, `steer off` | jet to a depth in meters and stay there, which burns food; or drift |
| `plans` | compare the nine choices for the next chamber |
| `build roomy medium` | begin a `snug`, `roomy` or `vast` chamber, with a `thin`, `medium` or `thick` wall |
| `build`, `hunt`, `scrap` | help to build, go back to hunting, or give up the unsealed chamber |
| `balance 8`, `balance 8 2` | empty or flood chamber 8 until the nautilus weighs just what water does, with all free shares or with 2 |
| `level 1`, `level 1 2` | empty or flood chamber 1 until the weight is even fore and aft |
| `trim` | see where `balance` and `level` would stop for the ten newest chambers, how long they'd take, and the pull and tilt that they'd leave |
| `pump 8`, `pump 8 2 30%` | empty chamber 8 with all free shares; or with 2, until it's 30% full |
| `flood 3 2 50%`, `pump 3 0` | let liquid in as ballast; stop a chamber's pump, whatever its order |
| `hatch`, `past`, `past 1` | begin the next nautilus once a voyage is over; see earlier ones |
| `hush`, `hush off` | hold the log back while you read or type; catch up on it |
| `say hello`, `who`, `help`, `quit` | |

A good start is `steer 200`, `build roomy medium`, and `balance 8` as soon as it's sealed. Pumping
every chamber dry makes the shell so light that the jet burns the catch to stay down.

A tilted nautilus jets and hunts badly: liquid behind the middle (7 to 11 o'clock) lifts its nose,
and liquid in front (1 to 5 o'clock) drops it. `level` finds the amount, but that changes the weight
too, so look at `trim` first. A chamber at 6 or 12 o'clock can't level, and within 60 m of the limit
`level` lets no liquid in.

If the log keeps pushing `plans` or `trim` off your screen, type `hush`. You keep your job, your
questions are answered, and nobody else is told. `hush off`, or any order of yours that's obeyed,
including `say`, brings what you missed, unless that's more than the 1,000 entries that the log keeps.
A warning that the limit is within 60 m ends a hush too, so that you still have time to act.

                  .......
             .--''  \    ''--.
          .-'        \     |  '-
         /   '-   4  \  3  |    '\
       /       '-     \   |  2 .- \
      /      5   '-   ... |  .-    \
     /'---..       .-'###'- -   1  .|
     /      '''---/#########\.---''#|
    |     6      |##################|
    |         ..-|#################/
    |  ..---''    \###############/
    |''           -\.###########.'
    |      7    -':::--......--'           .
     \        -':::::::::::::::     .-'''''
     \~~~   .'::::::::::::::::::.--'
      \~~~.':::::::::::::::::::::     .-------'
        \'::::::::::::::::::(O):::---'
         -.::::::::::::::::::::::::     .----....
           -.:::::::::::::::::::::::''''
             '-.::::::::::::::::::::::.  ..--..
                '-..:::::::::::::::::::''      '---
                    ''---........----''

## What's proved
- **Floating.** The weight counts every chamber's shell, liquid and gas, and sealing a chamber always
  adds to it. Each second the nautilus moves by the pull of that weight plus its jet, up to 5 m and
  between the surface and the floor, and no order moves it. With the jet off, a heavy nautilus never
  rises and a light one never sinks. The leverage that tilts it is the sum of each weight times its
  place on the spiral. Turning that into degrees is only tested, against trigonometry, and so are
  each chamber's size, weight and strength, and how fast a given weight pulls.
- **The jet** gives at most 4 m/s, less 2% for each degree of tilt past 5, down to a quarter, and no
  more than the food can pay for. Within that, it comes as near to the ordered depth as it can, by
  the gentlest push that does so. That the food is then burned is only tested.
- **Sealed chambers.** Nothing that's saved changes a sealed chamber's size, wall or builders, or
  removes it. A nautilus is replaced only once its voyage is over, and is then kept as a past shell,
  which never changes. That chambers and past shells don't change is also checked on every save.
- **Warnings.** The second in which the nautilus comes within 60 m of its limit writes a warning in
  the log that says how far below it is, and so does each 10 m nearer. From there the limit comes at
  most 5 m nearer each second, even if a chamber is sealed, and the shell implodes exactly when it
  passes the limit. The news that's gathered for a player has either every kept entry that they lack,
  or the readings, which end with any warning that stands. Which of those they get, the order of the
  news, sending it and how long a second takes are only tested. A warning doesn't promise that the
  nautilus can still be saved.
- **Hush.** A hushed player keeps their place in the log, and on catching up gets just the news that's
  gathered from that place. When new entries are checked, the hush ends if one of them warns of how
  near the limit is now, by itself or with the readings, or if some are no longer kept and the
  nautilus is in danger. Carrying out `hush` or `hush off` saves nothing, so it can't change the log
  that the others follow. That entries are checked as they come, that nothing else is let through,
  which commands end a hush, and that the entries arrive once and in order, are only tested.
- **Time to act.** A second passes only if the saved game has someone aboard, and within 60 m of the
  limit, someone who has been there for 20 saved seconds. A newcomer's count starts at nothing. That
  the saved crew follows who's connected, and that a newcomer is greeted as their count starts, are
  only tested.
- **Pumps.** At most six shares are in use, a chamber is sealed full, and no order moves any liquid.
  Each second `pump` and `flood` move a chamber toward its level by just what its shares can move,
  and they're freed when it gets there. `balance` and `level` move no faster. So all the chambers
  together move at most six shares' worth. Emptying goes at the rate of the nautilus's depth: it's
  never faster deeper down, is half as fast at 600 m as at the surface, and never stops. What one
  share moves at the surface, and that an order sets the shares and level that it asks for, are only
  tested.
- **Balance and level.** In a second's pumping, each of these orders sees what `pump`, `flood` and
  older chambers have moved, and leaves the shell between where it found it and its goal. It ends
  just when it's as near as it can get without going past, or can do no more. Within 60 m of the
  limit, `level` lets nothing in. An order that would move nothing is refused, and changes nothing.
  That other orders are accepted, the reasons given and the log's lines are only tested.
- **Trim.** The shell that `trim` describes is the present one with that chamber at its order's
  stop. While the order runs alone, with nothing sealed and no crossing of the 60 m mark, each
  second's pumping brings it nearer to that same stop, and it ends just there, unless the voyage ends
  first. The seconds, and printing the table, are only tested.
- **Builders.** A chamber is begun with no names. Each second of work adds just that second's
  builders, no order but `scrap` changes an unsealed chamber, and sealing keeps its names. A second's
  builders are just those of the saved crew whose job is to build. That an order sets its player's
  job, and printing the cutaway, are only tested.
- **Feasts** appear within 150 m, and at least 10 m short of the limit as it is then.
- **Winning.** A nautilus that hasn't imploded grows up as soon as it's full size and floats, and no
  sooner. What counts as full size is only tested.
- **The crew** is at most eight, and no two aboard share a name.

Some of these are proved of every change that the server can save, including any that's added later.
Chambers and past shells are kept. A new voyage starts with no builders named, over 60 m above its
limit. Within a voyage, a change moves and pumps for at most one second, does so only with a crew
that's had time to act, and logs a warning that it makes due. The proofs take the store's word for
how its tables behave. They don't rule out a panic, which saves nothing.

The rest is only tested. That includes the commands, hunting, a hatchling's shape, players who act at
the same time, that what's in the log survives a crash or a power failure, and that every plan can
be won.
