# Crew of the Nautilus Shell

A game for up to eight players, who tend one nautilus over plain TCP. Raise it from a hatchling to
full size, one chamber at a time, which takes about half an hour.

    stet release
    out/main --listen 127.0.0.1:9000

Then each player connects with any line-by-line client, and gives a name:

    nc 127.0.0.1 9000

The game is saved in `data`, or in the folder that `--data` names. `--tick 500ms` doubles its speed.
There are no passwords, so listen only where you trust whoever can connect.

## How to play
Each chamber costs food, and is sealed full of liquid. It drags the shell down and tips it back
until it's pumped out, and the nautilus has only six shares of pumping effort. Food is richer deeper
down, but pumping is slower there, and the weakest wall decides for good how deep you can go. Past
that depth the shell implodes. You win when the shell is full size and floats.

| Type | To |
|-|-|
| `look` | see depth, tilt, food and what's behind them |
| `shell`, `log` | see the cutaway, with each chamber's builders; `log` adds the latest news |
| `steer 200`, `steer off` | jet to a depth in meters and stay there, which burns food; or drift |
| `plans` | compare the nine choices for the next chamber |
| `build roomy medium` | begin a `snug`, `roomy` or `vast` chamber, with a `thin`, `medium` or `thick` wall |
| `build`, `hunt`, `scrap` | help to build, go back to hunting, or give up the unsealed chamber |
| `pump 8`, `pump 8 2 30%` | empty chamber 8 with all free shares; or with 2, until it's 30% full |
| `flood 3 2 50%`, `pump 3 0` | let liquid in as ballast; stop a chamber's pump |
| `hatch`, `past`, `past 1` | begin the next nautilus once a voyage is over; see earlier ones |
| `say hello`, `who`, `help`, `quit` | |

A good start is `steer 200`, `build roomy medium`, and `pump 8` as soon as it's sealed. A tilted
nautilus jets and hunts badly: liquid behind the middle (7 to 11 o'clock) lifts its nose, and liquid
in front (1 to 5 o'clock) drops it.

                  .......
             .--''  \    ''--.
          .-'        \     |  '-
         /   '-   4  \  3  |    '\
       /       '-     \   |  2 .- \
      /      5   '-   ... |  .-    \
     /'---..       .-'###'- -   1  .|
     /      '''---/#########\.---''#|
    |     6      |##################|
    |         ..-|#################/
    |  ..---''    \###############/
    |''           -\.###########.'
    |      7    -':::--......--'           .
     \        -':::::::::::::::     .-'''''
     \~~~   .'::::::::::::::::::.--'
      \~~~.':::::::::::::::::::::     .-------'
        \'::::::::::::::::::(O):::---'
         -.::::::::::::::::::::::::     .----....
           -.:::::::::::::::::::::::''''
             '-.::::::::::::::::::::::.  ..--..
                '-..:::::::::::::::::::''      '---
                    ''---........----''

## What's proved
- **Floating.** The weight counts every chamber's shell, liquid and gas, and sealing a chamber always
  adds to it. With the jet off, a heavy nautilus never rises and a light one never sinks. The
  leverage that tilts it is the sum of each weight times its place on the spiral. Turning that into
  degrees is only tested, against trigonometry, and so are the sizes and weights of the chambers.
- **Sealed chambers.** No order and no passing of time changes a sealed chamber's size, wall or
  builders, or removes it. The store also checks this on every change, and that past shells stay as
  they were.
- **Warnings.** The second in which the nautilus comes within 60 m of its limit produces a warning.
  From there the limit comes at most 5 m nearer each second, even if a chamber is sealed, and the
  shell implodes exactly when it passes the limit. That the warning reaches each player is only tested.
- **Pumps.** At most six shares are in use. A chamber is sealed full, only the pumps change what it
  holds, and they move no more than its shares allow. That they finish the job is only tested.
- **Builders.** A second's work adds just that second's builders to a chamber's names, and sealing
  keeps them. Finding who is building, and printing the cutaway, are only tested.
- **The crew** is at most eight, and no two aboard share a name.

The rest is only tested. That includes the commands, hunting, players who act at the same time,
that what's in the log survives a crash or a power failure, and that every plan can be won.
