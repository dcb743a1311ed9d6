# Crew of the Nautilus Shell

A game for up to eight players, who tend one nautilus over plain TCP. Raise it from a hatchling to
full size, one chamber at a time, which takes about half an hour.

    stet release
    out/main --listen 127.0.0.1:9000

Then each player connects with any line-by-line client, and gives a name:

    nc 127.0.0.1 9000

The game is saved in `data`, or in the folder that `--data` names. `--tick 500ms` doubles its speed.
While the game can't be saved, time stands still and orders are refused. The log says when they work
again, and a crew within 60 m of the limit then has 20 seconds to act.
There are no passwords, so listen only where you trust whoever can connect.

## How to play
Each chamber costs food, and is sealed full of liquid. It drags the shell down and tips it back
until it's pumped out, and the nautilus has only six shares of pumping effort. Food is richer deeper
down, but pumping is slower there, and the weakest wall decides for good how deep you can go. Past
that depth the shell implodes. You win when the shell is full size and floats. If it's called
`too heavy`, it's nearly there, and `balance` can finish the job.

| Type | To |
|-|-|
| `look` | see depth, tilt, food and what's behind them |
| `shell`, `log` | see the cutaway, with each chamber's builders; `log` adds the latest news |
| `steer 200`, `steer off` | jet to a depth in meters and stay there, which burns food; or drift |
| `plans` | compare the nine choices for the next chamber |
| `build roomy medium` | begin a `snug`, `roomy` or `vast` chamber, with a `thin`, `medium` or `thick` wall |
| `build`, `hunt`, `scrap` | help to build, go back to hunting, or give up the unsealed chamber |
| `balance 8`, `balance 8 2` | empty or flood chamber 8 until the nautilus weighs just what water does, with all free shares or with 2 |
| `level 1`, `level 1 2` | empty or flood chamber 1 until the weight is even fore and aft |
| `trim` | see where `balance` and `level` would stop for the ten newest chambers, how long they'd take, and the pull and tilt that they'd leave |
| `pump 8`, `pump 8 2 30%` | empty chamber 8 with all free shares; or with 2, until it's 30% full |
| `flood 3 2 50%`, `pump 3 0` | let liquid in as ballast; stop a chamber's pump, whatever its order |
| `hatch`, `past`, `past 1` | begin the next nautilus once a voyage is over; see earlier ones |
| `hush`, `hush off` | hold the log back while you read or type; catch up on it |
| `say hello`, `who`, `help`, `quit` | |

A good start is `steer 200`, `build roomy medium`, and `balance 8` as soon as it's sealed. Pumping
every chamber dry makes the shell so light that the jet burns the catch to stay down.

A tilted nautilus jets and hunts badly: liquid behind the middle (7 to 11 o'clock) lifts its nose,
and liquid in front (1 to 5 o'clock) drops it. `level` finds the amount, but that changes the weight
too, so look at `trim` first. A chamber at 6 or 12 o'clock can't level, and within 60 m of the limit
`level` lets no liquid in.

If the log keeps pushing `plans` or `trim` off your screen, type `hush`. You keep your job, your
questions are answered, and nobody else is told. `hush off`, or any order of yours that's obeyed,
including `say`, brings what you missed, unless that's more than the 1,000 entries that the log keeps.
Either way, your order's own line comes next. A warning that the limit is within 60 m ends a hush
too, so that you still have time to act. So does a warning that a new chamber can't bear the depth
that you're steering for.

                  .......
             .--''  \    ''--.
          .-'        \     |  '-
         /   '-   4  \  3  |    '\
       /       '-     \   |  2 .- \
      /      5   '-   ... |  .-    \
     /'---..       .-'###'- -   1  .|
     /      '''---/#########\.---''#|
    |     6      |##################|
    |         ..-|#################/
    |  ..---''    \###############/
    |''           -\.###########.'
    |      7    -':::--......--'           .
     \        -':::::::::::::::     .-'''''
     \~~~   .'::::::::::::::::::.--'
      \~~~.':::::::::::::::::::::     .-------'
        \'::::::::::::::::::(O):::---'
         -.::::::::::::::::::::::::     .----....
           -.:::::::::::::::::::::::''''
             '-.::::::::::::::::::::::.  ..--..
                '-..:::::::::::::::::::''      '---
                    ''---........----''

## What's proved
A second here is one of the game's. The limit is the depth that the weakest chamber can bear, and
the nautilus is in danger within 60 m of it.

- **Floating.** The weight counts every chamber's shell, liquid and gas, and sealing a chamber always
  adds to it. Each second the nautilus moves by the pull of that weight plus its jet, up to 5 m and
  between the surface and the floor. With the jet off, a heavy nautilus never rises and a light one
  never sinks. The leverage that tilts it is the sum of each weight times its place on the spiral.
  The figures are only tested: each chamber's size, weight, place and strength, how fast a given
  weight pulls, and the tilt in degrees.
- **The jet** gives at most 4 m/s, less 2% for each degree of tilt past 5, down to a quarter, and no
  more than the food can pay for. Within that, it comes as near to the ordered depth as it can, by
  the gentlest push that does so. That the food is then burned is only tested.
- **Sealed chambers** are never removed, and their size, wall and builders never change. A nautilus
  is replaced only once its voyage is over, and is then kept as a past shell, which never changes.
  That chambers and past shells don't change is also checked on every save.
- **Warnings.** As the nautilus comes into danger, the log gets a warning that says how far below the
  limit is, and another for each 10 m nearer. In danger, the limit comes at most 5 m nearer each
  second, even if a chamber is sealed. The shell implodes exactly when it passes the limit. The
  readings end with any warning that stands. A warning doesn't promise that the nautilus can still
  be saved.
- **The course.** Whenever an order sets a new course past the limit, or a seal lowers the limit and
  leaves the course past it, the log gets a warning that gives the limit. A seal never changes the
  course. That a seal's warning comes straight after its news, and ends a hush, is only tested.
- **Hush.** A hushed player keeps their place in the log, and catches up from there. Hushing saves
  nothing, so it can't change the log that the others follow. When the server checks the log, a new
  warning that still gives the right distance ends the hush. In danger, so does losing an entry
  before it's checked. That a warning also ends it if the nautilus has moved on since is only tested.
  So are which commands end it, and that the log is held until then.
- **Your order's line.** Hushed or not, the answer to an order that's obeyed is the news that you
  lacked just before it, and then the news of that change, and your place in the log moves past both.
  That the server takes the game from just before and just after your order, and that the log always
  has room for one change's entries, are only tested.
- **Time to act.** Time passes only with someone aboard, and in danger, only with someone who has
  been aboard for 20 seconds. That's counted from their boarding, and not from the warning. Who's
  aboard and for how long is taken from the saved game. That it matches who's connected, and that a
  newcomer is greeted as their count starts, are only tested. When time resumes after failed saves,
  the log gets the news and the readings, and in danger everyone's count starts again. That the server
  notices the failed saves, and resumes in that way just once, is only tested.
- **Pumps.** At most six shares are in use, and a chamber is sealed full. Each second `pump` and
  `flood` move a chamber toward its level by just what its shares can move, and the shares are freed
  when it gets there. `balance` and `level` move no faster. So all the chambers together move at most
  six shares' worth. Emptying is never faster deeper down, is half as fast at 600 m as at the
  surface, and never stops. What one share moves at the surface is only tested.
- **Balance and level.** When one of these orders has its turn, it allows for what `pump`, `flood`
  and older chambers have moved in that second. It never takes the shell past its goal, or further
  from it. It ends just when it's as near as it can get without going past, or can do no more. In
  danger, `level` lets nothing in. An order that would move nothing is refused. That these orders get
  their turn in every second of the game is only tested. So are the reasons for a refusal, and that
  other orders are accepted.
- **Trim.** An order that runs alone gets nearer at each turn to the stop that `trim` worked out, and
  ends just there. That holds unless a chamber is sealed, the nautilus goes into or out of danger, or
  the voyage ends first. The seconds that it takes are only tested.
- **Builders.** A chamber is begun with no names. Each second of work adds just those aboard whose
  job is to build, and sealing keeps the names.
- **Feasts** appear within 150 m, and at least 10 m short of the limit. A weaker chamber that's sealed
  afterwards can leave one past the limit.
- **Winning.** A nautilus that hasn't imploded grows up in the first second that ends with it full
  size and floating. A full-size shell that's judged balanced is light enough for that, and only a
  full-size one that isn't is judged too heavy. What counts as full size is only tested.
- **The crew** is at most eight, and no two aboard share a name.

All of these rules share two gaps, which are only tested:
- **Your commands.** That each does what you asked and nothing else, such as setting the depth, the
  shares or your job, and that only `scrap` gives up a chamber. It's proved that an order takes no
  time: the nautilus and its liquid move only as seconds pass.
- **Your screen.** That the log's entries, warnings included, reach you promptly, once and in order,
  and that `trim`, the cutaway and the log's other lines are printed correctly. It's proved that each
  batch of news for you has either every entry that you lack and the log still keeps, or the readings.

Some rules are proved of every change that the server can save, including any that's added later.
Chambers and past shells are kept. A new voyage starts out of danger, with the jet off and no builders
named. Within a voyage, a change moves and pumps for at most one second, does so only with a crew
that's had time to act, and logs any warning that becomes due, of the limit or of the course. The
proofs assume that Stet's store works as it says. They don't rule out a panic, which saves nothing.

The rest is only tested. That includes hunting, a hatchling's shape, how long a second takes, players
who act at the same time, that what's in the log survives a crash or a power failure, that the log
catches up on the crew after failed saves, and that every plan can be won.
