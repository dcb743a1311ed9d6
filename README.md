# Crew of the Nautilus Shell

This is a game for up to eight players, who are the crew of one nautilus. A nautilus is a sea animal
that floats by pumping the liquid out of its shell's chambers. Together you steer it, hunt, build new
chambers and work the pumps, to raise it from a hatchling to full size. That takes about half an hour.

                  .......
             .--''  \    ''--.
          .-'        \     |  '-
         /   '-   4  \  3  |    '\
       /       '-     \   |  2 .- \
      /      5   '-   ... |  .-    \
     /'---..       .-'###'- -   1  .|
     /      '''---/#########\.---''#|
    |     6      |##################|
    |         ..-|#################/
    |  ..---''    \###############/
    |''           -\.###########.'
    |      7    -':::--......--'           .
     \        -':::::::::::::::     .-'''''
     \~~~   .'::::::::::::::::::.--'
      \~~~.':::::::::::::::::::::     .-------'
        \'::::::::::::::::::(O):::---'
         -.::::::::::::::::::::::::     .----....
           -.:::::::::::::::::::::::''''
             '-.::::::::::::::::::::::.  ..--..
                '-..:::::::::::::::::::''      '---
                    ''---........----''

## Starting a game
Build the server and start it:

    stet release
    out/main --listen 127.0.0.1:9000

Each player then connects with any line-by-line client, and gives a name:

    nc 127.0.0.1 9000

There are no passwords, so listen only where you trust whoever can connect. `--tick` sets how long
one of the game's seconds takes, so `--tick 500ms` doubles its speed.

The game is saved in the folder `data`, or in the one that `--data` names. While it can't be saved,
time stands still and orders are refused. The log says when they work again.

## A first session
What you type is marked here with `>`. To get exactly these answers, start the server on a new game
with `--tick 1h`, so that no time passes as you type.

    CREW OF THE NAUTILUS SHELL
    What's your name?
    > ann
    Welcome aboard, ann.
    Raise this nautilus to full size, one chamber at a time. Each takes food, and is
    sealed full of liquid that drags us down until it's pumped out. Food is richer
    deeper down, but the weakest wall decides how deep we can go.
    Try steer 200, then plans. Type help for all the commands.
    [0:00] depth 50 m of 750 m, steady | tilt 1 deg nose up | food 200
      Weight  0 mg heavier than water: balanced
      Trim    level enough
      Jet     off
      Prey    krill, worth 1 food a second (shrimp from 100 m down, worth 3)
      Pumps   6 of 6 shares free
      Shell   40% of full size, and nothing is being built
    > steer 200
    ann steers for 200 m.
    > build roomy medium
    ann begins chamber 8: roomy, with a medium wall that bears 460 m.
    > who
    Aboard: ann (builder).
    > quit
    Goodbye.

At the usual speed, the log also shows the depth, tilt and food every 10 seconds, and the new chamber
is sealed after 25. Type `balance 8` as soon as it is.

## How to play
Each chamber costs food, and is sealed full of liquid. It drags the shell down and tips it back
until it's pumped out, and the nautilus has only six shares of pumping effort. You win when the shell
is full size and floats. If it's called `too heavy`, it's nearly there, and `balance` can finish the job.

Food is richer deeper down, but pumping is slower there. The depth that the weakest chamber can bear
is the *limit*, and past it the shell implodes. Within 60 m of the limit the nautilus is *in danger*,
and the log warns you.

| Type | To |
|-|-|
| `look` | see depth, tilt, food and what's behind them |
| `shell`, `log` | see the cutaway, with each chamber's builders; `log` adds the latest news |
| `steer 200`, `steer off` | jet to a depth in meters and stay there, which burns food; or drift |
| `plans` | compare the nine choices for the next chamber |
| `build roomy medium` | begin a `snug`, `roomy` or `vast` chamber, with a `thin`, `medium` or `thick` wall |
| `build`, `hunt`, `scrap` | help to build, go back to hunting, or give up the unsealed chamber |
| `balance 8`, `balance 8 2` | empty or flood chamber 8 until the nautilus weighs just what water does, with all free shares or with 2 |
| `level 1`, `level 1 2` | empty or flood chamber 1 until the weight is even fore and aft |
| `trim` | see where `balance` and `level` would stop for the ten newest chambers, how long they'd take, and the pull and tilt that they'd leave |
| `pump 8`, `pump 8 2 30%` | empty chamber 8 with all free shares; or with 2, until it's 30% full |
| `flood 3 2 50%`, `pump 3 0` | let liquid in as ballast; stop a chamber's pump, whatever its order |
| `hatch`, `past`, `past 1` | begin the next nautilus once a voyage is over; see earlier ones |
| `hush`, `hush off` | hold the log back while you read or type; catch up on it |
| `say hello`, `who`, `help`, `quit` | |

Don't pump every chamber dry, or the shell gets so light that the jet burns the catch to stay down.

A tilted nautilus jets and hunts badly. Liquid behind the middle (7 to 11 o'clock) lifts its nose,
and liquid in front (1 to 5 o'clock) drops it. `level` finds the amount, but that changes the weight
too, so look at `trim` first. A chamber at 6 or 12 o'clock can't level, and in danger `level` lets no
liquid in.

If the log keeps pushing `plans` or `trim` off your screen, type `hush`. You keep your job, your
questions are answered, and nobody else is told. `hush off` brings what you missed, and so does any
order of yours that's obeyed, including `say`. So that you have time to act, a warning of danger ends
a hush too, as does a warning that a new chamber can't bear the depth that you're steering for.

## What's proved
The compiler proves these rules for every input. The proofs assume that Stet's store works as it
says. They don't rule out a panic, which saves nothing.

- **Floating.** Only its weight and its jet move the nautilus, and only as seconds pass. Its weight
  and the leverage that tilts it count every chamber and what it holds.
- **The jet** gives at most 4 m/s, less what tilt takes, and no more than the food can pay for.
  Within that, it comes as near as it can to the depth that was ordered.
- **Sealed chambers** are never removed, and their size, wall and builders never change. A nautilus
  is replaced only once its voyage is over, and is then kept unchanged.
- **Warnings.** The log warns of coming into danger, of each 10 m nearer, and of any order or seal
  that puts the course past the limit. In danger, the limit comes at most 5 m nearer in a second.
  The shell implodes exactly when it passes the limit.
- **Time to act.** Time passes only if the saved game has someone aboard, and in danger only if it
  has counted 20 seconds for one of them.
- **Pumps.** At most six shares are in use, and no chamber's liquid moves faster than its shares
  allow. A chamber is sealed full, and only pumping empties it.
- **Balance and level,** at their turn, never take the shell past their goal or further from it. An
  order that runs alone ends where `trim` worked out, unless a chamber is sealed, the nautilus goes
  into or out of danger, or the voyage ends first.
- **Builders.** A chamber keeps the names of just those who worked on it.
- **Hush.** A hushed player keeps their place in the log, and a hush saves nothing. It ends when the
  server checks the log and finds a new warning of danger.
- **Catching up.** A player's news has every entry that they lack, or the readings if the log has
  dropped some. An order's answer is the news from before it, and then the news of that order.
- **Feasts** appear within 150 m, and at least 10 m short of the limit as it is then.
- **Winning.** A nautilus grows up in the first second that it survives at full size and floating.
- **The crew** is at most eight, and no two aboard share a name.

## What's only tested
Everything else is only tested. That includes these jobs, which the rules above rely on:

- **The figures** are right for each chamber's size, weight, place and strength, for speed and tilt,
  for what a share moves, for the food that's caught and burned, and for what counts as full size.
- **Commands** do what was asked and nothing else, and are refused only for the reason given.
  `balance` and `level` get their turn in every second, and take as long as `trim` says.
- **The screen** gets the log promptly, once and in order, and shows `trim` and the cutaway correctly.
  An order is answered from the game just before and just after it.
- **A hush** holds the log until the right command, a seal's warning or a repeated warning ends it.
- **The saved crew** matches who's connected, and a newcomer is greeted as their 20 seconds begin.
- **Failures** lose nothing that the log has told. The server notices failed saves, says once that
  they work again, and then gives a crew in danger its 20 seconds.
- **Play** goes right when several players act at once, and every plan can be won.
