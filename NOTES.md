# Notes

## Open questions
None.

## Rules that must always hold
1. We rise, sink and tilt because of what each chamber and its contents weigh, and where they are. Only our jet moves us otherwise.
2. Once a chamber is sealed, its size and its wall never change.
3. We're warned, with time to act, before we pass the depth that our weakest chamber can bear, and whenever an order or a seal puts our course past it.
4. We never have more pumping effort than the nautilus has, whoever gives orders and of whatever kind. A new chamber starts full, and only pumping empties it.
5. The cutaway names everyone who worked on a chamber, and nobody else.
6. We all tend the same nautilus, and what the log has told us isn't lost when the server stops. After failed saves, a crew in danger is told once they work, and has 20 seconds to act.
7. What `balance` or `level` moves never takes the shell past that order's goal, or further from it.
8. `trim` tells the truth. An order that runs alone, with nothing sealed and no crossing of the 60 m mark, ends at the percentage, pull and tilt that were shown.
9. A hush changes nothing for the rest of the crew. A player who catches up has had every entry, once and in order, unless they've missed more than the log keeps. Even then, they're sent the line of their own order that's obeyed, once.

## Other rules that a player would notice

### Players
- Anyone aboard may give orders, and the latest order stands.
- A name is 2 to 12 letters, shown in lower case. A bad one closes the connection, but a mistyped command doesn't.
- A line has at most 400 bytes, and no control characters. After a burst of 20 lines, a connection is slowed to two a second. The next connection starts afresh.
- A player who sends nothing for 15 minutes gives up their berth.
- Players board as hunters. A job changes from the moment that the log says so. A builder stays one for later chambers, and hunts while there's nothing to build.

### The log
- The log shows the cutaway when a chamber is sealed or the nautilus grows up. It keeps coming while a player is partway through a line.
- It keeps 1,000 entries. A player who falls further behind is told so, and gets the readings. `log` lists the first lines of the last 20 entries, and `past` lists the last 20 voyages.
- A warning of danger is repeated with the readings, and to anyone who boards. A warning of the course comes under the order's line, or straight after the `is sealed` line, and the jet keeps to that course. A course at exactly the limit isn't past it.
- A hush is for one connection, and works even once the voyage is over. It ends with `The log is back.`, then what was held, and then the line of any order that ended it. The readings' repeat of a warning ends it, so in danger it lasts at most 10 of the game's seconds. Mistakes, orders that are refused or can't be saved, and the warning under a crewmate's `steer` don't end it.
- The picture is a diagram: every shell has the same coil, and only the ten newest chambers are numbered. The table below it has them all.

### Time and failed saves
- In danger, time waits only if nobody aboard has had 20 seconds, so a newcomer doesn't pause a crew that has. Time that stood still isn't made up later.
- After a second of a voyage couldn't be saved, the first that can logs the news, and the readings as time left them. In danger, everyone's 20 seconds then start again, and orders are obeyed meanwhile. Otherwise that second passes at once. A slow disk or a restart brings no such news.
- Players can come and go while nothing can be saved. The log tells of it within two of the game's seconds once it can, even if the voyage is over, but needn't tell of a visit that has already ended. Those who were aboard when the server stopped are logged as leaving when someone next boards.

### Moving and food
- Nothing moves faster than 5 m/s. The jet burns one food a second for each whole m/s, and rests when it would make no difference. Nobody starves: with no food it still gives just under 1 m/s.
- Each degree of tilt past 5 takes 2% from the jet and the hunt, down to a quarter.
- A shell with a pull of at most 5 cm/s is called `balanced` everywhere, unless it's full size and any heavier than water, which is `too heavy`. A win goes by the weight at the end of a second.
- Each hunter after the first adds half a catch, and the stomach holds 2,000 food.
- A feast appears every 90 seconds. It lasts a minute, and takes a hunter within 10 m.

### Building
- One chamber is built at a time. Its food is paid when it's begun, and isn't returned if it's scrapped. It weighs nothing until it's sealed.
- A chamber that's weaker than all the others isn't sealed until the nautilus is more than 60 m above what it bears. A crew may still doom itself with a chamber that's too heavy, whose pull `plans` shows beforehand.

### Pumping
- A chamber empties half as fast at 600 m as at the surface, and floods twice as fast as it empties at the surface. It has one order of any kind, whose shares are freed when it ends. An order with 0 shares always stops it.
- In each second, `pump` and `flood` move first. `balance` and `level` follow, oldest chamber first. Each works out its amount afresh from what has already moved, and turns round if it must. It ends when, at its turn, it's as near its goal as it can get without going past. The log gives the pull and the tilt at the end of that second.
- A `balance` or `level` that would move nothing is refused with the reason, and the chamber keeps any order that it had. A `level` that's letting liquid in ends in the second that brings the nautilus into danger.
- `trim` lists its chambers oldest first, within 80 columns. It supposes six shares, the present depth, no other pump and no new chamber, and rounds the seconds up. A dash is an order that would move nothing. It shows where an order would stop even if the voyage would end first. Once the voyage is over, it answers as `plans` does.
