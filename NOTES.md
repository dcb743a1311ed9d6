# Notes

## Open questions
None.

## Rules that must always hold
1. We rise, sink and tilt because of what each chamber and its contents weigh, and where they are. Only our jet moves us otherwise.
2. Once a chamber is sealed, its size and its wall never change.
3. We're warned, with time to act, before we pass the depth that our weakest chamber can bear.
4. We never have more pumping effort than the nautilus has, however many of us give orders. A new chamber starts full, and only pumping empties it.
5. The cutaway names everyone who worked on a chamber, and nobody else.
6. We all tend the same nautilus, and what the log has told us isn't lost when the server stops.
7. What `balance` or `level` moves never takes the shell past that order's goal, or further from it.
8. `trim` tells the truth. An order that runs alone, with nothing sealed and no crossing of the 60 m mark, ends at the percentage, pull and tilt that were shown.
9. `balance` and `level` get no more shares, and move liquid no faster, than `pump` and `flood`.
10. Unless they've missed more than the log keeps, a player who catches up has had every entry from their hush, once and in order.
11. One player's hush changes nothing in what the rest of the crew is sent.
12. Whenever an order or a seal puts the course past the limit, the log warns of it.
13. When time has stopped because the game couldn't be saved, a crew in danger is told once it can be, and has 20 seconds to act.
14. A player whose order is obeyed is sent its line, once, however much they've missed.

## Other rules that a player would notice
- Anyone aboard may give orders, and the latest order stands. There are no passwords, so anyone may take a name that isn't aboard.
- Past the depth that its weakest chamber can bear, the shell implodes at once. A nautilus wins by growing to adult size. Either way, the crew can hatch the next.
- A full-size shell is weighed at the end of each second, so floating for part of one doesn't count.
- A shell with a pull of at most 5 cm/s is called `balanced`. But a full-size one that's any heavier than water is `too heavy`, since it won't win. That goes for `look`, `trim`, `plans` and the log.
- A name is 2 to 12 letters, shown in lower case. A bad one closes the connection, but a mistyped command doesn't.
- A player who sends nothing for 15 minutes gives up their berth. After a burst of 20 lines, a connection is slowed to two a second. That pace is for one connection, and starts afresh with the next. A line has at most 400 bytes, and no control characters. The log keeps coming while a player is partway through one.
- Players can come and go while nothing can be saved, and the log tells those aboard within two of the game's seconds once it can, even if the voyage is over. A visit that both begins and ends while nothing can be saved needn't be logged. Those who were aboard when the server stopped are logged as leaving when someone next boards.
- The log shows the readings every 10 seconds, and the cutaway when a chamber is sealed or the nautilus grows up. It keeps 1,000 entries. A player who falls further behind is told so, and gets the readings.
- `hush` holds the log back from one connection, even once the voyage is over, and nobody else is told. The player keeps their job and their berth, with the usual 15 minutes.
- A hush ends with `hush off`, or with an order of the player's that's obeyed. They get `The log is back.` and then what was held. An order brings what `hush off` would have, and then its own line, with any warning. Questions, mistakes, and orders that are refused or can't be saved don't end it.
- A warning that the limit is within 60 m ends a hush in the same way. So does its repeat with the readings, so a hush in danger lasts at most 10 of the game's seconds. A seal's warning about the course ends one too. The warning that comes with a `steer` order is held from a hushed crewmate, like any other entry.
- The picture is a diagram: every shell has the same coil, and only the ten newest chambers are numbered. The table below it has them all.
- Warnings begin 60 m above the limit. They're repeated for each 10 m nearer, with the readings, and to anyone who boards. Steering for a depth past the limit brings a warning too, but is obeyed.
- When a seal lowers the limit, and the jet is steering for a depth past the new one, a warning comes straight after the `is sealed` line. The course stands. A course at exactly the limit isn't past it.
- No time passes while nobody is aboard. If a nautilus is in danger, time passes only while someone is aboard who has been there for 20 seconds, so a newcomer doesn't pause a crew that has had its time to act. Time also stands still while the game can't be saved. That isn't made up later.
- After a second of a voyage couldn't be saved, the first that can logs `The game can be saved again, so orders work.` and the readings as time left them. In danger, everyone's 20 seconds then start again, and orders are obeyed meanwhile. Otherwise that second passes at once. A disk that's only slow brings neither, and nor does a restart, after which everyone boards afresh.
- A chamber that's weaker than all the others isn't sealed until the nautilus is more than 60 m above what it bears. A crew may still doom itself with a chamber that's too heavy, whose pull `plans` shows beforehand.
- One chamber is built at a time. Its food is paid when it's begun, and isn't returned if it's scrapped. It weighs nothing until it's sealed.
- Players board as hunters. A job changes from the moment that the log says so. A builder stays one for later chambers, and hunts while there's nothing to build. Each hunter after the first adds half a catch.
- The stomach holds 2,000 food. Nobody starves: with no food the jet still gives just under 1 m/s.
- The jet gives at most 4 m/s, and burns one food a second for each whole m/s. It rests when it would make no difference, as when the surface holds a light nautilus. Nothing moves faster than 5 m/s.
- Each degree of tilt past 5 takes 2% from the jet and the hunt, down to a quarter.
- A chamber empties half as fast at 600 m as at the surface, and floods twice as fast as it empties at the surface. Shares are freed when it reaches its level.
- `balance` aims for exactly the weight of water. `level` aims for even weight fore and aft, as nearly as it can without going past, and a chamber at 6 or 12 o'clock can't level. A chamber has one order of any kind, and 0 shares always stops it.
- A `balance` or `level` that would move nothing, as the shell is now, is refused with the reason, and the chamber keeps any order that it had.
- In each second, `pump` and `flood` move first. `balance` and `level` follow, oldest chamber first. Each works out its amount afresh from what has already moved, and turns round if it must.
- Such an order ends in the second in which, at its turn, it reaches its goal or can do no more. The log gives the pull and the tilt as they are at the end of that second.
- Within 60 m of the limit, `level` lets no liquid in: an order that would is refused, or ends if it's under way. That goes by the depth that the nautilus has come to in that second.
- `trim` has a row for each of the ten newest chambers, oldest first, within 80 columns. It supposes six shares, the present depth, no other pump and no new chamber, and rounds the seconds up. A dash is an order that would move nothing. It shows where an order would stop even if the voyage would end first. Once the voyage is over, it answers as `plans` does.
- Every 90 seconds a feast appears within 150 m, short of the limit. It lasts a minute, and takes a hunter within 10 m.
