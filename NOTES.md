# Notes

## Open questions
SPEC.md is a short brief. These are the larger choices made where it's silent.
- **What happens past the depth that the weakest chamber can bear?** The shell implodes at once, and the crew can hatch another.
- **Is there an end?** Yes: the nautilus wins by growing to adult size, and the crew can hatch its egg.
- **Who may give orders?** Anyone aboard, and the latest order stands. There are no passwords, so anyone may take a name that isn't aboard.
- **Does someone who joins a crew in danger get time to read the warning?** Not while someone who has had that time is still aboard, even one who's away from the keyboard. The alternative, a pause for each newcomer, would let anyone hold up the rest.
- **Should a crew always be able to save the nautilus once it's warned?** Not as built. A hatchling that seals a roomy or vast chamber with a thick wall 61 m above its new limit implodes in about 20 seconds, even if the crew steers up and pumps at once. `plans` shows the pull beforehand. The alternative is to put off sealing a chamber that would sink the nautilus past its limit.
- **Should the pace of lines outlast a connection?** It doesn't, so a script that keeps reconnecting can write thousands of entries a second, which buries warnings and pushes everything else out of the log. Anyone who can connect is trusted, since they could as well sink the nautilus. The alternative is a pace for each address, which players behind one router would share.
- **Does the sea wait for the crew?** Yes. No time passes while nobody is aboard.

## Rules that must always hold
1. We rise, sink and tilt because of what each chamber and its contents weigh, and where they are. Only our jet moves us otherwise.
2. Once a chamber is sealed, its size and its wall never change.
3. We're warned, with time to act, before we pass the depth that our weakest chamber can bear.
4. We never have more pumping effort than the nautilus has, however many of us give orders. A new chamber starts full, and only pumping empties it.
5. The cutaway names everyone who worked on a chamber, and nobody else.
6. We all tend the same nautilus, and what the log has told us isn't lost when the server stops.

## Other rules that a player would notice
- A name is 2 to 12 letters, shown in lower case. A bad one closes the connection, but a mistyped command doesn't.
- A player who sends nothing for 15 minutes gives up their berth. After a burst of 20 lines, a connection is slowed to two a second. A line has at most 400 bytes, and no control characters. The log keeps coming while a player is partway through one.
- Players can come and go while nothing can be saved, and the log says so once it can. Those who were aboard when the server stopped are logged as leaving when someone next boards.
- The log shows the readings every 10 seconds, and the cutaway when a chamber is sealed or the nautilus grows up. It keeps 1,000 entries. A player who falls further behind is told so, and gets the readings.
- The picture is a diagram: every shell has the same coil, and only the ten newest chambers are numbered. The table below it has them all.
- Warnings begin 60 m above the limit. They're repeated for each 10 m nearer, with the readings, and to anyone who boards. Steering for a depth past the limit brings a warning too, but is obeyed.
- If a nautilus is in danger, time passes only while someone is aboard who has been there for 20 seconds. Time also stands still while the game can't be saved. That isn't made up later, and doesn't count toward the 20 seconds.
- A chamber that's weaker than all the others isn't sealed until the nautilus is more than 60 m above what it bears.
- One chamber is built at a time. Its food is paid when it's begun, and isn't returned if it's scrapped. It weighs nothing until it's sealed.
- Players board as hunters. A job changes from the moment that the log says so. A builder stays one for later chambers, and hunts while there's nothing to build. Each hunter after the first adds half a catch.
- The stomach holds 2,000 food. Nobody starves: with no food the jet still gives just under 1 m/s.
- The jet gives at most 4 m/s, and burns one food a second for each whole m/s. It rests when it would make no difference, as when the surface holds a light nautilus. Nothing moves faster than 5 m/s.
- Each degree of tilt past 5 takes 2% from the jet and the hunt, down to a quarter.
- A chamber empties half as fast at 600 m as at the surface, and floods twice as fast as it empties at the surface. Shares are freed when it reaches its level.
- Every 90 seconds a feast appears within 150 m, short of the limit. It lasts a minute, and takes a hunter within 10 m.
