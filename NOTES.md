# Notes

## Open questions
SPEC.md is a short brief. These are the larger choices made where it's silent.
- **What happens past the depth that the weakest chamber can bear?** The shell implodes at once, and the crew can hatch another.
- **Is there an end?** Yes: the nautilus wins by growing to adult size, and the crew can hatch its egg.
- **Who may give orders?** Anyone aboard, and the latest order stands. There are no passwords, so anyone may take a name that isn't aboard.
- **Does the sea wait for the crew?** Yes. No time passes while nobody is aboard.

## Rules that must always hold
1. We rise, sink and tilt because of what each chamber and its contents weigh, and where they are. Only our jet moves us otherwise.
2. Once a chamber is sealed, its size and its wall never change.
3. We're warned, with time to act, before we pass the depth that our weakest chamber can bear.
4. We never have more pumping effort than the nautilus has, however many of us give orders. A new chamber starts full, and only pumping empties it.
5. The cutaway names everyone who worked on a chamber, and nobody else.
6. We all tend the same nautilus, and what the log has told us isn't lost when the server stops.
