# Notes

## Open questions
None.

## Rules that must always hold
1. Until I surface, in thick silt I learn only what is within reach.
2. My turnaround warning goes by the length of connected line back to an exit, and never counts on a shortcut that I don't know.
3. The cord I've laid plus the cord left on my reel is the cord I brought in.
4. When I return, and only then, the survey gains what's on my slate and the exit that I climbed out of. It gains nothing else, and loses nothing.
5. A line that I've tied is there for everyone who comes later. No line is ever removed.
6. No arrow lies. Each points along line that reaches an exit without coming back past it, and arrows never lead in a circle.
7. A bottle of spare air goes to one diver only, and handling it makes no air.
8. No address ever has more than 50 dives under way, and a dive that has ended holds no place.
9. No player is ever shown an address.

## Other rules
- Loose cord is its own diver's alone, and nobody else can see or follow it. It's tied off where the dive ends, even if the diver is lost.
- Divers who trail cord through a passage at the same time each spend their own when they tie it. The line goes by the name of the first.
- A running reel is tied off and stowed when its diver enters a passage that has a line.
- A swim that would take more cord than is left is refused, and costs no air. That's felt as the cord coming taut, so it happens in thick silt too.
- A diver is lost when their last litre is gone, even under an exit. They lose that dive's discoveries, and may dive again under the same name.
- A chamber is credited to the first diver who returns with it.
- A fast swim raises silt at both ends of its passage, and so does a squeeze at any pace, though less, with or without a line in it. Mud gives the most, then sand, then rock.
- In a haze, a diver sees the chamber but not along its passages, and can't `bridge`.
- In thick silt, a diver with no line that way finds an opening one time in three. A miss costs 40 L, and reads the same as a wall.
- A chamber that was only felt in thick silt isn't discovered, unless it's the exit where the diver surfaces. The passages that they swam are.
- Every 5 seconds the silt drifts, and each diver breathes 3 L, or 15 L in thick silt. That goes on if they hang up, but not while the server is down or can't save.
- The server holds 100,000 names and 500 dives at once. An address gets 200 tries at signing up a day, counting those with a weak password. A name gets 4 commands a second after a burst of 20, and more than that wait their turn. A connection is closed after 30 silent minutes (2 before sign-in), or a line of over 256 bytes.
- An address is one IPv4 address or one IPv6 /48. Clients that have neither, as on a Unix socket, share one.
- A dive counts against the address that sent its `dive` until its diver surfaces or is lost, even if they hang up, steer from elsewhere, or the server restarts. A dive that was saved with no address counts against none.
- A 51st `dive` from an address is refused and changes nothing. Any other reason to refuse it is given first. That limit never stops anyone from signing in, or from steering a dive that has begun.
- Up to four connections under one name steer the same diver. A fifth closes the oldest.
- An arrow shows the shortest tied line out that its diver knew, so two divers' arrows may show different ways. A chamber has one arrow, which only a shorter way replaces.
- A true arrow is refused if the arrows beyond it would lead back to it. Its diver has to put those right first, from the exit inward.
- A chamber keeps the lamp of the last diver who was lost there.
- A diver brings one spare bottle and can carry two. One opens by itself when the tank runs dry.
- The slate says to turn when the tank is down to 6 L for each metre of line out, plus 500 L. Spares don't count. With no known line out, it says so and gives no estimate.
- An unknown shortcut is a passage with no line, or a line that this diver doesn't know of. A diver knows the lines that were on the survey when the dive began, and those they have followed or laid since.
- A player is told whenever their slate's warning changes, even while keeping still. A slate with nothing to warn of is silent.
- In thick silt, the warning is a buzz with no figures. That's all that a diver gets from a slate that they can't read, so they can't attach an arrow until the silt thins.
