# Notes

## Rules that must always hold
1. Until I surface, in thick silt I learn only what is within reach. That includes the jerking of the lines at my rock, and the signals and tanks of the divers beside me.
2. My turnaround warning goes by the length of connected line back to an exit. It never counts on a passage with no line, or on a line that I don't know.
3. The cord I've laid plus the cord left on my reel is the cord I brought in.
4. When I return, and only then, the survey gains what's on my slate and the exit that I climbed out of. It gains nothing else, and loses nothing.
5. A line that I've tied is there for everyone who comes later. No line is ever removed.
6. No arrow lies. Each points along line that reaches an exit without coming back past it, and arrows never lead in a circle (but see "Known limits").
7. A bottle of spare air goes to one diver only, and handling it makes no air. While I'm connected and under water, I'm told when a spare of mine opens, whatever I'm typing.
8. No address ever has more than 50 dives under way, a dive that has ended holds no place, and no player is ever shown an address.
9. A line that jerks begins a shortest way along tied line to a diver who is signalling now, within 150 m. A signal never gives a name, a distance or a number of signallers, and puts nothing on a slate or the survey.
10. Sharing makes no air and loses none. It takes air only from the diver who typed `share`, and never leaves their tank emptier than the receiver's.
11. Sharing changes no slate but the receiver's, and only by adding what's on the giver's tied way out. A copy leaves the receiver with a way out, and a shorter one than any they had, so nobody's gets longer.

## Other rules

### Cord
- Loose cord is its own diver's alone, and nobody else can see or follow it. A diver who can see is shown both their loose cord and a line that's tied beside it.
- Divers who trail cord through a passage at the same time each spend their own when they tie it. The line goes by the name of the first.
- A running reel is tied off and stowed when its diver enters a passage that has a line.
- A swim that would take more cord than is left is refused, and costs no air. That's felt as the cord coming taut, so it happens in thick silt too.

### Silt
- A squeeze raises less silt than a fast swim. Mud gives the most, then sand, then rock.
- In a haze, a diver sees the chamber and can read their slate, but can't see along its passages or `bridge`.
- In thick silt, a diver with no line that way finds an opening one time in three. A miss costs 40 L.

### Air
- Every 5 seconds the silt drifts, and each diver breathes 3 L, or 15 L in thick silt. Neither happens while the server is down or can't save.
- A diver brings one spare bottle and can carry two. One opens by itself when the tank runs dry, and each of the diver's connections is told once. Nobody is told later of one that opened while they were hung up, or on a dive that has ended.
- A diver is lost when their last litre is gone, even under an exit, and may dive again under the same name. A chamber keeps the lamp of the last diver who was lost there.

### The slate and arrows
- The slate says to turn when the tank is down to 6 L for each metre of line out, plus 500 L. Spares don't count. With no known line out, it says so and gives no estimate. With nothing to warn of, it's silent.
- In thick silt, the warning is a buzz with no figures. That's all that a diver gets from a slate that they can't read, so they can't attach an arrow until the silt thins.
- An arrow shows the shortest tied line out that its diver knew. A chamber has one arrow, which only a shorter way replaces.
- A true arrow is refused if the arrows beyond it would lead back to it. The refusal gives no advice, since its diver may be unable to replace any of those.

### Rescue
- A signal outlasts a hang-up and a restart. Every tied line carries it, even one that the diver doesn't know. It jerks a line even for a diver who is signalling too, or has a nearer signal.
- Jerking lines are given once each: north, east, south, west. Ashore, the Basin is given first.
- A player is told once, unasked, of each sign of a signal as it becomes true. It's also in every whole description: `look`, an arrival, and losing or regaining sight. Only a line that goes still announces an end, and only to a diver who has stayed at its rock.
- `share` may pick a signaller who has hung up. They aren't told later of the air, nor of a copy.
- A giver keeps their 100 L even at an exit. Spares count for neither diver.
- A way out is copied even where the giver's `arrow` would be refused. A copy that's made in thick silt isn't told when the silt thins.

### News that comes just before a command
- The reply to a `look` begins with any gift, copy or line gone still, and then any spare that has opened. The reply to a `surface` or a `quit` begins with just the spare.

### Connections and addresses
- The server holds 100,000 names. A name gets 4 commands a second after a burst of 20, and more than that wait their turn.
- Up to four connections under one name steer the same diver. A fifth closes the oldest.
- A connection is closed after 30 silent minutes (2 before sign-in), or a line of over 256 bytes.
- An address is one IPv4 address or one IPv6 /48, and clients that have neither, as on a Unix socket, share one. It gets 200 tries at signing up a day, counting those with a weak password.
- A dive counts against the address that sent its `dive`, even if its diver hangs up, steers from elsewhere, or the server restarts. One that was saved with no address counts against none. A full address is the last reason given for refusing a dive.

### Known limits
- A line that's been begun must arrive whole within 2 minutes, even after sign-in.
- A restart gives each address its 200 tries at signing up afresh.
- Arrows that an early build let face each other still do in its saved cave, until one is replaced.
