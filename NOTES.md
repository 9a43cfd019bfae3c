# Notes

## Rules that must always hold
1. Until I surface, in thick silt I learn only what is within reach. That includes the jerking of the lines at my rock, and the signals and tanks of the divers beside me.
2. My turnaround warning goes by the length of connected line back to an exit, and never counts on a shortcut that I don't know.
3. The cord I've laid plus the cord left on my reel is the cord I brought in.
4. When I return, and only then, the survey gains what's on my slate and the exit that I climbed out of. It gains nothing else, and loses nothing.
5. A line that I've tied is there for everyone who comes later. No line is ever removed.
6. No arrow lies. Each points along line that reaches an exit without coming back past it, and arrows never lead in a circle.
7. A bottle of spare air goes to one diver only, and handling it makes no air.
8. No address ever has more than 50 dives under way, and a dive that has ended holds no place.
9. No player is ever shown an address.
10. Sharing makes no air and loses none. It takes air only from the diver who typed `share`, and never leaves their tank emptier than the receiver's.
11. A line that jerks begins a shortest way along tied line to a diver who is signalling now, within 150 m.
12. A signal never gives a name, a distance or a number of signallers, and puts nothing on a slate or the survey.
13. Sharing never makes anyone's way out longer, and takes nothing off any slate.
14. Sharing changes no slate but the receiver's, and adds nothing to it that isn't on the giver's tied way out.
15. While I'm connected and under water, I'm told when a spare of mine opens, whatever I'm typing.
16. A copy leaves the receiver with a way out, and a shorter one than any they had.

## Other rules
- Loose cord is its own diver's alone, and nobody else can see or follow it. It's tied off where the dive ends, even if the diver is lost.
- Divers who trail cord through a passage at the same time each spend their own when they tie it. The line goes by the name of the first.
- A diver who can see is shown both their loose cord and a line that's tied beside it. Seeing a line doesn't put it on the slate.
- A running reel is tied off and stowed when its diver enters a passage that has a line.
- A swim that would take more cord than is left is refused, and costs no air. That's felt as the cord coming taut, so it happens in thick silt too.
- A diver is lost when their last litre is gone, even under an exit. They lose that dive's discoveries, and may dive again under the same name.
- A chamber is credited to the first diver who returns with it.
- A fast swim raises silt at both ends of its passage, and so does a squeeze at any pace, though less, with or without a line in it. Mud gives the most, then sand, then rock.
- In a haze, a diver sees the chamber but not along its passages, and can't `bridge`.
- In thick silt, a diver with no line that way finds an opening one time in three. A miss costs 40 L, and reads the same as a wall.
- A chamber that was only felt in thick silt isn't discovered, unless it's the exit where the diver surfaces. The passages that they swam are.
- Every 5 seconds the silt drifts, and each diver breathes 3 L, or 15 L in thick silt. That goes on if they hang up, but not while the server is down or can't save.
- The server holds 100,000 names and 500 dives at once. An address gets 200 tries at signing up a day, counting those with a weak password. A name gets 4 commands a second after a burst of 20, and more than that wait their turn. A connection is closed after 30 silent minutes (2 before sign-in), or a line of over 256 bytes.
- An address is one IPv4 address or one IPv6 /48. Clients that have neither, as on a Unix socket, share one.
- A dive counts against the address that sent its `dive` until its diver surfaces or is lost, even if they hang up, steer from elsewhere, or the server restarts. A dive that was saved with no address counts against none.
- A 51st `dive` from an address is refused and changes nothing. Any other reason to refuse it is given first. That limit never stops anyone from signing in, or from steering a dive that has begun.
- Up to four connections under one name steer the same diver. A fifth closes the oldest.
- An arrow shows the shortest tied line out that its diver knew, so two divers' arrows may show different ways. A chamber has one arrow, which only a shorter way replaces.
- A true arrow is refused if the arrows beyond it would lead back to it. The refusal gives no advice, since its diver may be unable to replace any of those.
- A chamber keeps the lamp of the last diver who was lost there.
- A diver brings one spare bottle and can carry two. One opens by itself when the tank runs dry.
- Each connection is told once of each spare that opens. If a `look` comes first, its reply says so after any news of a rescue and before the description. The reply to a `surface` or a `quit` begins with it. Nobody is told later of a spare that opened while they were hung up, or on a dive that has ended.
- The slate says to turn when the tank is down to 6 L for each metre of line out, plus 500 L. Spares don't count. With no known line out, it says so and gives no estimate.
- An unknown shortcut is a passage with no line, or a line that this diver doesn't know of. A diver knows the lines that were on the survey when the dive began, and those they have followed, laid or been given by `share` since.
- A player is told whenever their slate's warning changes, even while keeping still. A slate with nothing to warn of is silent.
- In thick silt, the warning is a buzz with no figures. That's all that a diver gets from a slate that they can't read, so they can't attach an arrow until the silt thins.
- A signal lasts until its diver reaches another rock, is given air, surfaces or is lost. A missed opening or a refused swim doesn't end it, and nor does giving air, hanging up or a restart.
- Every tied line carries a signal, even one that the diver doesn't know, and loose cord carries none. Each signal jerks the first line of each of its shortest ways, even for a diver who is signalling too, or has a nearer signal. Lines are given once each: north, east, south, west.
- Everyone ashore, even a diver who was lost, hears of a signal at or within 150 m of tied line of each surveyed exit, the Basin first.
- A player is told once, unasked, of each sign of a signal as it becomes true. It's also in every whole description: `look`, an arrival, and losing or regaining sight. Only a line that goes still announces an end, and only to a diver who has stayed at its rock.
- `share` picks the signaller at that rock with the emptiest tank, even one who has hung up, and of equals the name that sorts first. A gift under 1 L is refused. Spare bottles aren't counted, moved or opened.
- A giver who can read their slate, as in a haze, keeps 4 L for each metre of the way out that it shows, plus 100 L, even at an exit. In thick silt, or with no known line out, nothing is held back.
- `share` copies the way that the giver's `arrow` would show, even where an arrow would be refused. It's compared with the way out that the receiver's slate measures, which counts the receiver's own loose cord.
- In thick silt a copy is made, and neither diver is told, then or later. The receiver's slate buzzes by what it now holds.
- A diver who is given air while hung up isn't told of it later, nor of a copy. If a gift or a copy comes or a line goes still just before a `look`, that reply begins with the news.
