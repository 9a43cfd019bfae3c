# Reviews

## 2027-01-06, at 29cdd25

I read the code and its claims, and played the built server over TCP. I tried:
- Odd names, passwords and commands, lines of 256 and 257 bytes, wrong guesses at a password, a fifth connection, and both idle limits in real time.
- Rescues in clear water, in thick silt, along loose cord, and of a diver who had hung up. Arrows from divers who know different ways, and running out of air while swimming and while waiting.
- Races for a bottle, a gift, a gap, one name's dive and an address's 50 places.
- Killing and restarting the server, a second server on the same data, data files cut short, and a data folder reached through a link.
- 500 divers playing at random in a cave with 970 m of surveyed line, checking the cord figures, the warnings and the text in thick silt. The slowest reply took 0.7 s, or 2.5 s with four connections each, in about 100 MB.

I found one small bug. I saw no panic, no lost move, and no wrong figure for air, cord or a way out.

### Bug: a refused `arrow` sends the diver to put right an arrow that's right already, and that they can't change

**Input.** In a new cave:
1. Ann types `dive`, `e`, `s`, `bridge e`, `e`, `arrow`. Her arrow in the Nave points west, notched for 90 m, which is the shortest way that there can be.
2. Bo types `dive`, `e`, `s`, `tie`, `s`, `e`, then `e` until he finds the Cloister, then `n`, `w`. He's in the Organ, and his slate shows 130 m, going east.
3. Bo types `arrow`, `e`, `arrow`, `w`, `arrow`.

**What it did.** The first `arrow` is told "The arrows further along your way out would send a diver back here. Put those right first." The second, at the only such arrow, is told "The arrow that's here shows as short a way out as you know." The third is told "Put those right first" again. Doing as he was told cost Bo 240 L.

**The right answer.** Refusing the arrow in the Organ is right, since it would face Ann's. But the refusal shouldn't tell Bo to do what the game then refuses. NOTES.md says that the diver "has to put those right first", and src/game.tests has the rule that "whatever a refusal tells a diver to type is accepted". Here nobody can ever replace Ann's arrow. It's Bo's way that is the longer one.

### For the owner to decide

README.md or NOTES.md allows each of these, but each could hurt a player. Each starts in a new cave. The first three bear on the open questions in NOTES.md.

1. **Both divers are told of a copied way out, and the receiver still has none.** Ann types `dive`, `e`, `s`, `e`, `e`, `s`, `s`, then `n`, `s` four times, and `tug`. Bo types `dive`, `e`, `s`, `bridge e`, `e`, `s`, `tie`, `s`, `share`. Both get the sentence about a copy, but his last 30 m is loose. Her news has no way out and no warning, and only `look` says NO LINE OUT. He can't mend it: after his `tie` and her `tug`, a second `share` is refused, because their tanks are level.
2. **A giver who knows a tied way out may pass on none.** Ann does as in the ticket's case 1. Bo types `dive`, `e`, `s`, `bridge e`, `w`, `tie`, `s`, `e`, then `e` until he finds the Cloister, and `share`. His slate measures 75 m along his loose cord, so the tied 115 m that he also knows isn't copied. Ann gets 640 L and still has NO LINE OUT, which is what the ticket set out to end.
3. **A copy in thick silt is silent, though the ticket makes no exception.** Ann types `dive`, `e`, `s`, `e`, `e`, `s`, then `n`, `s` five times, `n`, `fast s`, `tug`. Bo types `dive`, `e`, `s`, `bridge e`, `e`, `s`, `share`. She's told only of the air. The one sign that she has a way out is that `look` no longer says NO LINE OUT.
4. **A blind giver can give away the air that they need.** As in 3, but Ann swims `n`, `s` eight times. Bo types `leave` after `dive`, and `n`, `s` seven times before `share`. He had enough to get out, and in clear water would have been refused. He swims gently straight for home, and is lost in the Porch.
5. **Following the arrows can be longer than the notch says.** Ann types `dive`, `e`, `s`, `bridge e`, `e`, `s`, `arrow`. Bo types `dive`, `e`, `s`, `tie`, `s`, `e`, then `e` until he finds the Cloister, then `s`, `cut`, `arrow`. His arrow at the Stair says 105 m. It leads in 30 m to hers, which says 115 m. A blind diver who trusts them swims 145 m, and needs 160 L more than the first notch implies.

## 2027-01-07, at a314fdf

I read the code, and played the built server where the last review hadn't. I tried:
- Caves saved by five earlier builds (dcf85e0, 669e1f3, 75c1abe, 5ac0d8c and 7778534), stopped or killed with dives under way, and then going back to the old build. Every `look` and `map` was as before, leaving aside the air figure, which I didn't compare. The four oldest builds refuse today's data, and leave it usable.
- 3,200 random moves by 14 divers in each of six caves, against a separate model of the rules, with a stop or a kill after every tick. It checked the drift of silt, descriptions, gauges, news of signals, maps and credits. It met only nine gifts and no copy, so it says little about `share`.
- A disk that refuses writes and then recovers, and a server that's frozen for 30 s. No unsaved move took effect, and nobody used air meanwhile.
- All 100,000 names, and one more. The server took 53 MB, and restarted in 0.1 s.
- 1,000 commands sent at once, a client that hangs up before its replies, one that never reads, and news in the middle of a typed line.
- Signing in again with passwords that have combining accents, colons, spaces or control bytes, and while a stranger guesses from another address.

I found one small bug, and saw no panic, lost move or wrong figure. The last review's bug hasn't been fixed.

### Bug: a blind diver who keeps typing `look` is never told that their last spare has opened

**Input.** In a new cave:
1. Ann types `dive`, `e`, `s`, `w`, `s`, then `n`, `s` seven times, then `n`, `fast s`. She's in the Den, in thick silt, with 150 L and one spare.
2. For a minute she sends `look` five times a second or faster, as she would by holding down Enter to see whether the silt has thinned.

**What it did.** Her tank ran dry and the spare opened, but no reply mentioned it, then or later. The replies were all the same "Thick silt" description, and a `refill` afterwards was told "You have no spare bottle." That happened in seven runs of seven.

**The right answer.** She should be told "You crack a spare bottle, and it hisses into your tank.", as she was when she kept still, or looked once or three times a second. She can't read her gauge, and the description in thick silt doesn't count her spares, so that sentence is her only sign that she's on her last 800 L. NOTES.md says that commands over the limit just "wait their turn", and it keeps the news of a gift, a copy or a still line that comes just before a `look`.

### For the owner to decide

1. **Arrows that faced each other in an old cave still do.** On the build at 669e1f3, Ann types `dive`, `e`, `s`, `bridge e`, `e`, `s`, `arrow`. Bo types `dive`, `e`, `s`, `tie`, `s`, `e`, then `e` until he finds the Cloister, then `cut`, `n`, `arrow`. Today's build opens that cave without a word. The Nave's arrow points south and the Cloister's north, against rule 6, until someone replaces one with a shorter way. This matters only if a cave from before 109258b is still in use.
2. **A diver's loose cord hides a tied line in the same passage.** Ann types `dive`, `e`, `s`, `tie`, `w`. Bo types the same, and `cut`. In clear water, Ann's `look` shows only "your loose cord" to the east, and her `arrow` is told that she knows of no tied line. Nothing that she sees says that tying off would spend 25 m for nothing.
3. **A half-typed line closes a signed-in player's connection after 2 minutes, and not 30.** Sign in, type `dive`, and send `lo` with no line ending. After 120 s the server says "You've been silent too long." It says so even if a key has come every 25 s. Only a client that sends each key as it's typed would meet this. NOTES.md doesn't give the limit.
4. **A restart gives an address 200 more sign-ups.** One address signed up 200 names and was refused the next, and after a restart signed up 200 more. Names are never freed, and once there are 100,000, every newcomer is told "The dive log is full."
