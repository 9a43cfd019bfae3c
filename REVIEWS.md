# Reviews

## 2027-01-06, at 29cdd25

I read the code and its claims, and played the built server over TCP. I tried:
- Odd names, passwords and commands, lines of 256 and 257 bytes, wrong guesses at a password, a fifth connection, and both idle limits in real time.
- Rescues in clear water, in thick silt, along loose cord, and of a diver who had hung up. Arrows from divers who know different ways, and running out of air while swimming and while waiting.
- Races for a bottle, a gift, a gap, one name's dive and an address's 50 places.
- Killing and restarting the server, a second server on the same data, data files cut short, and a data folder reached through a link.
- 500 divers playing at random in a cave with 970 m of surveyed line, checking the cord figures, the warnings and the text in thick silt. The slowest reply took 0.7 s, or 2.5 s with four connections each, in about 100 MB.

I found one small bug. I saw no panic, no lost move, and no wrong figure for air, cord or a way out.

### Bug: a refused `arrow` sends the diver to put right an arrow that's right already, and that they can't change

**Input.** In a new cave:
1. Ann types `dive`, `e`, `s`, `bridge e`, `e`, `arrow`. Her arrow in the Nave points west, notched for 90 m, which is the shortest way that there can be.
2. Bo types `dive`, `e`, `s`, `tie`, `s`, `e`, then `e` until he finds the Cloister, then `n`, `w`. He's in the Organ, and his slate shows 130 m, going east.
3. Bo types `arrow`, `e`, `arrow`, `w`, `arrow`.

**What it did.** The first `arrow` is told "The arrows further along your way out would send a diver back here. Put those right first." The second, at the only such arrow, is told "The arrow that's here shows as short a way out as you know." The third is told "Put those right first" again. Doing as he was told cost Bo 240 L.

**The right answer.** Refusing the arrow in the Organ is right, since it would face Ann's. But the refusal shouldn't tell Bo to do what the game then refuses. NOTES.md says that the diver "has to put those right first", and src/game.tests has the rule that "whatever a refusal tells a diver to type is accepted". Here nobody can ever replace Ann's arrow. It's Bo's way that is the longer one.

### For the owner to decide

README.md or NOTES.md allows each of these, but each could hurt a player. Each starts in a new cave. The first three bear on the open questions in NOTES.md.

1. **Both divers are told of a copied way out, and the receiver still has none.** Ann types `dive`, `e`, `s`, `e`, `e`, `s`, `s`, then `n`, `s` four times, and `tug`. Bo types `dive`, `e`, `s`, `bridge e`, `e`, `s`, `tie`, `s`, `share`. Both get the sentence about a copy, but his last 30 m is loose. Her news has no way out and no warning, and only `look` says NO LINE OUT. He can't mend it: after his `tie` and her `tug`, a second `share` is refused, because their tanks are level.
2. **A giver who knows a tied way out may pass on none.** Ann does as in the ticket's case 1. Bo types `dive`, `e`, `s`, `bridge e`, `w`, `tie`, `s`, `e`, then `e` until he finds the Cloister, and `share`. His slate measures 75 m along his loose cord, so the tied 115 m that he also knows isn't copied. Ann gets 640 L and still has NO LINE OUT, which is what the ticket set out to end.
3. **A copy in thick silt is silent, though the ticket makes no exception.** Ann types `dive`, `e`, `s`, `e`, `e`, `s`, then `n`, `s` five times, `n`, `fast s`, `tug`. Bo types `dive`, `e`, `s`, `bridge e`, `e`, `s`, `share`. She's told only of the air. The one sign that she has a way out is that `look` no longer says NO LINE OUT.
4. **A blind giver can give away the air that they need.** As in 3, but Ann swims `n`, `s` eight times. Bo types `leave` after `dive`, and `n`, `s` seven times before `share`. He had enough to get out, and in clear water would have been refused. He swims gently straight for home, and is lost in the Porch.
5. **Following the arrows can be longer than the notch says.** Ann types `dive`, `e`, `s`, `bridge e`, `e`, `s`, `arrow`. Bo types `dive`, `e`, `s`, `tie`, `s`, `e`, then `e` until he finds the Cloister, then `s`, `cut`, `arrow`. His arrow at the Stair says 105 m. It leads in 30 m to hers, which says 115 m. A blind diver who trusts them swims 145 m, and needs 160 L more than the first notch implies.
