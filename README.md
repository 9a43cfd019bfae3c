# Follow the Guideline

Follow the Guideline is a text game in which players explore a flooded cave together. The cave, Hollowmere, has 36 chambers and two exits. The aim is to map it and get out before your air runs out.

The cord, arrows and spare air that you leave in the cave are there for everyone who comes later. If you swim fast, the silt rises, until all that you know is what your hand is on. What you discover reaches the shared survey only if you come back.

## Starting the server

Run these in the project's folder:

    stet build
    tmp/main --listen 127.0.0.1:4000

The server saves the cave in `data/`, or in the folder that `--data` names. That includes the address that began each dive, since an address may have only 50 dives under way. Behind a proxy, all players share the proxy's 50.

## A first dive

Connect from another terminal with any line-by-line client:

    nc 127.0.0.1 4000

The server asks for a name, such as `Ann`, and then for a password of 8 characters or more. The connection isn't encrypted, so choose one that you use nowhere else.

Then type these commands in order, one to a line. They're written for a new cave.

| Type | What happens |
|-|-|
| `dive` | You go in at the Basin, where old Marrow once began a line. |
| `e` | You follow that line east to the Porch. |
| `s` | You follow it south to the Fork, where it breaks off. |
| `arrow` | You mark the way out. |
| `bridge e` | You cross the gap to the Organ, and join the two lines. |
| `tie` | You tie your own cord to the rock. |
| `n` | It runs out behind you as you swim to the Mirror. |
| `cut` | You tie it off, for everyone who comes later. |
| `leave` | You leave your spare bottle of air there too. |
| `s` | You swim back to the Organ. |
| `fast w` | You hurry to the Fork, and the silt blinds you. You can still feel your arrow. |
| `n` | You follow the line to the Porch, where you can see again. |
| `w` | You're back in the Basin. |
| `surface` | You climb out, and what you found goes on the survey. |
| `map` | You see the survey. |

The map begins like this:

      Basin*======Porch     Mirror
                    |          |
                  Fork=======Organ

Type `help` for the other commands, or `quit` to leave. On a longer dive, turn back when your slate buzzes. You go on breathing while you think, and even if you hang up.

## A rescue

If you need help, type `tug`. Your signal lasts until you reach another rock, are given air, surface or are lost. Divers at your rock are told of it. Those up to 150 m away by tied line feel that line jerk toward you, however thick the silt. Everyone ashore hears if a surveyed exit is that near.

To help a signaller at your rock, type `share`. The one with the emptiest tank gets half the difference between your tanks. If you can read a way out on your slate, you keep 4 L for each metre of it, plus 100 L. In thick silt, or with no known line out, nothing is held back. Neither command uses air or raises silt.

Sharing also copies your shortest tied way out, the one that your `arrow` would show, unless the other diver's slate measures a way that's as short. They get each line along it, with its passage, but no chamber. Those lines then count like any others of theirs. In thick silt the copy is still made, but neither of you is told. Loose cord is never copied, so if your only way out needs it, `tie` before you `share`.

## What's proved

`stet prove` proves that these rules hold however the game is played. They're about what happens in the cave, and what a diver can sense of it. The two sections that follow say what the proofs leave out.

### Silt
- What you're told in thick silt depends on nothing out of reach, whether you `look`, ask for the `map`, make a move or get news unasked. Once you surface or are lost, you hear what everyone ashore does.
- Within reach are your own gear, your slate's buzz, the things and divers at your rock, the tanks of those who are signalling there, and which lines jerk. What's written on your slate isn't.
- In thick silt, a missed opening is the same as a wall, but you can always follow a tied line.
- A fast swim raises silt at both ends of its passage, and so does a squeeze at any pace, with or without a line in it. How much goes by the floor and the pace alone, up to what a chamber holds. No other action changes the silt.

### Cord and arrows
- What you've tied on a dive, what trails loose and what's left on your reel always add up to the 120 m that you brought in.
- A running reel gives up the length of each bare passage, and takes it back if you turn round. When you surface or are lost, all that it gave up is tied in the cave.
- No tied line is ever removed or altered. A passage has at most one, and cord that's tied beside it still counts as laid.
- Every arrow points along tied line that reaches an exit without coming back past it, and its notch is the length of that way. The next arrow may show another way, even a longer one.

### The slate's warning
- You know the lines that were on the survey when you dived. You learn of another only by swimming its passage, or from the slate of a diver who gives you air. Each of them is really there.
- Your slate finds the shortest way to an exit along those lines and your own loose cord, and the direction in which it begins. It warns by that length and the air in your tank.
- Until it warns, you have the air to swim one more passage, come back and get out, apart from what you spend waiting or groping, or give away.
- News of what has changed around you ends with any warning that's new, even if you kept still.

### Discoveries and the survey
- Your slate begins as a copy of the survey. Your own move adds the passage that you swam and the chamber that you can see, and no other passage or chamber. Waiting in thick silt adds nothing.
- You can surface exactly when you're at an exit, and only surfacing changes the survey.
- The survey then gains all that's on your slate, that exit however thick the silt, and the cord that you tie off there. It gains nothing else, and loses nothing. You get the credit for just the chambers that are new.

### Spare air
- Leaving, taking or opening a bottle neither makes nor loses air, and touches only the bottles at your own rock. No other action under water makes air or moves a bottle.

### Signals
- A line jerks exactly when it begins a shortest tied way, of at most 150 m, to a diver who is signalling now. Those ashore learn of exactly the surveyed exits that are within 150 m of such a diver by tied line.
- Of your own actions under water, only `tug` starts your signal, and only reaching another rock ends it. Waiting doesn't end it, unless you're lost.
- `tug` uses no air, and changes nothing in the cave.

### Sharing
- Sharing makes no air and loses none, touches no spare and raises no silt. It takes air only from the diver who typed `share`, and never leaves their tank emptier than the receiver's.
- It gives the amount under "A rescue" to the emptiest other signaller at the rock, or of equals the first by name, and ends that diver's signal.
- It's refused exactly when you're ashore, there's no such diver or the gift would be under 1 L, and then changes nothing.
- It makes nobody's way out longer, takes nothing off any slate, and changes none but the receiver's.
- If the giver knows a tied way out, and the receiver's slate measures none as short, the receiver gains just the lines and passages of the giver's shortest tied way. Otherwise they gain nothing.
- So whoever gets air ends up with a way out that's as short as any tied one that the giver knows, and a copy always leaves them a shorter way than any they had.
- A copy counts as news for the two divers exactly when the silt isn't thick.

### Room in the cave
- No address has more than 50 dives under way. A dive counts against the address that began it, until it ends.
- From the bank, you can dive at any surveyed exit and nowhere else, unless the cave has 500 dives or your address has 50.
- A refused dive changes nothing, and no other move gets the refusal for a full address.

## The limits of the proofs

- They're about a cave that began new and was changed only by this program. Nothing checks these rules in a data folder that was altered some other way. The rules about the survey's contents, and that tied lines stay, are also checked before each save.
- They take the store's own code on trust, and don't rule out a panic.
- They don't cover what a blind diver might learn from how long a reply takes.

## What's only tested

`stet test --scripts` tests everything else, including these:

- **The words.** Except where a rule above says otherwise, the sentences, figures and maps that a player is sent, their order and when they arrive are only tested. So is that you're told once of each spare that opens, that you're shown every cord and line at your rock, and that you notice a signaller there.
- **The words in thick silt.** They don't give away a chamber's name, its shape or your gauge, and the connection adds nothing to a reply.
- **Waiting.** Silt drifts and settles. Waiting in clearer water uses air, adds just the chamber that you're in to your slate, and loses none.
- **Arrows.** Only tests cover when you may attach one, and that arrows never lead in a circle. Of two equally short ways, the one that's copied is the one that the giver's `arrow` would show.
- **Connections.** Tests cover signing in, the limit on a name's connections, which address a connection comes from, and which refusal of a dive comes first.
- **Players who act at once.** Tests have several divers reach for one bottle, or share with one signaller.
- **Crashes.** A confirmed move, a copied way out and a dive's address all survive one.

## Where things are

NOTES.md has the rules that must always hold, and the finer ones that this page leaves out. The code is in `src/`, where each name below is a `.stet` file.

| Job | Files | What's there |
|-|-|-|
| The cave | `cave`, `scenery` | The rock, and what each chamber looks and feels like |
| | `world`, `silt` | What divers have left in it, and stirred up |
| Moves | `game` | Beginning and ending a dive, and the passing of time |
| | `dive`, `sharing` | What a diver can do under water |
| | `air`, `cord`, `survey` | Tanks, reels and charts |
| | `slate`, `routes` | The way out, and when to turn back |
| | `signals` | Whom a signal reaches |
| | `outcomes` | What a move did, or why it was refused |
| Words | `commands` | What a player can type |
| | `session` | All that a player is told about the cave |
| | `senses` | What a diver can tell about where they are |
| | `news` | What a player is still owed, and which message carries it |
| | `describe`, `prose`, `drawing` | The words for a place, the words for a move, and the map |
| Saving | `state`, `indexes` | The saved tables, the rules for changing them, and lookups |
| | `survey_rules` | What a return adds to the survey |
| | `doubles` | Cord that's tied beside an earlier line |
| The server | `main`, `ticker` | Starting up, and the clock |
| | `talk`, `sign_in`, `seats` | One connection, its name, and each name's four connections |
| | `addresses` | Telling addresses apart, with no way to print one |
| Proofs | `invariants` | What every change keeps true |
| | `move_rules`, `action_rules` | What every move does, and every action under water |
| | `signal_rules`, `sharing_rules` | What a rescue does |
| | `blindness` | The whole proof that thick silt hides what's out of reach |

A module's tests are beside it, in a `.tests` file, and share `src/helpers.tests`. `src/main.tests` runs the server on a simulated network and disk, and `test/run.stet` runs the built one with a full cave.
