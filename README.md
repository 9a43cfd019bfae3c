# Follow the Guideline

A shared cave dive, played a line at a time over TCP. Hollowmere has 36 flooded chambers and two exits. The cord, arrows and spare air that you leave in it are there for everyone who comes later. Swim fast and the silt rises, until all that you know is what your hand is on. What you discover reaches the shared survey only if you come back.

## Running it

    stet build
    tmp/main --listen 127.0.0.1:4000

The cave is saved in `data/`, or in the folder that `--data` names. Connect with any line-by-line client, such as `nc 127.0.0.1 4000`, and choose a name and a password. The connection isn't encrypted, so use that password nowhere else.

An address may have 50 dives under way, so the address is saved with each dive. Behind a proxy, all players share the proxy's 50.

## A first dive

| Type | To |
|-|-|
| `dive`, `e`, `s` | Follow old Marrow's line from the Basin to the Fork |
| `arrow` | Mark the way out |
| `bridge e` | Cross a gap, and join two lines |
| `tie`, `n`, `cut` | Lay a line of your own into the Mirror |
| `leave` | Leave your spare air there |
| `s`, `fast w` | Hurry back to the Fork, and lose sight of it |
| `n`, `w`, `surface` | Feel for your arrow, and follow the line home |
| `map` | See what you've added to the survey |

      Basin*======Porch     Mirror
                    |          |
                  Fork=======Organ

`help` lists the rest. Turn back when your slate buzzes. You go on breathing while you think, and even if you hang up.

## A rescue

`tug` signals for help, until you reach another rock, are given air, surface or are lost. Divers at your rock are told. Those up to 150 m away by tied line feel it jerk toward you, however thick the silt, and everyone ashore hears if a surveyed exit is that near.

`share` gives half the difference between your tanks to the emptiest signaller at your rock. If you can read a way out on your slate, you keep 4 L for each metre of it, plus 100 L. In thick silt, or with no known line out, nothing is held back. Neither command uses air or raises silt.

You also copy your shortest tied way out, the one that your `arrow` would show, if the slate of the diver who gets your air measures no way out or a longer one. It's copied whole: each line along it, with its passage, but no chamber. Those lines then count like any others of theirs. In thick silt the copy is still made, but neither of you is told.

If you know no tied way out, nothing is copied. So if your only way out needs your loose cord, you must `tie` before you `share`.

## What's proved

These rules are about what happens in the cave, and what a diver can sense of it. Except where a rule says otherwise, the sentences, figures and maps that a player is sent, their order and when they arrive are only tested.

- **Thick silt.** What you're told in it depends on nothing out of reach, whether you `look`, ask for the `map`, make a move or get news unasked. Within reach are your own gear, your slate's buzz, the things and divers at your rock, the tanks of those who are signalling there, and which lines jerk. What's written on your slate isn't. A missed opening is the same as a wall. Once you surface or are lost, you hear what everyone ashore does. It's only tested that the words don't give away a chamber's name, its shape or your gauge, and that the connection adds nothing to a reply. How long a reply takes isn't covered.
- **Raising silt.** A fast swim raises silt at both ends of its passage, and so does a squeeze at any pace, with or without a line in it. How much goes by the floor and the pace alone, up to what a chamber holds. No other action under water changes the silt.
- **Known lines.** You know the lines that were on the survey when you dived, and learn of another only by swimming its passage, or from the slate of a diver who gives you air. Each of them is really there.
- **The warning.** Your slate finds the shortest connected way to an exit along the lines that you know and your own loose cord, and the direction in which it begins. It warns by that length and the air in your tank. Until it does, you have the air to swim one more passage, come back and get out, apart from what you spend waiting or groping, or give away. News of what has changed around you ends with any warning that's new, even if you kept still.
- **Arrows.** Every arrow points along tied line that reaches an exit without coming back past it, and its notch is the length of that way. The next arrow may show another way, even a longer one. When you may attach an arrow, and that arrows never lead in a circle, are only tested.
- **Cord.** What you've tied on a dive, what trails loose and what's left on your reel always add up to the 120 m that you brought in. A running reel gives up the length of each bare passage, and takes it back if you turn round. When you surface or are lost, all that the reel gave up is tied in the cave for good.
- **Tied lines.** You can follow one however thick the silt. None is ever removed or altered. A passage has at most one, and cord that's tied beside it still counts as laid.
- **Discoveries.** Your slate begins as a copy of the survey. Your own move adds the passage that you swam and the chamber that you can see, and no other passage or chamber. Waiting in thick silt adds nothing. That waiting in clearer water adds just the chamber that you're in, and loses none, is only tested.
- **The survey.** Only surfacing changes it, and you can surface exactly when you're at an exit. That adds all that's on your slate, that exit however thick the silt, and the cord that you tie off there. It adds nothing else, and removes nothing. You get the credit for just the chambers that are new.
- **Spare air.** Leaving, taking or opening a bottle neither makes nor loses air, and touches only the bottles at your own rock. No other action under water makes air or moves a bottle.
- **Signals.** A line jerks exactly when it begins a shortest tied way, of at most 150 m, to a diver who is signalling now. Those ashore learn of exactly the surveyed exits that are within 150 m of such a diver by tied line. Of your own actions under water, only `tug` starts your signal, and only reaching another rock ends it. Waiting doesn't end it, unless you're lost. `tug` uses no air, and changes nothing in the cave. Noticing a signaller at your own rock is only tested.
- **Sharing.** It makes no air and loses none, touches no spare and raises no silt. It takes air only from the diver who typed `share`, and never leaves their tank emptier than the receiver's. It gives the amount under "A rescue" to the emptiest other signaller at the rock, or of equals the first by name, and ends that diver's signal. It's refused exactly when you're ashore, there's no such diver or the gift would be under 1 L, and then changes nothing.
- **Copying a way out.** Sharing makes nobody's way out longer, takes nothing off any slate, and changes none but the receiver's. If the giver knows a tied way out, and the receiver's slate measures none as short, the receiver gains just the lines and passages of the giver's shortest tied way. Otherwise they gain nothing. So whoever gets air ends up with a way out that's as short as any tied one that the giver knows, and a copy always leaves them a shorter way than any they had. A copy counts as news for the two divers exactly when the silt isn't thick. That it's the way that the giver's `arrow` would show, when two are equally short, is only tested.
- **Room in the cave.** No address has more than 50 dives under way. A dive counts against the address that began it, until it ends. From the bank, you can dive at any surveyed exit and nowhere else, unless the cave has 500 dives or your address has 50. A refused dive changes nothing, and no other move gets the refusal for a full address. Which address a connection comes from, and which refusal comes first, are only tested.

The rules about the survey's contents, and that tied lines stay, are also checked before each save. The proofs are about a cave that began new and was changed only by this program: nothing checks these rules in a data folder that was altered some other way. They take the store's own code on trust, and don't rule out a panic.

The rest is only tested, including how silt drifts, that waiting in clear water uses air, that you're told once of each spare that opens, that you're shown every cord and line at your rock, signing in, and the limit on a name's connections. So is what happens when players act at once, as when several reach for one bottle or share with one signaller, and that a confirmed move, a copied way out and a dive's address survive a crash.

## Where things are

In `src/`, `cave` and `scenery` are the rock, and `world` is what divers have left in it. `dive`, `sharing` and `game` have the moves, which are built on `air`, `cord`, `silt`, `routes`, `slate` and `survey`. `signals` finds whom a signal reaches, `senses` decides what a diver can tell, and `describe`, `prose` and `drawing` put it into words. `session` has all that a player is told. `talk`, `sign_in` and `ticker` are the parts that wait, `seats` limits each name's connections, `addresses` tells players' addresses apart and can't print one, and `state` is what's saved. `invariants` has what every change is proved to keep true, `action_rules` what every action does, `signal_rules` and `sharing_rules` what a rescue does, and `blindness` the proof about silt. NOTES.md has the rules in detail.
