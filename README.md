# Follow the Guideline

A shared cave dive, played a line at a time over TCP. Hollowmere has 36 flooded chambers and two exits. The cord, arrows and spare air that you leave in it are there for everyone who comes later. Swim fast and the silt rises, until all that you know is what your hand is on. What you discover reaches the shared survey only if you come back.

## Running it

    stet build
    tmp/main --listen 127.0.0.1:4000

The cave is saved in `data/`, or in the folder that `--data` names. Connect with any line-by-line client, such as `nc 127.0.0.1 4000`, and choose a name and a password. The connection isn't encrypted, so use that password nowhere else.

An address may have 50 dives under way, so the address is saved with each dive. Behind a proxy, all players share the proxy's 50.

## A first dive

| Type | To |
|-|-|
| `dive`, `e`, `s` | Follow old Marrow's line from the Basin to the Fork |
| `arrow` | Mark the way out |
| `bridge e` | Cross a gap, and join two lines |
| `tie`, `n`, `cut` | Lay a line of your own into the Mirror |
| `leave` | Leave your spare air there |
| `s`, `fast w` | Hurry back to the Fork, and lose sight of it |
| `n`, `w`, `surface` | Feel for your arrow, and follow the line home |
| `map` | See what you've added to the survey |

      Basin*======Porch     Mirror
                    |          |
                  Fork=======Organ

`help` lists the rest. Turn back when your slate buzzes. You go on breathing while you think, and even if you hang up.

## A rescue

`tug` signals for help, until you reach another rock, are given air, surface or are lost. Divers at your rock are told. Those up to 150 m away by tied line feel it jerk toward you, however thick the silt, and everyone ashore hears if a surveyed exit is that near.

`share` gives half the difference between your tanks to the emptiest signaller at your rock. If you can read a way out on your slate, you keep 4 L for each metre of it, plus 100 L. In thick silt, or with no known line out, nothing is held back. Neither command uses air or raises silt.

If the diver who gets your air has no way out, or a longer one than yours, you also copy your way out onto their slate: each tied line along it, with its passage, but no chamber and none of your loose cord. Those lines then count like any others of theirs. In thick silt the copy is still made, but neither of you is told.

## What's proved

- **Silt.** In thick silt a diver sees nothing. Put that diver, with the same luck, in two caves that have the same things and companions at their rock, with the same lines jerking and the same companions signalling with the same tanks, however the caves differ elsewhere. What's on the diver's own slate may differ too, as long as it buzzes the same. They get the same text in both: for `look` and `map`, as news that arrives unasked, and in the reply or refusal to any move. That lasts until the silt thins, or they surface, or they reach a rock where the water isn't thick or there's something different to feel, or a line jerks in just one cave, or the two slates buzz differently. A diver who is lost is ashore, and hears of signals as everyone there does. A missed opening is the same as a wall. Both caves are cut from the same rock, and the diver has the same air in both, so it's only tested that the words don't give away a chamber's shape or the gauge. That the connection's main loop adds nothing to a reply is only tested too, and how long a reply takes isn't covered.
- **Raising silt.** A fast swim raises silt at both ends of its passage, and so does a squeeze at any pace, with or without a line in it. How much goes by the floor and the pace alone, up to what a chamber holds. No other action under water changes the silt.
- **The slate.** A diver knows the lines that were on the survey when the dive began, and learns of another only by swimming its passage, or from the slate of a diver who gives them air. Each of them is really there. Along those lines and the diver's own loose cord, the slate measures the shortest connected way to an exit, shows the direction in which that way begins, and warns by its length and the air in the tank. A diver on a line who hasn't been warned has the air to swim one more passage, come back and get out, apart from what they spend waiting or groping, or give away. The words for what has changed around a diver end with any warning that's new, even if they kept still. That those words then reach the player, and the warning's wording, are only tested.
- **Arrows.** Every arrow points along tied line that reaches an exit without coming back past it, and its notch is the length of that way. A diver can follow a tied line however thick the silt. That's about one arrow. The next may show another way, and it's only tested that they never lead in a circle.
- **Cord.** After every move and tick, the cord that's tied in the cave from a dive, trailing loose and left on its reel adds up to the 120 m brought in. A running reel gives up the length of each bare passage, and takes it back if the diver turns round. When the diver surfaces or is lost, all that the reel gave up is tied in the cave, and that never changes again. The figures that a player is shown are only tested.
- **The survey.** A slate begins as a copy of it, and its diver's own move adds just the passage that was swum and the chamber that can be seen. No move but surfacing changes the survey, and nor does time. A diver can surface exactly when they're at an exit, and that adds the chambers, passages and lines on their slate, that exit however thick the silt, and the cord that they tie off there. It adds nothing else, and removes nothing. They get the credit for just the chambers that are new. If there's room, a dive can begin at any exit that's on the survey, and nowhere else.
- **Spare air.** Leaving, taking or opening a bottle neither makes nor loses air, and touches only the bottles at the diver's own rock. No other action under water makes air or moves a bottle. That only one of several divers gets a bottle that they all reach for is only tested.
- **Signals.** A line jerks exactly when it begins a shortest tied way, of at most 150 m, to a diver who is signalling now. Those ashore learn of exactly the surveyed exits that are within 150 m of one by tied line. Of a diver's own actions, only `tug` starts their signal, and under water only reaching another rock ends it. Waiting doesn't. `tug` uses no air, and changes nothing in the cave. Noticing a signaller at your own rock, the sentences, their order and when they're sent are only tested.
- **Sharing.** It makes no air and loses none, touches no spare and raises no silt. It takes air only from the diver who typed `share`, and never leaves their tank emptier than the receiver's. It gives the amount above to the emptiest other signaller at the rock, or of equals the first by name, and ends that diver's signal. It's refused exactly when the player is ashore, there's no such diver or the gift would be under 1 L, and then changes nothing. What each diver is told, and that only one of two divers who share at once gives, are only tested.
- **Copying a way out.** Sharing makes nobody's way out longer, takes nothing off any slate, and changes none but the receiver's. If the receiver has no way that's as short as the one that the giver's slate measures, theirs gains just the lines along it that the giver knows are tied, and their passages. Otherwise it gains nothing. So if the giver's way is all tied, the receiver ends up with one that's as short. A copy is marked to be told exactly when a line was gained and the silt isn't thick, though a blind receiver's buzz may change. The sentences, their order, when they're sent and that a copy survives a restart are only tested.
- **Tied lines.** No change removes or alters one, or adds a second to a passage. Cord that's tied beside a line still counts as laid.
- **Room in the cave.** No address has more than 50 dives under way. A dive keeps the address that began it, and holds a place only until it ends. A player on the bank is refused a surveyed exit only if the cave has 500 dives or their address has 50, and that changes nothing. No other move gets the refusal for a full address. Which address a connection comes from, that it's the same after a restart, and which refusal comes first are only tested.

What a return adds to the survey, that nothing else changes it, and that tied lines stay are also checked before each save. That slates show real lines, arrows are true, cord adds up, a passage has one line and an address has at most 50 dives is proved of a new cave, and of every change to one, but nothing checks a data folder that was altered some other way. The proofs take the store's own code on trust, and don't rule out a panic.

The rest is only tested, including how silt drifts, that waiting in clear water uses air, signing in, the limit on a name's connections, and that a confirmed move survives a crash.

## Where things are

In `src/`, `cave` and `scenery` are the rock, and `world` is what divers have left in it. `dive`, `sharing` and `game` have the moves, which are built on `air`, `cord`, `silt`, `routes`, `slate` and `survey`. `signals` finds whom a signal reaches, `senses` decides what a diver can tell, and `describe`, `prose` and `drawing` put it into words. `session` has all that a player is told. `talk`, `sign_in` and `ticker` are the parts that wait, `seats` limits each name's connections, `addresses` tells players' addresses apart and can't print one, and `state` is what's saved. `invariants` has what every change is proved to keep true, `action_rules` what every action does, `signal_rules` and `sharing_rules` what a rescue does, and `blindness` the proof about silt. NOTES.md has the rules in detail.
