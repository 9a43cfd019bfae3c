// What each chamber is like, by lamplight and by hand.
import ./cave { Chamber }

pub table sight(chamber: Chamber) -> Str {
  :basin    => "Green daylight wobbles down through a pool ringed with alders."
  :porch    => "The last of the daylight lies on a drift of black leaves. Someone has wired a tin sign to the wall: NOTHING IN HERE IS WORTH IT."
  :mirror   => "Fifty years of divers' breath has pooled on the ceiling. A second diver hangs there upside down, and lifts a lamp when you do."
  :belfry   => "A round shaft climbs out of your beam. One great stalactite hangs down the middle like a clapper."
  :lace     => "The water has eaten the walls to a fretwork so thin that your light shines through three layers of it."
  :roots    => "An oak has found its way down. Its roots hang in red curtains, and stir when you breathe."
  :well     => "Cut stones, set in a ring. Far overhead is a coin of sky, and a bucket that nobody has wound up for a century."
  :larder   => "Brown stone hangs from the roof in hams and flitches. White shrimps graze on it."
  :fork     => "A blade of limestone splits the stream. Its edge is polished by the gloves of everyone who stopped here to decide."
  :organ    => "Fluted columns stand in ranks from floor to roof. Your bubbles run up between them, and each pipe sounds a different note."
  :nave     => "The walls fall away. The water is so clear that you seem to be flying, high up in a church with no lamps."
  :dunes    => "White sand runs off in ripples, each as tall as your hand. Nothing has left a track on it."
  :chimney  => "A black rift leans upward. Warmer water, the color of tea, slides down one side of it."
  :midden   => "A cone of everything that a farm ever dropped down a hole: crocks, a clog, a doll's head. The hole itself is choked shut."
  :den      => "A bear lies curled in the hollow it scraped before the water came. Calcite has sugared its skull."
  :slot     => "Roof and floor are a forearm apart. You go on with your head turned sideways."
  :pudding  => "The floor is a smooth brown skin that quivers when you look at it. There may be no bottom under it."
  :cloister => "Low arches go round a fallen block, so evenly that you look for the mason's marks."
  :scallops => "Every surface is dished into shells by floods that ended before there were people."
  :mill     => "A ball of granite sits in the bowl that it has ground for itself. As you watch, it turns a little."
  :purse    => "A pocket where the stream drops what it has carried. Wishing pennies shine in the mud, with the heads of five dead kings."
  :hearth   => "A ring of stones, and charcoal inside it. Somebody sat here, dry, and fed a fire."
  :hands    => "The wall is covered with hands, outlined in red ochre. The lowest is a child's. Yours is already halfway up to meet it."
  :nursery  => "Blind fish, clear as glass, hang in their hundreds. You can see each heart going."
  :stair    => "Rimstone terraces step down into the blue, each a giant's stride below the last."
  :ribs     => "A sea beast is weathering out of the roof. You swim the length of it, on the inside."
  :ghosts   => "Pale stalagmites stand about in twos and threes. They have the look of having just stopped talking."
  :orchard  => "Crystals branch from the floor in little trees, each hung with beads of amber."
  :veil     => "A white cloud lies flat across the chamber like the surface of a second lake. Below it the water tastes of matches."
  :throat   => "A ribbed tube, round and wet-looking even here. The current pulses in it, slowly."
  :velvet   => "Every wall is furred with black. Your lamp makes no mark on it at all."
  :anvil    => "A slab as big as a barn has dropped from the roof and landed on its point. It's still balanced there."
  :pearls   => "Stone cups cover the floor, and each holds a clutch of perfect white spheres."
  :source   => "The sand boils softly in a ring, and all the river of Hollowmere comes up through it. This water fell as snow on mammoths. You are the first thing it has met."
  :choir    => "Water sings through a hundred holes in the wall. You feel the chord in your ribs before you hear it."
  :needle   => "An upright slit with an eye at the top, just the size of a diver who has breathed out."
}

// The rock that lines are tied to. Each is different, so a hand can tell where it is.
pub table touch(chamber: Chamber) -> Str {
  :basin    => "an iron ring, slick with weed"
  :porch    => "a knob of rock beside a sheet of tin"
  :mirror   => "a ledge where your knuckles break into air"
  :belfry   => "a blunt stone tip, hanging from above"
  :lace     => "a brittle edge, full of holes"
  :roots    => "a stone wrapped in something like wet hair"
  :well     => "a square corner, with mortar in the joint"
  :larder   => "a fat, greasy lump that tickles"
  :fork     => "a polished blade of stone"
  :organ    => "a fluted column that hums"
  :nave     => "a lone pillar with nothing near it"
  :dunes    => "a spike standing in rippled sand"
  :chimney  => "a flake that's warm on one side"
  :midden   => "a boulder among broken crockery"
  :den      => "a crusted dome, with teeth"
  :slot     => "a stub pinched between roof and floor"
  :pudding  => "a peg of rock, elbow deep in ooze"
  :cloister => "the foot of a low arch"
  :scallops => "a horn dimpled all over"
  :mill     => "the lip of a bowl that trembles"
  :purse    => "a stump among small, cold discs"
  :hearth   => "one stone in a ring of stones"
  :hands    => "a boss at the foot of a smooth wall"
  :nursery  => "a spur where tiny mouths nibble"
  :stair    => "the crinkled rim of a step"
  :ribs     => "one long curved bar beside another"
  :ghosts   => "something with shoulders"
  :orchard  => "a trunk that prickles"
  :veil     => "a slimy prong, worn by old cord"
  :throat   => "a ridge that throbs"
  :velvet   => "a knuckle as soft as a mole"
  :anvil    => "a sharp corner under a great weight"
  :pearls   => "a cup full of marbles"
  :source   => "a rock in dancing sand"
  :choir    => "a bar between two holes that blow"
  :needle   => "the rim of a narrow eye"
}

expect Set.of(Chamber.all.map(chamber => "{touch(chamber)}")).size == Chamber.all.size
