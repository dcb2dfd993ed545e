# Notes

## Open questions
- **What should happen when scenery closes on the rope or on a body?** The spec forbids the rope to pass through it, and only lets sharp edges cut. So the solid is held back, and the game is told. A door that should chop the rope would need a new rule.
- **What shape is a slack rope?** The spec only speaks of a taut one. The rope has no weight here, so its path is always the one that it would take if it were pulled tight, and each span says how much slack it has.
- **Can a rope part twice?** The spec says "both pieces", so it parts once. A piece with a loose end carries no load.
- **Should a rope with next to no damping be refused?** With less than 0.005 s, a stiff rope can still break rule 4. When a light body strikes or whips around a corner, the rope stretches by a millimeter that nothing paid for, and the other body may gain 10 cm or so of height. That happened in about 1 in 400 random scenes with no damping, and in none at 0.005 s. Such a rope is accepted, since a least damping would make every rope less bouncy than a game can ask for now.

## Rules that must always hold
1. A taut rope never passes through solid scenery, however fast either of them moves.
2. A bend only lets go when the rope has swung clear of its corner.
3. The length on the winch plus the length paid out never changes by even one unit, counting both pieces after a break.
4. The rope only pulls, and friction only resists. Nobody gains height or speed for free.
5. The rope only parts where it's pulled harder than what's left of it can bear, and it only wears where it slides over a sharp corner under load.
6. The same commands give the same motion, at any frame rate.

## Other rules
- A setup has to pay out the whole length of its path, rounded up to a millimeter.
- The set of polygons is fixed when the rope is made. No part of one may be thinner than 2 mm.
- Even a slack rope or a loose piece holds back a solid that would close on it.
- The rope may touch scenery, but has no thickness. It doesn't collide with itself or with the bodies, and the bodies pass through each other.
- A body is a disc that doesn't spin or bounce. Scenery pushes it aside, even if it's steered, and may squeeze it by a tenth of its radius. A squeezed body can still slide, and a solid can always draw back from it.
- Drag slows a body, but doesn't change what it weighs on the rope.
- The rope is tied to a body's center, so the winch can haul a body up to a lip but not over it. The game has to push or steer it over.
- The winch starts with its brake on, and the brake never slips. It stops when it runs out of rope in either direction.
- The knot at each end stretches like another 100 mm of rope, which is spread along the whole path.
- Wear is kept for each 50 mm of rope, takes away that share of its strength, and never heals. Stretching slides the rope over a corner too, so swinging saws it with the winch still.
- The rope parts at the place that's furthest over what it can bear, or in the middle of that span if it isn't worn.
- At a parting, each piece springs back to its unstretched length at once, and so comes off any bends that it no longer reaches. Its loose end is a 10 mm bead, which slips free if it snags.
- Nothing moves faster than 100 m/s. Bodies and solids stop at the edge of the world, 100 km from the origin along each axis.
