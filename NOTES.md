# Notes

## Open questions
- **May rule 4's allowance grow with a body's weight?** Energy is measured half a millisecond ahead, so a body that's about to be stopped seems to be lower than it ever gets, by up to 0.0012 mm on Earth. Stopping it then shows as a gain, which is 0.001 J for a climber. That can only pass the allowance in a scene that starts almost at rest, with over 8 t on Earth, or with less in far stronger gravity. A body that comes to rest has no speed to pay it back with, so it's left as it is.

## Rules that must always hold
1. A taut rope never passes through solid scenery, however fast either of them moves.
2. A bend only lets go when the rope has swung clear of its corner.
3. The length on the winch plus the length paid out never changes by even one unit, counting both pieces after a break.
4. The rope only pulls, and friction only resists. Nobody gains height or speed for free, on any cord and with any bodies. When nothing is driven and no body starts squeezed, the bodies never have more energy than they began with, allowing 0.1 J or a thousandth of the most energy of motion so far, whichever is more.
5. The rope only parts where it's pulled harder than what's left of it can bear, and never under a pull that nothing in the scene could have given it. It only wears where it slides over a sharp corner under load.
6. The same commands give the same motion, at any frame rate.

## Other rules
- A setup has to pay out the whole length of its path, rounded up to a millimeter.
- The set of polygons is fixed when the rope is made. No part of one may be thinner than 2 mm.
- Scenery that would close on the rope or crush a body is held back, and the game is told. Even a slack rope or a loose piece holds it back.
- The rope has no weight. A slack one is reported along its tight path, with its slack.
- The rope may touch scenery, but has no thickness. It doesn't collide with itself or with the bodies, and the bodies pass through each other.
- A body is a disc that doesn't spin or bounce. Scenery pushes it aside, even if it's steered, and may squeeze it by a tenth of its radius. A squeezed body can still slide, and a solid can always draw back from it.
- Drag slows a body, but doesn't change what it weighs on the rope.
- The rope is tied to a body's center, so the winch can haul a body up to a lip but not over it. The game has to push or steer it over.
- The winch starts with its brake on, and the brake never slips. It stops when it runs out of rope in either direction.
- The knot at each end stretches like another 100 mm of rope, which is spread along the whole path.
- No cord is refused or given more damping for being stiff. In a sharp jolt it gives instead, as README.md says.
- Wear is kept for each 50 mm of rope, takes away that share of its strength, and never heals. Stretching slides the rope over a corner too, so swinging saws it with the winch still.
- The rope parts at the place that's furthest over what it can bear, or in the middle of that span if it isn't worn.
- At a parting, each piece springs back to its unstretched length at once, and so comes off any bends that it no longer reaches. It lies along the old path, whatever corners that was brushing. Its loose end is a 10 mm bead, which falls short if there's no room for it, and slips free if it snags.
- A rope that has parted doesn't part again, and a piece with a loose end carries no load.
- Nothing moves faster than 100 m/s. Bodies and solids stop at the edge of the world, 100 km from the origin along each axis.
