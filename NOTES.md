# Notes

## Rules that must always hold
1. A taut rope never passes through solid scenery, however fast either of them moves. Letting go, tying on and placing never put it through rock, or on a rock's other side. Gathering up a loose piece counts as pulling it in by its free end.
2. A bend only lets go when the rope has swung clear of its corner.
3. What's on the winch, paid out and cut off always adds up to the first length, to the unit. Rope that's been cut off never comes back.
4. The rope only pulls, and friction only resists. Nobody gains height or speed for free, on any cord and with any bodies, and letting go and tying on never jerk a body. When nothing is driven and no body starts squeezed, the bodies never have more energy than they began with, allowing 0.1 J or a thousandth of the most energy of motion so far, whichever is more, plus what each body would gain by falling from rest for half a millisecond. A body that's tied on or placed brings its own energy.
5. The rope only breaks where it's pulled harder than what's left of it can bear, and never under a pull that nothing in the scene could have given it. It never slips where friction can hold it. It only wears where it slides over a sharp corner under load, and wear never heals, however often the rope is tied.
6. The same commands give the same motion, at any frame rate.
7. Letting go, cutting, tying on and placing take effect at once, or else are refused, say why and change nothing. None of them changes a solid's motion or the winch's command, or moves any body but the one that's placed.
8. A body that's placed is exactly where it was put, and placing never gains, loses or wears any rope. While the rope is loose, a body that has room can always be placed. Whether a tied one can, and the path and lengths that it leaves, don't depend on how the rock is cut up or listed.
9. Scenery never takes the rope where there's no gap for it, and is never held when its way is free. A held solid goes as soon as it's driven away from what holds it, at any speed, whether it slides or turns.

## Other rules

### The scene
- A setup has to pay out the whole length of its path, rounded up to a millimeter.
- The set of polygons is fixed when the rope is made. No part of one may be thinner than 2 mm.
- Nothing moves faster than 100 m/s. Bodies and solids stop at the edge of the world, 100 km from the origin along each axis.
- The gap that the rope needs between two solids is 1 mm along x and y at once, which is up to 1.42 mm between slanting faces. A solid that the rope holds stops that far short of the other. Even a slack rope, a loose piece or a load that was let go holds a solid back.
- Solids move one at a time, so the gap behind one has to have room for its follower's whole move, which is at most a millisecond's.

### Bodies and the winch
- A body is a disc that doesn't spin or bounce. Scenery pushes it aside, even if it's steered, and may squeeze it by a tenth of its radius. A squeezed body can still slide.
- Drag slows a body, but doesn't change what it weighs on the rope.
- The rope is tied to a body's center, so the winch can haul a body up to a lip but not over it. The game has to push, steer or place it over.
- The winch starts with its brake on, and the brake never slips. It stops when it runs out of rope in either direction.

### The rope
- The rope may touch scenery, but has no thickness. A slack one is reported along its tight path. It doesn't collide with itself or with the bodies, and the bodies pass through each other.
- Tension, friction and wear go by the corners' exact places, so a wheel carries the rope however many corners it has. The path is on the 1 mm grid, so on a turned wheel it may name a corner that the rope just misses, or leave out one that it just touches. It may also list corners that it runs straight past, or each of several that are in one place, depending on how the rock is cut up and listed.
- The knot at each end stretches like another 100 mm of rope, which is spread along the whole path.
- A steady load stretches any cord just as its stiffness says, and so does an ordinary swing or bounce. But a body that whips around a corner or strikes a rock can stretch the rope further than any force paid for. The rope gives that stretch and doesn't pull against it, which leaves the marks and lengths as they are. One jolt gives up to about as far as the body moves in a millisecond, and jolts in quick succession add up. At most, a jolt stops the bodies' motion along the rope where they would have bounced.
- What the rope gave is gone once it goes slack. Under load, it's taken back as friction, drag or impacts pay for it, at up to 10 mm/s under a hanging body on Earth. A span that's jammed keeps what it gave.
- Wear is kept for each 50 mm of rope, and takes away that share of its strength. Stretching slides the rope over a corner too, so swinging saws it with the winch still. A spot is listed, and weakens the rope, for as long as any of it is in the scene or on the winch. Marks are never renumbered.

### Coming apart and tying on
- The rope breaks at the place that's furthest over what it can bear, or in the middle of that span if it isn't worn.
- A cut has to be off the winch and short of the end of the winch's rope. Even a slack rope can be cut, and what's trimmed off a loose one leaves the scene. Letting go cuts nothing off.
- However the rope comes apart, each piece springs back to its unstretched length at once, and so comes off any bends that it no longer reaches. A slack one keeps its slack, and ends where the path had that mark. It lies along the old path, whatever corners that was brushing.
- A loose end is a 10 mm bead, which falls short if there's no room for it, and slips free if it snags. Its piece carries no load, so it can't break until it's tied on again.
- What `parting` says stays the same while the rope is loose, even if it's trimmed or a body is placed, and tying on clears it. `step` never reports a cut or a letting go.
- The rope is tied on along its present path, and then straight from the last point of that to the body's center, which may be up to its radius plus 1,000 mm away. That doesn't put it back on a bend that it came off as it sprang back.
- If the rope doesn't reach a body that's tied on, the winch pays out just enough, rounded up to a millimeter, even with its brake on. No span starts stretched, so a hanging climber who lets go and grabs again ends up lower.

### Placing
- A body that's placed needs room, as in a setup. It keeps its mass, radius, drag and control, so a steered one ignores the velocity that it's given.
- The rope follows a placed body as if its center had gone there in a straight line, which has to miss the scenery by 3 mm. If that's blocked, the body first goes back along its rope until the line is open, but only past a bend whose own rock is in the way. Failing that, a tied body is refused as blocked. Polygons that overlap, or are under 1 mm apart, are one rock.
- A tied rope's stretch is how much longer its path is than what's paid out. If placing would add to that, the winch pays out just enough, rounded up to a whole mark, even with its brake on. It never takes any in. The spans that stay keep their stretch, the new ones share the rest, and any rope to spare eases them all. Until time next advances, the tensions that are read are the old ones, scaled to the stretch that's left.
- Nothing is paid out for a loose piece whose body is placed. Its loose end stays where it is if the piece reaches, and otherwise is drawn after the body. A piece that can't follow is gathered up at the body, with its marks and wear.
