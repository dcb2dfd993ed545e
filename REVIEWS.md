# Reviews

## 2027-01-09, after placing was added
Everything was tried from outside, through the C header.
- 15,000 random caves of rocks or tiles, with placing, cutting, tying on, the winch and moving solids. No call stopped or was slow, no body got into a rock, and the marks agreed with the lengths.
- 12,000 swings, each compared with its mirror image and with its rocks cut into tiles, and some with the ends swapped. Three differed, all among moving solids.
- Placing a climber on 8,000 ledges, which found the bug below. Nudging either end of 1,500 hanging ropes, up to the stiffest, jerked and broke none that stayed taut.
- Reeling all the way in, placing at the world's corners, and placing across 1 km of ground with 10,000 corners, which took 0.6 s.

Unless a case says otherwise, gravity is (0, -9810) and friction is 0.4. The rope is 30,000 mm long, with stiffness 20,000, damping 0.04, strength 20,000 and toughness 2,000. The winch is on an anchor of radius 50 at (-2000, 300), and the load is 80 kg of radius 200. Bodies are placed at rest. A block is given as its range in x by its range in y.

### Bug: a climber can't be put on top of a ledge that's made of several polygons
**Input.** A ledge with a step has two blocks, -5000..-500 by -500..0 and -5000..0 by -1000..-500. The load is at (0, -3000), with the route (300, 300) and 5,000 paid out. At once, or after 20,000 ms, place it at (-1000, 200), which is on top of the ledge and in plain sight of the anchor.

**Right answer.** It's placed, with the path (-2000, 300), (-1000, 200) and the lengths unchanged. That's what happens when the same ledge is one polygon. README.md says that "a climber who hangs below a ledge can be put on top of it", which is what the command was added for, and polygons are allowed to touch.

**What it did.** It's refused as `blocked`. Of 1,000 cliffs of 500 mm tiles with a ragged face, 561 were refused. None was when the same outline was one polygon.

**It also depends on the order of the vertices.** Take the ticket's plain ledge as two layers, -5000..0 by -1000..-500 and then -5000..0 by -500..0. The load is at (-1500, -3000), with the route (300, 300), (300, -1500) and 6,000 paid out. Place it at (-400, 200) at once. That succeeds if each block is listed counterclockwise from its lower left corner, and is `blocked` if those lists are reversed. The header says that a polygon may "go around either way".

NOTES.md's "only past a bend whose own solid is in the way" describes these refusals, but no game would want the answer to depend on how its rock is cut up or listed.

### For the owner to decide
These follow the ticket or NOTES.md, but could hurt a player.
1. **A fallen climber can be refused a checkpoint, and then can't let go.** The blocks are -5000..0 by -1000..0 and -9000..9000 by -5000..-4000. The load is at (-2000, -3800), with the route (300, 300), (300, -1500) and 9,000 paid out. Cut at 25,000, wait 5,000 ms, and place it at (-2000, 200). That's `blocked` by its own 5 m piece, though it succeeds on the uncut rope. README.md suggests letting go first, but that's refused once the rope has parted, and the load's piece can't be trimmed. Placing it at (-2000, 50000) first gets it there.
2. **A climber who's put on a ledge can end up with the rope looped around it.** The block is -1000..0 by -300..0, and the anchor is at (-500, 100). The load is at (-4000, -2000), with the route (300, 100), (300, -600) and 5,157 paid out. Placing it at (-900, 200) leaves the rope around all four corners, since the straight way was open. From (-2000, -2000), the same placing leaves no bend.
3. **An anchor that's placed every frame lets its climber down, with the brake on.** With no scenery, the anchor is at (0, 0) and the load hangs from 4,000 mm. Every 16 ms for 600 frames, place the anchor 0.01 mm higher. It rises 6 mm, the winch pays out 600 mm, and the climber sinks 615 mm. An anchor that bobs between heights of 0 and 5 mm pays out 1,500 mm in that time.
