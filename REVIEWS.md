# Reviews

## 2027-01-09, after placing was added
Everything was tried from outside, through the C header.
- 15,000 random caves of rocks or tiles, with placing, cutting, tying on, the winch and moving solids. No call stopped or was slow, no body got into a rock, and the marks agreed with the lengths.
- 12,000 swings, each compared with its mirror image and with its rocks cut into tiles, and some with the ends swapped. Three differed, all among moving solids.
- Placing a climber on 8,000 ledges, which found the bug below. Nudging either end of 1,500 hanging ropes, up to the stiffest, jerked and broke none that stayed taut.
- Reeling all the way in, placing at the world's corners, and placing across 1 km of ground with 10,000 corners, which took 0.6 s.

Unless a case says otherwise, gravity is (0, -9810) and friction is 0.4. The rope is 30,000 mm long, with stiffness 20,000, damping 0.04, strength 20,000 and toughness 2,000. The winch is on an anchor of radius 50 at (-2000, 300), and the load is 80 kg of radius 200. Bodies are placed at rest. A block is given as its range in x by its range in y.

### Bug: a climber can't be put on top of a ledge that's made of several polygons
**Input.** A ledge with a step has two blocks, -5000..-500 by -500..0 and -5000..0 by -1000..-500. The load is at (0, -3000), with the route (300, 300) and 5,000 paid out. At once, or after 20,000 ms, place it at (-1000, 200), which is on top of the ledge and in plain sight of the anchor.

**Right answer.** It's placed, with the path (-2000, 300), (-1000, 200) and the lengths unchanged. That's what happens when the same ledge is one polygon. README.md says that "a climber who hangs below a ledge can be put on top of it", which is what the command was added for, and polygons are allowed to touch.

**What it did.** It's refused as `blocked`. Of 1,000 cliffs of 500 mm tiles with a ragged face, 561 were refused. None was when the same outline was one polygon.

**It also depends on the order of the vertices.** Take the ticket's plain ledge as two layers, -5000..0 by -1000..-500 and then -5000..0 by -500..0. The load is at (-1500, -3000), with the route (300, 300), (300, -1500) and 6,000 paid out. Place it at (-400, 200) at once. That succeeds if each block is listed counterclockwise from its lower left corner, and is `blocked` if those lists are reversed. The header says that a polygon may "go around either way".

NOTES.md's "only past a bend whose own solid is in the way" describes these refusals, but no game would want the answer to depend on how its rock is cut up or listed.

### For the owner to decide
These follow the ticket or NOTES.md, but could hurt a player.
1. **A fallen climber can be refused a checkpoint, and then can't let go.** The blocks are -5000..0 by -1000..0 and -9000..9000 by -5000..-4000. The load is at (-2000, -3800), with the route (300, 300), (300, -1500) and 9,000 paid out. Cut at 25,000, wait 5,000 ms, and place it at (-2000, 200). That's `blocked` by its own 5 m piece, though it succeeds on the uncut rope. README.md suggests letting go first, but that's refused once the rope has parted, and the load's piece can't be trimmed. Placing it at (-2000, 50000) first gets it there.
2. **A climber who's put on a ledge can end up with the rope looped around it.** The block is -1000..0 by -300..0, and the anchor is at (-500, 100). The load is at (-4000, -2000), with the route (300, 100), (300, -600) and 5,157 paid out. Placing it at (-900, 200) leaves the rope around all four corners, since the straight way was open. From (-2000, -2000), the same placing leaves no bend.
3. **An anchor that's placed every frame lets its climber down, with the brake on.** With no scenery, the anchor is at (0, 0) and the load hangs from 4,000 mm. Every 16 ms for 600 frames, place the anchor 0.01 mm higher. It rises 6 mm, the winch pays out 600 mm, and the climber sinks 615 mm. An anchor that bobs between heights of 0 and 5 mm pays out 1,500 mm in that time.

## 2027-01-09, a second look, at moving scenery and the winch
Everything was tried through the C header. The review above was about placing, so this one left that alone.
- Wheels, tilting planks, lifts, and solids of several polygons, against the same scene with a simpler outline. About 9,000 doors and jaws that closed on the rope and were driven back. These found the bugs below, apart from the last.
- 1,200 falls into still caves. None changed when its cave was moved 90 km along each axis, or its vertices were reversed. Hauled up afterward, none stalled short of the winch's limit or wore the rope at rest.
- Nothing was wrong with hauling a body along a floor, pushing it with a ram, closing thin blades on the rope at up to 64 m/s, or lowering and raising a loose end at up to 100 m/s.

The cases have the defaults of the review above, and no sharpness or drag. A solid's origin is (0, 0) unless it's given.

### Bug 1: a round wheel that turns slowly snaps a cable, and lets a rope slip
**Input.** A wheel has 128 vertices, where vertex i is (500 cos a, 500 sin a), rounded, for a = 2πi / 128. Its friction is 0. The stiffness is 100,000,000. Both bodies are free, 80 kg and of radius 200, with the winch at (-500, -10000) and the load at (500, -10000). The route is (-1000, 0), (-1000, 1000), (1000, 1000), (1000, 0), and 21,572 is paid out. After 20,000 ms, when they hang still at 785 N, drive the wheel at a spin of 0.2.

**Right answer.** They go on hanging, since the wheel is smooth and round and its rim moves at 100 mm/s. Rule 5 in NOTES.md says that the rope never breaks "under a pull that nothing in the scene could have given it". With 32 or 64 vertices, which is a bumpier wheel, it holds for the 30 s that were tried.

**What it did.** The unworn rope broke at 20,194 ms, under 20,108 N. With friction 0.4 it broke at 20,059 ms. With that friction and 256 vertices, a stiffness of 10,000,000 breaks too. The same wheel does no harm if it slides without turning.

**An ordinary rope slips instead.** Make the stiffness 20,000, the friction 0.4 and the winch's body 40 kg. Friction can hold a ratio of 3.5 there, so in 30 s the load should rise with the rim, by 3,000 mm. It rose 3,000 mm with 64 vertices, 2,723 with 128 and 1,441 with 256. With 256 and a stiffness of 1,000,000, it sank 1,071 mm. A 100 mm wheel shows the same with only 64 vertices. If the vertices have any sharpness, the slip saws the rope.

### Bug 2: a door that has closed on the rope can't be driven back
**Input.** A rock has the vertices (-2000, -1000), (2000, -1000), (2000, 0), (0, 400), (-2000, 0), and the door is the block 0..1000 by 1000..2000. The anchor is at (-4000, -500) and the load at (3000, -3000), with the route (0, 600), (3000, 600) and 9,304 paid out. Drive the door at (-1500, -900) for 1,000 ms, which leaves it held on the rope, with its origin at (-1000.5, -600.3). Then drive it back at (750, 450).

**Right answer.** It goes back the way that it came, which is away from the rope and the rock. The header says that a solid is held when "moving would have pinched the rope", and README.md lists it as tested that a free move is never refused and that a crusher can be opened again.

**What it did.** After 60,000 ms it was still held, and hadn't moved. It also stuck at (1500, 900) and at (150, 90), though (0, 500) freed it. In random scenes, 21 of 981 slanting doors stuck when they were reversed at a quarter of their speed, and so did 4 of 2,000 hinged jaws, one of them at its full speed.

### Bug 3: a lift that's flush with a cliff drags the rope between them, but only on one side
**Input.** The cliff is the block -5000..0 by -5000..0, and the lift is 0..1000 by 1000..1500. The load is at (300, -8000), with the route (300, 300) and 10,028 paid out. After 10,000 ms, drive the lift at (0, -1000) for 4,000 ms. Do it again with every x negated, and each block still counterclockwise from its lower left corner.

**Right answer.** The two are mirror images, so they should agree. There's no gap, and NOTES.md says that "scenery that would close on the rope" is held back.

**What it did.** The first lift is held after 999 mm. The mirrored one is never held, and goes all 4,000 mm, with the taut rope running from (0, 0) to (0, -3000) between two faces that touch.

### Bug 4: a rope creeps over a moving beam that's made of two polygons
**Input.** A beam is two triangles. One has the corners (-500, 0), (-500, -500), (500, 0) in the world, and its origin at (-200, -100). The other has (-500, -500), (500, -500), (500, 0), and its origin at (200, -400). The winch is on a free body of 40 kg and radius 200 at (-500, -3000), and the load is at (500, -3000). The route is (-800, -1000), (-800, 300), (800, 300), (800, -1000), and 7,000 is paid out. After 20,000 ms, drive both triangles at (0, 50) for 60,000 ms.

**Right answer.** Friction holds, and the load rises with the beam. It does if the beam is one block, or if both origins are (0, 0). README.md says that "friction and wear don't depend on how a solid is cut up or how the scene drifts".

**What it did.** The load slid down 249 mm. If the corners are sharp, that wears the rope too.

### Bug 5: a rope with very many rough laps reads no tension, and can't break
This takes extreme numbers, so it matters least.

**Input.** A post is the block -100..100 by -100..100, with friction 10. The anchor is at (-3000, 300) and the load at (100, -3000). The route is 40 laps of (300, 300), (300, -300), (-300, -300), (-300, 300), and then (300, 300). The rope is 100,000 mm long, with 38,207 paid out. After 1,000 ms, run the winch at -500 with a `max_pull` of 1,000,000, for 20,000 ms.

**Right answer.** The laps hold, so the first span breaks at 20,000 N, as it does with 20 laps.

**What it did.** It never broke. The first span ended up with 45 mm of rope stretched over 3,106 mm, and a tension of 0. Friction 2 with 160 laps also reads 0.
