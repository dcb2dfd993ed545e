# Notes

## Open questions
- **What should happen when scenery closes on the rope or on a body?** The spec forbids the rope to pass through it, and only lets sharp edges cut. So the solid is held back, and the game is told. A door that should chop the rope would need a new rule.
- **What shape is a slack rope?** The spec only speaks of a taut one. The rope has no weight here, so its path is always the one that it would take if it were pulled tight, and each span says how much slack it has.
- **Can a rope part twice?** The spec says "both pieces", so it parts once. A piece with a loose end carries no load.

## Rules that must always hold
1. A taut rope never passes through solid scenery, however fast either of them moves.
2. A bend only lets go when the rope has swung clear of its corner.
3. The length on the winch plus the length paid out never changes by even one unit, counting both pieces after a break.
4. The rope only pulls, and friction only resists. Nobody gains height or speed for free.
5. The rope only parts where it's pulled harder than what's left of it can bear, and it only wears where it slides over a sharp corner under load.
6. The same commands give the same motion, at any frame rate.
