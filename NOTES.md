# Notes

## Open questions
- **Is a slot still a radio's own if it can't tell that its neighbors heard the claim?** SPEC.md only
  forbids overlapping a slot that the radio knows of, which would let two hidden rivals claim the
  same free time at once. We take the safer reading: a radio sends data only in the part of its
  slot that every neighbor has reported back.
- **How many missed beacons mean that a neighbor has gone?** SPEC.md says more than one. We wait for
  8 cycles of silence, and the user may choose any number from 3 up.
- **How does a newcomer get heard when data fills the cycle?** SPEC.md doesn't say. We assume that a
  radio can tell a collision from silence, even between its own data frames, and have it ask its
  neighbors for a pause.

## Rules that must always hold
1. A radio never claims a data slot that overlaps one it knows of within two hops.
2. Slot arithmetic is exact across the end of the cycle: no tick is gained, lost or shared there.
3. One missed beacon never causes a neighbor's time to be taken.
4. Radios that wake together don't talk over one another forever. Each moves its beacon toward the
   midpoint of the ones before and after it, until everyone, even a newcomer, has a turn.
5. The simulator tells the truth: it reports every collision and no others, counts each tick of
   airtime once, and gives the same run for the same input.
