# Notes

## Open questions
- **Is a slot still a radio's own if it can't tell that its neighbors heard the claim?** SPEC.md only
  forbids overlapping a slot that the radio knows of, which would let two hidden rivals claim the
  same free time at once. We take the safer reading: a radio sends data only in the part of its
  slot that every neighbor has reported back.
- **Whose time must one missed beacon leave alone?** SPEC.md says a neighbor's. We take that to be the
  time in which a radio one hop away is free to send data. While turns are moving, one miss can still
  make a radio claim time that a hidden rival has just begun to use. Both then give it up until they
  have claimed again, so it's idle for a while. To prevent that, radios would have to wait for a second
  report before they used new time, and would settle more slowly.
- **How many missed beacons mean that a neighbor has gone?** SPEC.md says more than one. We wait for
  8 cycles of silence, and the user may choose any number from 3 up.
- **How does a newcomer get heard when data fills the cycle?** SPEC.md doesn't say. We assume that a
  radio can tell a collision from silence, even between its own data frames, and have it ask its
  neighbors for a pause. So a newcomer's first beacons can spoil data, with or without a missed beacon,
  and two radios that it joins collide at it until they hear of each other. The alternative is to keep
  part of every cycle free for newcomers, at a cost in airtime.
- **Can a radio tell which part of a transmission was spoiled?** We assume not, so it reports the whole
  of it. A radio whose data a newcomer spoiled then takes its own beacon to have collided, and may jump
  out of its slot, now and then onto another radio's beacon. Reporting only the overlap would spare it
  that, but asks more of the hardware.
- **How crowded may a neighborhood be?** SPEC.md gives no size. Rule 4 needs room: the beacons within
  two hops may fill up to about a fifth of the cycle. A fuller layout still runs, and shows its collisions.

## Rules that must always hold
1. A radio never claims a data slot that overlaps one it knows of within two hops.
2. Slot arithmetic is exact across the end of the cycle: no tick is gained, lost or shared there.
3. One missed beacon never causes a neighbor's time to be taken.
4. Radios that wake together don't talk over one another forever. Each moves its beacon toward the
   midpoint of the ones before and after it, until everyone, even a newcomer, has a turn.
5. The simulator tells the truth: it reports every collision and no others, counts each tick of
   airtime once, and gives the same run for the same input.

## Other rules
- Links work both ways, and don't change during a run. A later line's `loss` replaces an earlier one's.
- Losses take only beacons, independently for each listener. A lost beacon is silence and not noise,
  though it still collides with other transmissions.
- A radio can't receive while it sends, and any overlap spoils both transmissions, however short it is.
- A radio is deaf during its own beacon. It notices spoiled data if any of it falls outside that beacon,
  and a spoiled beacon only if that outlasts its own. It takes all of what it notices for noise.
- A collision is counted once for each transmission that's spoiled, at however many neighbors. A
  neighbor that was off for any part of the transmission doesn't count.
- A collision belongs to the time at which the spoiled transmission began, both in the counts and in
  choosing the first ten. Its `!` is drawn where the overlap began, which may be in the next cycle.
- A burst of data that collided anywhere adds nothing to airtime. Beacons and guards aren't airtime.
- Each `miss` line takes a beacon of its own, and only one that would otherwise have been heard.
- In the table, `while on` is a share of the time from when the radio wakes until it leaves or the run ends.
- In the table, `missed` counts each time that a neighbor lost one of that radio's beacons with no collision.
- A radio that hears nobody claims no slot, sends no data and moves its beacon at random.
- A beacon takes the same time, however many turns it reports.
- If two beacons tie, the radio that's earlier in the layout counts as first.
- A radio that leaves stops its data at once, finishes a beacon that it has begun, and says no goodbye.
- Beacons are drawn with the radios' initials if those all differ, and otherwise with a to z and A to Z
  in layout order, repeating. With `--near`, only the radios that are drawn count.
- The default guard is (2 × patience + 4) × the worst drift, plus 4 ticks, and at most a cycle.
- A run is at most a billion cycles, and a clock is off by at most 1%.
