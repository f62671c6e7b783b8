# Notes

## Open questions
- **May a report change where keeping it would leave radios without a turn?** Rule 9 clashes with rules 4
  and 10 on a few inputs. In a room with `a b c d drift=-500`, `e f g drift=1000` and `h i j drift=-1000`,
  and `--seed 438`, keeping the report means that `b` and `d` never send data. We put turns first, so rule 9
  gives way in a run where a radio ends a stall of 100 cycles, as README.md describes. A radio can't be
  sure that its stall would never have ended, so that could also change a run which was only very slow.

## Rules that must always hold
1. A radio never claims a data slot that overlaps one it knows of within two hops, whatever its weight.
2. Slot arithmetic is exact across the end of the cycle: no tick is gained, lost or shared there,
   whatever the weights.
3. One missed beacon never causes a neighbor's time to be taken.
4. Radios that wake together don't talk over one another forever. Each free one moves its beacon toward
   the midpoint of the ones before and after it, or with unequal weights toward the point that gives
   each its share, until everyone, even a newcomer, has a turn.
5. The simulator tells the truth: it reports every collision and no others, counts each tick of
   airtime once, and gives the same run for the same input.
6. However heavy its rivals, a radio with a neighbor and a weight above 0 comes to send data in every
   cycle, with default settings and up to 30 radios within two hops.
7. In a settled network within those limits, changing weights causes no collision, even if a beacon
   is missed.
8. A steady radio never moves its beacon just to even out the turns. While it knows of a neighbor, it
   holds its place by its own clock, unless rule 4 or 6 is at stake.
9. A layout with no steady radio keeps its report, byte for byte, if its weights are all equal, or if
   guard and patience are the defaults and no clock is off by over 20 ppm. See the question above.
10. In a group of up to ten, with clocks off by up to 1,000 ppm and otherwise default settings, every
    radio with a weight above 0 comes to send data in every cycle.
11. Steady beacons that overlap come apart.

## Other rules
The owner has settled these six readings of SPEC.md:
- A radio sends data only in the part of its slot that every neighbor has reported back.
- A neighbor is one hop away, and its time in rule 3 is the time in which it's free to send data. While
  turns are moving, one miss can make a radio claim time that a hidden rival has just begun to use.
  Both then give it up until they have claimed again.
- A neighbor has gone after 8 cycles of silence. The user may choose any number from 3 up.
- A radio can tell a collision from silence, even between its own data frames, and asks its neighbors
  for a pause. No time is kept free for newcomers. So a newcomer's first beacons can spoil data, and
  two radios that it joins collide at it until they hear of each other.
- A radio can't tell which part of a transmission was spoiled, and reports the whole of it. One whose
  data a newcomer spoiled may jump out of its slot, now and then onto another radio's beacon.
- Rule 4 needs room: the beacons within two hops may fill up to about a fifth of the cycle. A fuller
  layout still runs, and shows its collisions.

The owner has also settled these:
- A share may be rounded up to 0.1% of the cycle.
- With default settings, a group of up to ten around one steady radio has its shares to within a point
  after 500 cycles, apart from what weight 0 leaves idle. Other settings have no such promise.
- A radio that's squeezed between two steady ones stays there, with a small turn.
- Where clocks are worse than the default, turns and steadiness come before exact shares.

The rest:
- A change from before a radio wakes is in force at its first beacon.
- A `change` line may name a radio twice.
- A steady radio that forgets its last neighbor moves by chance again, and holds a new place once it hears one.
- `weight=1` counts as giving a weight, and so does a change after the run's end.
- With unequal weights, a beacon moves through at most three quarters of its room in a cycle, so that its
  radio can send data on the way. A first beacon and a jump aim between beacons without regard to weight.
- For `due`, a link counts even if it loses every beacon.
- Links work both ways, and don't change during a run. A later line's `loss` replaces an earlier one's.
- Losses take only beacons, independently for each listener. A lost beacon is silence and not noise,
  though it still collides with other transmissions.
- A radio can't receive while it sends, and any overlap spoils both transmissions, however short it is.
- A radio is deaf during its own beacon. It notices spoiled data if any of it falls outside that beacon,
  and a spoiled beacon only if that outlasts its own. It takes all of what it notices for noise.
- A collision is counted once for each transmission that's spoiled, at however many neighbors. A
  neighbor that was off for any part of the transmission doesn't count.
- A collision belongs to the time at which the spoiled transmission began, both in the counts and in
  choosing the first ten. Its `!` is drawn where the overlap began, which may be in the next cycle.
- A burst of data that collided anywhere adds nothing to airtime. Beacons and guards aren't airtime.
- Each `miss` line takes a beacon of its own, and only one that would otherwise have been heard.
- In the table, `while on` is a share of the time from when the radio wakes until it leaves or the run ends.
- In the table, `missed` counts each time that a neighbor lost one of that radio's beacons with no collision.
- A radio that hears nobody claims no slot, sends no data and moves its beacon at random.
- A beacon takes the same time, however many turns it reports.
- If two beacons tie, the radio that's earlier in the layout counts as first.
- A radio that leaves stops its data at once, finishes a beacon that it has begun, and says no goodbye.
- Beacons are drawn with the radios' initials if those all differ, and otherwise with a to z and A to Z
  in layout order, repeating. With `--near`, only the radios that are drawn count.
- The default guard is (2 × patience + 4) × the worst drift, plus 4 ticks, and at most a cycle.
- Every radio is told the worst drift of any clock in the layout, even one that's off or out of range.
- A run is at most a billion cycles, and a clock is off by at most 1%.
