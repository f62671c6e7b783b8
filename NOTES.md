# Notes

## Rules that must always hold
1. A radio never claims a data slot that overlaps one it knows of within two hops, whatever its weight.
2. Slot arithmetic is exact across the end of the cycle: no tick is gained, lost or shared there,
   whatever the weights.
3. One missed beacon never causes a neighbor's time to be taken. A neighbor is one hop away, and its time
   is the time in which it's free to send data. While turns are moving, one miss can make a radio claim
   time that a hidden rival has just begun to use. Both then give it up until they have claimed again.
4. Everyone comes to have a turn, even a newcomer, and radios that wake together don't talk over one
   another forever. Each free radio moves its beacon toward the midpoint of the ones before and after it,
   or with unequal weights toward the point that gives each its share. Steady beacons that overlap come
   apart.
   - This needs room: the beacons within two hops may fill up to about a fifth of the cycle.
   - However heavy its rivals, a radio with a neighbor and a weight above 0 comes to send data in every
     cycle. That holds with default settings and up to 30 radios within two hops. It also holds in a
     group of up to ten, with clocks off by up to 1,000 ppm and otherwise default settings.
   - Turns come first, so a radio ends a stall even if that might have ended by itself much later, and
     doing so may change a report.
5. The simulator tells the truth: it reports every collision and no others, counts each tick of airtime
   once, and gives the same run for the same input.
6. In a settled network with default settings and up to 30 radios within two hops, changing weights
   causes no collision, even if a beacon is missed.
7. A steady radio never moves its beacon just to even out the turns. While it knows of a neighbor, it
   holds its place by its own clock, unless rule 4 is at stake.

## Other rules

### Layouts and options
- Links work both ways, and don't change during a run. A later line's `loss` replaces an earlier one's.
- Each `miss` line takes a beacon of its own, and only one that would otherwise have been heard.
- Changes apply in order of time, and at equal times the later line wins. One from before a radio wakes
  is in force at its first beacon. A `change` line may name a radio twice.
- A neighbor has gone after 8 cycles of silence, unless `--patience` gives another number, from 3 up.
- The default guard is (2 × patience + 4) × the worst drift, plus 4 ticks, and at most a cycle.
- Every radio is told the worst drift of any clock in the layout, even one that's off or out of range.
- A run is at most a billion cycles, and a clock is off by at most 1%.

### The channel
- A beacon takes the same time, however many turns it reports.
- A radio can't receive while it sends, and any overlap spoils both transmissions, however short it is.
- Losses take only beacons, independently for each listener. A lost beacon is silence and not noise,
  though it still collides with other transmissions.
- A radio can tell a collision from silence, even between its own data frames, but is deaf during its own
  beacon. It notices spoiled data if any of it falls outside that beacon, and a spoiled beacon only if
  that outlasts its own. It can't tell which part was spoiled, so it reports the whole transmission as
  noise.

### Radios
- A radio that hears nobody claims no slot, sends no data and moves its beacon at random, even if it's
  steady.
- While every weight that a radio knows of equals its own, it moves its beacon halfway to the midpoint in
  each cycle. Its slot reaches halfway to the beacons on each side, less any time that it knows is taken.
- If two beacons tie, the radio that's earlier in the layout counts as first.
- Noise pauses the data of a radio that heard it, and of its neighbors, for a cycle and a half from the
  beacon that reports it. A free radio that heard it also moves by chance. If its own beacon collided, or
  the data beside it, and it has little room, that's a jump of up to a quarter of a cycle.
- No time is kept free for newcomers. So a newcomer's first beacons can spoil data, and two radios that
  it joins collide at it until they hear of each other. A radio whose data it spoiled may jump out of its
  slot, now and then onto another radio's beacon.
- A beacon that's been stalled beside a rival's for 100 cycles may move up to a guard without waiting for
  reports. That's only if the gap has hardly changed, there's no noise, every neighbor has heard of it
  and none is silent, and beacons and guards fill at most half of the cycle.
- A radio that leaves stops its data at once, finishes a beacon that it has begun, and says no goodbye.

### Weights
- With unequal weights, a beacon moves through at most three quarters of its room in a cycle, so that its
  radio can send data on the way. A first beacon and a jump aim between beacons without regard to weight.
- With unequal weights and clocks off by over 20 ppm, each radio aims for at least 0.1% of the cycle,
  plus 0.24% for every 100 ppm beyond 20, in a group or not. That's 0.8% if it's steady, or has a steady
  rival.

### Steady radios
- A steady radio starts like any other, may have any weight, and claims its slot, sends data and passes
  on reports as usual. One that forgets its last neighbor holds a new place once it hears one.
- It counts its beacons that follow noise. From the ninth, it moves by chance, and may jump, if its own
  beacon collided, or the data beside it. From the 25th, any noise moves it a little.
- That count starts again when it learns of a new rival, or has three calm cycles in a row. It takes
  eight if a neighbor's latest beacon reported noise.
- If a rival's beacon stays too near for nine cycles, it steps away by what's lacking. Too near means
  that the gap has under 0.075% of the cycle for data, or 0.01% for the only steady radio in a group with
  unequal weights. With a long guard, those grow to five times as much. Each ppm of drift beyond 20 adds
  8 ticks, or 24 if it has a steady rival.
- A radio that's squeezed between two steady ones stays there, with a small turn.

### The report
- A collision is counted once for each transmission that's spoiled, at however many neighbors. A neighbor
  that was off for any part of the transmission doesn't count.
- A collision belongs to the time at which the spoiled transmission began, both in the counts and in
  choosing the first ten. Its `!` is drawn where the overlap began, which may be in the next cycle.
- Beacons are drawn with the radios' initials if those all differ, and otherwise with a to z and A to Z
  in layout order, repeating. With `--near`, only the radios that are drawn count.
- A burst of data that collided anywhere adds nothing to airtime. Beacons and guards aren't airtime.
- `while on` is a share of the time from when the radio wakes until it leaves or the run ends.
- `missed` counts each time that a neighbor lost one of that radio's beacons with no collision.
- `weight=1` counts as giving a weight, and so does a change after the run's end.
- `weight` and `due` are those of the run's last tick. `due` counts and passes through only radios that
  are on then, counts a link even if it loses every beacon, and ignores the room that bad clocks need.
