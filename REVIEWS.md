# Reviews
Bugs 1, 2, 3, 5 and 6 have since been fixed. The owner has accepted the rest, and the questions, as limits
that README.md gives.

## 2027-01-08, of 0af2d2f (steady radios)
Four bugs. Each was seen in the built program. Figures marked † come from an uncommitted caller of the
same modules, which followed every transmission.

### What was tried
- **Text and options:** a byte-order mark, CR LF, bad UTF-8, bad and repeated options, `nan`, a link, a
  pipe, a full disk, the program's own output, the last cycles that are allowed, and 4,000 runs with
  extreme options. Nothing panicked, and each mistake got its exit code.
- **No steady radio:** 599 runs matched the build from before the ticket, byte for byte.
- **One steady radio in a group of up to ten:** in about 12,000 runs†, many with extreme weights and
  clocks, every share was within 0.6 points after 500 cycles, apart from what weight 0 leaves idle.
- **Up to 30 radios, any of them steady, with default settings:** about 900 runs† of 6,000 to 40,000
  cycles, and 5,000 with late newcomers, or with changes of weight and a miss. Rules 4, 6 and 7 held.
- **Also** worse clocks, lossy and dead links, short beacons, brief visitors and large stars.

### Bugs
**1. Two radios never get a turn, in a room that has plenty of time.** Run this with
`--seed 2438 --cycles 100000`:

    radio a drift=-1000
    radio b drift=1000 place=steady
    radio c drift=-1000 place=steady start=eager
    radio d drift=1000
    radio e drift=-1000
    radio f drift=1000
    link a b c d e f

- Right: everyone comes to have a turn (NOTES.md, rule 4). No limit in README.md applies: the weights are
  equal, and beacons and guards fill a quarter of the cycle. Nor are `a` and `e` squeezed between steady
  beacons that have met, since the picture shows idle time on both sides of them. Without `place`, all
  six get 12%.
- Got: `a` and `e` sit side by side, and have 0.0% for both `last cycle` and `while on`, with
  `Collisions: none`. They never send a tick of data†. With `--drift 1000`, a room of ten with two steady
  radios also left a radio silent for over 1,000 cycles, up to the run's end, in 3 of 100 seeds†.

**2. Sensors that come and go move a steady gateway, with default settings.** Twelve sensors visit in
turn, each for four cycles. `late` is there only to show where the gateway ends up.

    { printf 'radio g place=steady drift=0\nradio a\n'
      for i in $(seq 0 11); do
        echo "radio v$i wakes=$((20 + 5 * i)) leaves=$((24 + 5 * i))"; echo "link g a v$i"
      done
      printf 'radio late start=eager wakes=95.85 leaves=95.9\nlink g a late\n'
    } | tmp/main - --cycles 100 --all-collisions | grep "g's data was"

- Right: `g` knows of `a` throughout, so it holds its place unless rule 4 or 6 is at stake (rule 8).
  Neither is: each visitor's noise stops when it leaves, and no beacon ever meets `g`'s. README.md says
  that a newcomer's noise is left to the free radios, and the ticket is about sensors that join and leave.
- Got: the data that follows `g`'s beacon starts at 38.729484, 48.729484 and 53.729484, but later at
  95.732665. The beacon moved by 3,181 ticks, after the visitor that made the noise had left†. It moves
  in 42 of 100 seeds with nine such visitors, and in all 100 with twenty†.

**3. One weight makes a large star 66 times slower.** A gateway that only listens has 1,000 sensors:

    { echo 'radio g weight=0'; for i in $(seq 0 999); do echo "radio s$i"; echo "link g s$i"; done
    } | tmp/main - --beacon 50 --drift 2 --cycles 200

- Right: seconds. With `weight=1` it takes 5.7 s, and both runs stop colliding in cycle 11. README.md
  advises a shorter beacon for crowds, and says that unequal weights make a large room two or three
  times slower.
- Got: 379 s. For 40 cycles, 200 sensors take 0.4 s, 500 take 5.9 s and 1,000 take 55 s.

**4. Steady radios that drift together make settled beacons collide, with the default guard.** Run this
with `--drift 1000 --seed 7 --cycles 700`:

    radio g place=steady drift=1000
    radio h place=steady drift=-1000
    radio a b c d
    link g h a b c d

- Right: no collision. README.md says that once radios know of each other, drift causes none with the
  default guard, and that steady beacons which drift together don't take all of a turn. Without `place`
  there is none.
- Got: the beacons of `a` and `c` collide in cycles 512 and 513, and each sends no data for about 280
  cycles before that†. Clocks that are off by 100 ppm can do it too, with
  `--patience 3 --seed 546 --cycles 4400`, which has collisions in cycles 4259 and 4260:

      radio r0 weight=100 start=eager drift=100
      radio r1 start=eager drift=-100
      radio r2 weight=100 place=steady drift=100
      radio r3 weight=100 start=eager drift=-100
      radio r4 weight=100 drift=100
      radio r5 weight=0 start=eager drift=-100
      radio r6 weight=0 place=steady drift=-100
      link r0 r1 r2 r3 r4 r5 r6

### For the owner to decide
README.md or NOTES.md names each of these gaps, but they could hurt a user.
- **Should two steady radios be allowed to starve the sensors between them?** Bug 4's layout with
  `drift=20` and `drift=-20`, run with just `--cycles 30000`, leaves `b`, `c` and `d` 0.1% each, while `a`
  has 49%. The report gives no warning.
- **Should a lone steady radio jump when it's a free newcomer that collides with it?** With
  `--seed 11761`, `hub` lands on `g`'s beacon and stays there. In cycle 28, `g` jumps by a quarter of the
  cycle. That was 1 run in about 12,000†, but README.md's worst for such a group is 0.16%.

      radio g place=steady start=eager
      radio a b
      radio c weight=50
      radio d start=eager
      radio hub wakes=19 start=eager
      radio e wakes=9
      chain g hub a
      chain b hub c
      chain d hub e

- **Should a bad link move a steady radio?** A gateway with one sensor and `--loss 30` moved six times in
  100,000 cycles, by up to 21% of the cycle†. The ticket allows that once it has forgotten its last
  neighbor. With a good link to one sensor, and `loss=100` to a radio of another pair, it moved 222 times
  in 500 cycles and got no airtime†. The report doesn't say that a steady beacon has moved.

## 2027-01-08, of 829737c (a second look)
Five more bugs. Four need worse clocks or more patience than the defaults, and one is about speed. Each was
seen in the built program, and † means the same as above.

### What was tried
The first review looked mostly at steady radios, so this one looked at free radios, sparse layouts and
the other options.
- **Chains, rings, trees, grids, stars and rooms of up to 30,** with weights, and with one of: a steady
  radio, up to 30% loss with `--patience 16`, beacons of 1 to 50,000 ticks, a patience of 3 to 100, or
  `--drift` up to 500. In 68,000 runs†, nothing collided after cycle 300, no radio was starved and no
  steady radio moved.
- **Bursts of wakes, departures and changes.** With default settings and no steady radio, collisions
  stopped and everyone had a turn in all of 34,000 runs†. A lone steady radio moved in 13 of 34,000†.
- **Crowds at the limit** of a fifth of the cycle, and sparse layouts of 400 radios, all settled†.
- **Size and the report:** 10,000 radios, 400,000 `change` and `miss` lines, dead links, a run of one
  cycle, `--every` beyond the run's end and `--near`. Only bug 9 came of these.

### Bugs
**5. With unequal weights, free radios lose their turns and collide at a quarter to a half of the drift
that README.md warns of.** Run this with `--drift 1000 --cycles 20000`:

    radio g cam weight=100
    radio s1 s2 s3 s4 s5 s6 s7 s8
    link g cam s1 s2 s3 s4 s5 s6 s7 s8

- Right: every sensor has a turn, and nothing collides once they know of each other. README.md puts the
  limit for light radios at 2,000 ppm, and says that drift causes no collision with the default guard.
  Beacons and guards fill under half of the cycle, and without the weights all ten get about 6%.
- Got: `s5` and `s7` have 0.0% for both `last cycle` and `while on`, against a due of 0.3%, with
  `Collisions: none`. Neither sends any data after cycle 277†. In this star at 500 ppm, the beacons of `s1`
  and `s10` collide in cycles 1052 and 1053, and each goes about 450 cycles without data†:

      { echo 'radio g cam weight=100'; for i in $(seq 18); do echo "radio s$i"; done
        echo 'radio h weight=0'; for x in g cam $(seq -f s%g 18); do echo "link h $x"; done
      } | tmp/main - --drift 500 --seed 51 --cycles 2000

  Unlike bugs 1 and 4, these have no steady radio.

**6. A lone steady radio in a group of ten never holds its place, with clocks off by 50 ppm.** Run this
with `--cycles 80001 --every 20000`:

    radio g place=steady drift=50
    radio cam weight=100 drift=-50
    radio s1 s2 s3 s4 s5 s6 s7 s8 weight=0 drift=-50
    link g cam s1 s2 s3 s4 s5 s6 s7 s8

- Right: `g` holds its place, as it does with `--seed 2`. Its clock gains exactly a cycle in 20,000, so its
  beacon belongs in the same column of every row. README.md says that a lone steady beacon creeps only in
  a group of more than ten.
- Got: the bunch of beacons that holds `g`'s starts in columns 7, 45, 18 and 56. `g` moves at every
  beacon, by about 29 ticks†, and the report gives no warning. That happens in 71 of 100 seeds†. With no
  `drift=` and no weight of 0, `--drift 500` does it in 16 of 100†, and `--drift 1000 --seed 13` also makes
  `s2` and `s5` collide in cycles 546 and 547.

**7. After a radio leaves, a long patience lets the others drift into each other.** Run this with
`--patience 100 --seed 8 --cycles 100`:

    radio a b c d e f g h i
    radio v start=eager leaves=4
    link a b c d e f g h i v

- Right: no collision after cycle 4. No beacon is lost, the weights are equal and the clocks are off by at
  most 20 ppm. README.md says that once radios know of each other, drift causes none with the default guard.
- Got: the beacons of `b` and `i` collide in cycles 85 and 86, after hearing each other for 80 cycles. There
  is such a late collision in 32 of 500 seeds†. `--patience 30 --seed 157` has one too, in cycles 32 and 33.

**8. Shares around one steady radio stay several points off.** Run this with
`--drift 500 --seed 2 --cycles 20000`:

    radio g place=steady weight=100
    radio cam weight=100
    radio s1 s2 s3 s4 s5 s6 s7 s8
    link g cam s1 s2 s3 s4 s5 s6 s7 s8

- Right: `g` is within a point of its due. README.md says so of a group of up to ten, and that following
  the steady clock costs about half a point. It names no limit on drift, though the ticket asks this only
  of default settings.
- Got: 32.3%, against a due of 37.5%. Some radio is over three points off in 49 of 100 seeds, and in none
  without `place`. With `--drift 200`, `g` has 41.0% against 43.3%, and 43.2% without `place`.

**9. Radios that are off make a run of three radios take five minutes.** A radio can't wake twice, so a
sensor that comes and goes takes a line for each visit. Here no more than three radios are ever on:

    { printf 'radio g a\nlink g a\n'
      for i in $(seq 0 9999); do
        echo "radio v$i wakes=$((30 * i)) leaves=$((30 * i + 20))"; echo "link g a v$i"
      done
    } | tmp/main - --cycles 300000

- Right: seconds. Three radios that stay on take 0.6 s for as many cycles.
- Got: 325 s. A like layout with a fifth of the visits and cycles takes 11 s.

### For the owner to decide
- **Should one radio that leaves be able to silence all the others until it's forgotten?** In bug 7's
  layout, nobody sends any data in the first 100 cycles, in all of 500 seeds. Without `v`, each gets over 8%
  of them. That follows from the settled rule that data waits until every neighbor has reported it back, but
  README.md says only that a silent neighbor keeps its own time.
