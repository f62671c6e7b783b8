# Reviews

## 2027-01-08, of 0af2d2f (steady radios)
Four bugs. Each was seen in the built program. Figures marked † come from an uncommitted caller of the
same modules, which followed every transmission.

### What was tried
- **Text and options:** a byte-order mark, CR LF, bad UTF-8, bad and repeated options, `nan`, a link, a
  pipe, a full disk, the program's own output, the last cycles that are allowed, and 4,000 runs with
  extreme options. Nothing panicked, and each mistake got its exit code.
- **No steady radio:** 599 runs matched the build from before the ticket, byte for byte.
- **One steady radio in a group of up to ten:** in about 12,000 runs†, many with extreme weights and
  clocks, every share was within 0.6 points after 500 cycles, apart from what weight 0 leaves idle.
- **Up to 30 radios, any of them steady, with default settings:** about 900 runs† of 6,000 to 40,000
  cycles, and 5,000 with late newcomers, or with changes of weight and a miss. Rules 4, 6 and 7 held.
- **Also** worse clocks, lossy and dead links, short beacons, brief visitors and large stars.

### Bugs
**1. Two radios never get a turn, in a room that has plenty of time.** Run this with
`--seed 2438 --cycles 100000`:

    radio a drift=-1000
    radio b drift=1000 place=steady
    radio c drift=-1000 place=steady start=eager
    radio d drift=1000
    radio e drift=-1000
    radio f drift=1000
    link a b c d e f

- Right: everyone comes to have a turn (NOTES.md, rule 4). No limit in README.md applies: the weights are
  equal, and beacons and guards fill a quarter of the cycle. Nor are `a` and `e` squeezed between steady
  beacons that have met, since the picture shows idle time on both sides of them. Without `place`, all
  six get 12%.
- Got: `a` and `e` sit side by side, and have 0.0% for both `last cycle` and `while on`, with
  `Collisions: none`. They never send a tick of data†. With `--drift 1000`, a room of ten with two steady
  radios also left a radio silent for over 1,000 cycles, up to the run's end, in 3 of 100 seeds†.

**2. Sensors that come and go move a steady gateway, with default settings.** Twelve sensors visit in
turn, each for four cycles. `late` is there only to show where the gateway ends up.

    { printf 'radio g place=steady drift=0\nradio a\n'
      for i in $(seq 0 11); do
        echo "radio v$i wakes=$((20 + 5 * i)) leaves=$((24 + 5 * i))"; echo "link g a v$i"
      done
      printf 'radio late start=eager wakes=95.85 leaves=95.9\nlink g a late\n'
    } | tmp/main - --cycles 100 --all-collisions | grep "g's data was"

- Right: `g` knows of `a` throughout, so it holds its place unless rule 4 or 6 is at stake (rule 8).
  Neither is: each visitor's noise stops when it leaves, and no beacon ever meets `g`'s. README.md says
  that a newcomer's noise is left to the free radios, and the ticket is about sensors that join and leave.
- Got: the data that follows `g`'s beacon starts at 38.729484, 48.729484 and 53.729484, but later at
  95.732665. The beacon moved by 3,181 ticks, after the visitor that made the noise had left†. It moves
  in 42 of 100 seeds with nine such visitors, and in all 100 with twenty†.

**3. One weight makes a large star 66 times slower.** A gateway that only listens has 1,000 sensors:

    { echo 'radio g weight=0'; for i in $(seq 0 999); do echo "radio s$i"; echo "link g s$i"; done
    } | tmp/main - --beacon 50 --drift 2 --cycles 200

- Right: seconds. With `weight=1` it takes 5.7 s, and both runs stop colliding in cycle 11. README.md
  advises a shorter beacon for crowds, and says that unequal weights make a large room two or three
  times slower.
- Got: 379 s. For 40 cycles, 200 sensors take 0.4 s, 500 take 5.9 s and 1,000 take 55 s.

**4. Steady radios that drift together make settled beacons collide, with the default guard.** Run this
with `--drift 1000 --seed 7 --cycles 700`:

    radio g place=steady drift=1000
    radio h place=steady drift=-1000
    radio a b c d
    link g h a b c d

- Right: no collision. README.md says that once radios know of each other, drift causes none with the
  default guard, and that steady beacons which drift together don't take all of a turn. Without `place`
  there is none.
- Got: the beacons of `a` and `c` collide in cycles 512 and 513, and each sends no data for about 280
  cycles before that†. Clocks that are off by 100 ppm can do it too, with
  `--patience 3 --seed 546 --cycles 4400`, which has collisions in cycles 4259 and 4260:

      radio r0 weight=100 start=eager drift=100
      radio r1 start=eager drift=-100
      radio r2 weight=100 place=steady drift=100
      radio r3 weight=100 start=eager drift=-100
      radio r4 weight=100 drift=100
      radio r5 weight=0 start=eager drift=-100
      radio r6 weight=0 place=steady drift=-100
      link r0 r1 r2 r3 r4 r5 r6

### For the owner to decide
README.md or NOTES.md names each of these gaps, but they could hurt a user.
- **Should two steady radios be allowed to starve the sensors between them?** Bug 4's layout with
  `drift=20` and `drift=-20`, run with just `--cycles 30000`, leaves `b`, `c` and `d` 0.1% each, while `a`
  has 49%. The report gives no warning.
- **Should a lone steady radio jump when it's a free newcomer that collides with it?** With
  `--seed 11761`, `hub` lands on `g`'s beacon and stays there. In cycle 28, `g` jumps by a quarter of the
  cycle. That was 1 run in about 12,000†, but README.md's worst for such a group is 0.16%.

      radio g place=steady start=eager
      radio a b
      radio c weight=50
      radio d start=eager
      radio hub wakes=19 start=eager
      radio e wakes=9
      chain g hub a
      chain b hub c
      chain d hub e

- **Should a bad link move a steady radio?** A gateway with one sensor and `--loss 30` moved six times in
  100,000 cycles, by up to 21% of the cycle†. The ticket allows that once it has forgotten its last
  neighbor. With a good link to one sensor, and `loss=100` to a radio of another pair, it moved 222 times
  in 500 cycles and got no airtime†. The report doesn't say that a steady beacon has moved.
