#!/bin/sh
# Checks the built program's whole report for layouts that give a place.
set -eu

# Runs the program on the file layout, and compares its report with standard input.
expect_report() {
  "$PROGRAM" - "$@" < layout > out
  diff - out
}

# Free radios spread out around a steady one.
cat > layout <<'END'
radio gateway place=steady
radio a
radio b wakes=1
link gateway a b
END
expect_report --cycles 24 <<'END'
3 radios, 3 links, 24 cycles, seed 1
A cycle is 1000000 ticks, a beacon 2000 and a guard 164.

Turns: a letter is a beacon, * several beacons, = data and ! a collision
cycle                                                                      lost
    0  |                                                                |
    1  |                                                                |
    2  |                                                                |
    3  | a                                              g               |
    4  |a              b                                g               |
    5  |a=======       b                                g===============|
    6  |a=======       b                ================g==============a|
    7  |========       b================================g==============a|
    8  |========  =========b============  ==============g======= =======|
    9  |a=========  ==========b=========== =============g===============|
   10  |==a========= ==========b=========== ============g======== ======|
   11  |==a========== ==========b=======================g===============|
   12  |===a=====================b========== ===========g===============|
   13  |====a========= ==========b======================g===============|
   14  |====a====================b======================g===============|
   15  |====a========== ==========b=====================g========= =====|
   16  |====a=====================b=====================g===============|
   17  |=====a====================b=====================g===============|
   18  |=====a====================b=====================g===============|
   19  |=====a====================b=====================g===============|
   20  |=====a====================b=====================g===============|
   21  |=====a====================b=====================g===============|
   22  |=====a====================b=====================g===============|
   23  |=====a====================b=====================g===============|

Cycle 23, radio by radio
gateway  |                                     ===========g==========     |
      a  |=====a==========                                           =====|
      b  |                ==========b==========                           |

Collisions: none

Share of airtime, as data that didn't collide
radio    drift  last cycle  while on  beacons  missed  collided
gateway      8       33.1%     25.7%       21       0         0
a            3       33.0%     23.6%       21       0         0
b            8       33.1%     24.5%       20       0         0
END

# A steady radio of weight 0 keeps hidden rivals apart as their weights change.
cat > layout <<'END'
radio gateway place=steady weight=0
radio cam weight=3
radio temp
chain cam gateway temp
change cam weight=1 at=30
END
expect_report --cycles 60 --every 4 --seed 4 <<'END'
3 radios, 2 links, 60 cycles, seed 4
A cycle is 1000000 ticks, a beacon 2000 and a guard 224.

Turns: a letter is a beacon, * several beacons, = data and ! a collision
cycle                                                                      lost
    0  |                                                                |
    4  |c                     t              g                          |
    8  |============================t========g======================c===|
   12  |============================t========g=======================c==|
   16  |=============================t=======g=======================c==|
   20  |=============================t=======g=======================c==|
   24  |=============================t=======g=======================c==|
   28  |=============================t=======g=======================c==|
   32  |=============        ========t=======g        ===============c==|
   36  |========    ===========t=============g   ===============c=======|
   40  |======= ==============t==============g ===============c=========|
   44  |=====================t===============g===============c==========|
   48  |=====================t===============g===============c==========|
   52  |=====================t===============g===============c==========|
   56  |=====================t===============g===============c==========|
   59  |=====================t===============g===============c==========|

Cycle 59, radio by radio
gateway  |                                     g                          |
    cam  |======                                ===============c==========|
   temp  |      ===============t===============                           |

Collisions: none

Share of airtime, as data that didn't collide
radio    drift  last cycle  while on  beacons  missed  collided  weight    due
gateway    -10        0.0%      0.0%       57       0         0       0   0.0%
cam         -2       49.6%     55.5%       58       0         0       1  49.6%
temp       -11       49.6%     32.2%       57       0         0       1  49.6%
END

# It stays put through a departure, a change of weight and a missed beacon.
cat > layout <<'END'
radio a
radio b leaves=12.5
radio c
radio gateway place=steady weight=2
chain a gateway b
link gateway c
change c weight=3 at=30
miss gateway c at=30
END
expect_report --cycles 48 --every 2 --seed 20 <<'END'
4 radios, 3 links, 48 cycles, seed 20
A cycle is 1000000 ticks, a beacon 2000 and a guard 404.

Turns: a letter is a beacon, * several beacons, = data and ! a collision
cycle                                                                      lost
    0  |                                                                |
    2  |                                                                |
    4  |              c        a                           b      g     |
    6  |============c=====   =======a======  =======b===      ====g=====|
    8  |=============c==============a======  ====b===== ==========g=====|
   10  |==============c============a====== =====b===== ===========g=====|
   12  |=============c=============a======            ============g=====|
   14  |=============c====== =====a======             ============g=====|
   16  |=============c====== =====a======             ============g=====|
   18  |=============c============a======             ============g=====|
   20  |=============c============a======             ===========g======|
   22  |======= ======c====== ========a==========================g======|
   24  |======== ======c======= =======a=========================g======|
   26  |================c======= =======a======== ===============g======|
   28  |=================c===============a=======================g======|
   30  |=================c======= =======a=======================g======|
   32  |===       ======c================a======== ==============g======|
   34  |================c=============== =====a====== ===========g======|
   36  |==================c============== =====a=================g======|
   38  |===================c====================a================g======|
   40  |===================c=============== =====a===============g======|
   42  |==== ===============c====================a===============g======|
   44  |====================c====================a===============g======|
   46  |====================c====================a===============g======|
   47  |====================c=============== ====a===============g======|

Cycle 47, radio by radio
      a  |                                     ====a=====                 |
      b  |                                                                |
      c  |     ===============c===============                            |
gateway  |=====                                          ==========g======|

Collisions: none

Share of airtime, as data that didn't collide
radio    drift  last cycle  while on  beacons  missed  collided  weight    due
a            9       16.6%     18.5%       45       0         0       1  16.5%
b            1        0.0%      7.7%        9       0         0       1   0.0%
c          -11       49.4%     26.7%       45       1         0       3  49.6%
gateway     20       33.0%     34.1%       45       0         0       2  33.1%
END

# It holds its place by its own clock, and the others follow its drift.
cat > layout <<'END'
radio gateway place=steady drift=100
radio a b drift=-20
link gateway a b
END
expect_report --cycles 5000 --every 500 --seed 3 <<'END'
3 radios, 3 links, 5,000 cycles, seed 3
A cycle is 1000000 ticks, a beacon 2000 and a guard 2004.

Turns: a letter is a beacon, * several beacons, = data and ! a collision
cycle                                                                      lost
    0  |                                                                |
  500  |==============b=====================a====================g======|
 1000  |===========b========== ==========a====================g=========|
 1500  |========b====================a========== ==========g============|
 2000  |=====b====================a========== =========g================|
 2500  |==b====================a====================g========== ========|
 3000  |====================a====================g====================b=|
 3500  |====== ==========a====================g====================b====|
 4000  |=============a========== ==========g====================b=======|
 4500  |==========a========== =========g=====================b==========|
 4999  |=======a====================g========== ==========b=============|

Cycle 4999, radio by radio
gateway  |                  ==========g==========                         |
      a  |=======a==========                                           ===|
      b  |                                        ==========b==========   |

Collisions: none

Share of airtime, as data that didn't collide
radio    drift  last cycle  while on  beacons  missed  collided
gateway    100       32.7%     32.7%     4997       0         0
a          -20       32.7%     32.7%     4997       0         0
b          -20       32.7%     32.7%     4998       0         0
END

# It moves by chance until it knows of a neighbor.
cat > layout <<'END'
radio gateway place=steady start=eager
radio a wakes=4
link gateway a
END
expect_report --cycles 18 <<'END'
2 radios, 1 link, 18 cycles, seed 1
A cycle is 1000000 ticks, a beacon 2000 and a guard 164.

Turns: a letter is a beacon, * several beacons, = data and ! a collision
cycle                                                                      lost
    0  |g                                                       g       |
    1  |                                                                |
    2  |  g                                                             |
    3  |               g                                                |
    4  |  g                                                             |
    5  |  g                                                             |
    6  |             g                                                  |
    7  |g               a                                               |
    8  |          g     a                                               |
    9  |          g===  a   ============================================|
   10  |==========g===      =========a================      ============|
   11  |==========g=========   ============a================   =========|
   12  |==========g============  ==============a===============  =======|
   13  |==========g=============================a=======================|
   14  |==========g============== ===============a=============== ======|
   15  |==========g==============================a======================|
   16  |==========g==============================a======================|
   17  |==========g===============================a=====================|

Cycle 17, radio by radio
gateway  |==========g===============                                ======|
      a  |                          ================a===============      |

Collisions: none

Share of airtime, as data that didn't collide
radio    drift  last cycle  while on  beacons  missed  collided
gateway      8       49.7%     22.9%       18       0         0
a            3       49.7%     29.9%       11       0         0
END

# A free radio is the same as one that gives no place.
cat > layout <<'END'
radio a b place=free
radio c
chain a b c
END
expect_report --cycles 12 <<'END'
3 radios, 2 links, 12 cycles, seed 1
A cycle is 1000000 ticks, a beacon 2000 and a guard 164.

Turns: a letter is a beacon, * several beacons, = data and ! a collision
cycle                                                                      lost
    0  |                                                                |
    1  |                                                                |
    2  |                                                                |
    3  | b     c                                        a               |
    4  |b      c                                        a               |
    5  |b==    c====================                    a===    =====b==|
    6  |===    ========c=========================a========      =====b==|
    7  |====== ==========c=====================a==========  ========b===|
    8  |=================c=====================a====================b===|
    9  |=================c========== ==========a====================b===|
   10  |=================c=====================a====================b===|
   11  |=================c=====================a====================b===|

Cycle 11, radio by radio
    a  |                             ==========a==========              |
    b  |=======                                           ==========b===|
    c  |       ==========c===========                                   |

Collisions: none

Share of airtime, as data that didn't collide
radio  drift  last cycle  while on  beacons  missed  collided
a          8       33.1%     17.4%        9       0         0
b          3       33.1%     15.9%       10       0         0
c          8       33.0%     18.9%        9       0         0
END

# Writes the file layout. The arguments are the number of visitors, the cycles from one to the next
# and the gateway's options.
write_visitors() {
  printf 'radio g %s\nradio a\nlink g a\n' "$3" > layout
  for i in $(seq 0 $(($1 - 1))); do
    echo "radio v$i wakes=$((20 + $2 * i)) leaves=$((24 + $2 * i))"
    echo "link g a v$i"
  done >> layout
}

# Visitors that leave before they're heard don't move it.
write_visitors 12 5 'place=steady drift=0'
expect_report --cycles 100 --every 10 --all-collisions <<'END'
14 radios, 25 links, 100 cycles, seed 1
A cycle is 1000000 ticks, a beacon 2000 and a guard 384.

Turns: a letter is a beacon, * several beacons, = data and ! a collision
cycle                                                                      lost
    0  |                                                                |
   10  |=============b=============== ================a=================|
   20  |==============b===============================a=================|
   30  |              b                               a=================|     4
   40  |              b                               a                 |     5
   50  |              b                               a                 |     4
   60  |              b=============== ===============a=============== =|     4
   70  |              b                               a=================|     4
   80  |              b===============================a=================|     4
   90  |==============b===============================a=================|
   99  |==============b===============================a=================|

Cycle 99, radio by radio
    g  |                               ===============a================ |
    a  |==============b================                                =|
   v0  |                                                                |
   v1  |                                                                |
   v2  |                                                                |
   v3  |                                                                |
   v4  |                                                                |
   v5  |                                                                |
   v6  |                                                                |
   v7  |                                                                |
   v8  |                                                                |
   v9  |                                                                |
  v10  |                                                                |
  v11  |                                                                |

Collisions: 25 lost, the last in cycle 78
  23.478866  g's data was lost at a to v0's beacon
  23.517715  v0's beacon was lost at g to g's data
  28.229433  a's data was lost at g to v1's beacon
  28.413107  v1's beacon was lost at g to a's data
  32.979305  a's data was lost at g to v2's beacon
  33.029509  v2's beacon was lost at g to a's data
  38.729484  g's data was lost at a to v3's beacon
  38.977759  v3's beacon was lost at g to g's data
  38.978803  a's data was lost at g to v3's beacon
  42.979082  a's data was lost at g to v4's beacon
  43.035900  v4's beacon was lost at g to a's data
  48.729484  g's data was lost at a to v5's beacon
  48.970396  v5's beacon was lost at g to g's data
  53.729484  g's data was lost at a to v6's beacon
  53.865766  v6's beacon was lost at g to g's data
  57.978651  a's data was lost at g to v7's beacon
  58.021965  v7's beacon was lost at g to a's data
  62.978607  a's data was lost at g to v8's beacon
  63.031761  v8's beacon was lost at g to a's data
  68.478709  g's data was lost at a to v9's beacon
  68.480937  v9's beacon was lost at g to g's data
  73.978866  a's data was lost at g to v10's beacon
  73.987629  v10's beacon was lost at g to a's data
  77.981093  a's data was lost at g to v11's beacon
  78.070948  v11's beacon was lost at g to a's data

Share of airtime, as data that didn't collide
radio  drift  last cycle  while on  beacons  missed  collided
g          0       49.7%     33.6%       97       0         5
a          1       49.7%     32.5%       96       0         8
v0        -4        0.0%      0.0%        1       0         1
v1       -15        0.0%      0.0%        1       0         1
v2        -5        0.0%      0.0%        1       0         1
v3         2        0.0%      0.0%        1       0         1
v4        19        0.0%      0.0%        1       0         1
v5         7        0.0%      0.0%        1       0         1
v6        16        0.0%      0.0%        1       0         1
v7         0        0.0%      0.0%        1       0         1
v8       -18        0.0%      0.0%        1       0         1
v9         0        0.0%      0.0%        1       0         1
v10       -6        0.0%      0.0%        1       0         1
v11      -12        0.0%      0.0%        1       0         1
END

# Nor do more of them.
write_visitors 20 5 place=steady
expect_report --cycles 140 --every 20 --seed 5 --all-collisions <<'END'
22 radios, 41 links, 140 cycles, seed 5
A cycle is 1000000 ticks, a beacon 2000 and a guard 404.

Turns: a letter is a beacon, * several beacons, = data and ! a collision
cycle                                                                      lost
    0  |                                                                |
   20  |======================b===============================a=========|
   40  |                      b                               a=========|     8
   60  |                      b                               a=========|     8
   80  |                      b                               a=========|     8
  100  |                      b                               a=========|     8
  120  |                      b                               a         |     8
  139  |======================b===============================a=========|

Cycle 139, radio by radio
    g  |=======                                ===============a=========|
    a  |       ===============b================                         |
   v0  |                                                                |
   v1  |                                                                |
   v2  |                                                                |
   v3  |                                                                |
   v4  |                                                                |
   v5  |                                                                |
   v6  |                                                                |
   v7  |                                                                |
   v8  |                                                                |
   v9  |                                                                |
  v10  |                                                                |
  v11  |                                                                |
  v12  |                                                                |
  v13  |                                                                |
  v14  |                                                                |
  v15  |                                                                |
  v16  |                                                                |
  v17  |                                                                |
  v18  |                                                                |
  v19  |                                                                |

Collisions: 40 lost, the last in cycle 118
  23.608363  g's data was lost at a to v0's beacon
  23.708018  v0's beacon was lost at g to g's data
  28.608277  g's data was lost at a to v1's beacon
  28.725818  v1's beacon was lost at g to g's data
  33.358830  a's data was lost at g to v2's beacon
  33.512436  v2's beacon was lost at g to a's data
  38.359145  a's data was lost at g to v3's beacon
  38.531775  v3's beacon was lost at g to a's data
  43.108628  a's data was lost at g to v4's beacon
  43.167644  v4's beacon was lost at g to a's data
  48.109339  a's data was lost at g to v5's beacon
  48.126493  v5's beacon was lost at g to a's data
  52.859235  g's data was lost at a to v6's beacon
  53.059240  v6's beacon was lost at g to g's data
  58.608810  g's data was lost at a to v7's beacon
  58.693371  v7's beacon was lost at g to g's data
  63.608485  g's data was lost at a to v8's beacon
  63.681541  v8's beacon was lost at g to g's data
  67.859370  g's data was lost at a to v9's beacon
  68.042504  v9's beacon was lost at g to g's data
  73.359502  a's data was lost at g to v10's beacon
  73.583826  v10's beacon was lost at g to a's data
  78.359544  a's data was lost at g to v11's beacon
  78.497357  v11's beacon was lost at g to a's data
  82.859505  g's data was lost at a to v12's beacon
  83.021641  v12's beacon was lost at g to g's data
  87.859550  g's data was lost at a to v13's beacon
  88.040351  v13's beacon was lost at g to g's data
  93.359442  a's data was lost at g to v14's beacon
  93.517292  v14's beacon was lost at g to a's data
  98.609401  g's data was lost at a to v15's beacon
  98.659719  v15's beacon was lost at g to g's data
  103.359688  a's data was lost at g to v16's beacon
  103.556129  v16's beacon was lost at g to a's data
  107.859730  g's data was lost at a to v17's beacon
  108.038571  v17's beacon was lost at g to g's data
  113.359756  a's data was lost at g to v18's beacon
  113.487459  v18's beacon was lost at g to a's data
  118.859829  g's data was lost at a to v19's beacon
  118.991582  v19's beacon was lost at g to g's data

Share of airtime, as data that didn't collide
radio  drift  last cycle  while on  beacons  missed  collided
g         -9       49.7%     31.4%      137       0        11
a          6       49.7%     31.6%      136       0         9
v0         1        0.0%      0.0%        1       0         1
v1         0        0.0%      0.0%        1       0         1
v2        -6        0.0%      0.0%        1       0         1
v3        20        0.0%      0.0%        1       0         1
v4        -6        0.0%      0.0%        1       0         1
v5         3        0.0%      0.0%        1       0         1
v6         7        0.0%      0.0%        1       0         1
v7        -1        0.0%      0.0%        1       0         1
v8        -7        0.0%      0.0%        1       0         1
v9       -18        0.0%      0.0%        1       0         1
v10        5        0.0%      0.0%        1       0         1
v11      -13        0.0%      0.0%        1       0         1
v12        2        0.0%      0.0%        1       0         1
v13        7        0.0%      0.0%        1       0         1
v14       11        0.0%      0.0%        1       0         1
v15        3        0.0%      0.0%        1       0         1
v16       -5        0.0%      0.0%        1       0         1
v17       -9        0.0%      0.0%        1       0         1
v18       -7        0.0%      0.0%        1       0         1
v19       -2        0.0%      0.0%        1       0         1
END

# Nor do ones that come after a long calm.
write_visitors 12 15 place=steady
expect_report --cycles 220 --every 20 --all-collisions <<'END'
14 radios, 25 links, 220 cycles, seed 1
A cycle is 1000000 ticks, a beacon 2000 and a guard 384.

Turns: a letter is a beacon, * several beacons, = data and ! a collision
cycle                                                                      lost
    0  |                                                                |
   20  |================b===============================a===============|
   40  |                b===============================a===============|     4
   60  |================b===============================a===============|     2
   80  |================b===============================a===============|     2
  100  |               b                                a===============|     4
  120  |================b===============================a===============|     2
  140  |================b===============================a===============|     2
  160  |               b                               a================|     4
  180  |===============b===============================a================|     2
  200  |===============b===============================a================|     2
  219  |===============b===============================a================|

Cycle 219, radio by radio
    g  |                                ===============a================|
    a  |===============b================                                |
   v0  |                                                                |
   v1  |                                                                |
   v2  |                                                                |
   v3  |                                                                |
   v4  |                                                                |
   v5  |                                                                |
   v6  |                                                                |
   v7  |                                                                |
   v8  |                                                                |
   v9  |                                                                |
  v10  |                                                                |
  v11  |                                                                |

Collisions: 24 lost, the last in cycle 188
  23.002472  a's data was lost at g to v0's beacon
  23.056176  v0's beacon was lost at g to a's data
  38.002355  a's data was lost at g to v1's beacon
  38.019919  v1's beacon was lost at g to a's data
  53.252849  a's data was lost at g to v2's beacon
  53.448365  v2's beacon was lost at g to a's data
  68.752711  g's data was lost at a to v3's beacon
  68.976526  v3's beacon was lost at g to g's data
  83.252608  a's data was lost at g to v4's beacon
  83.428927  v4's beacon was lost at g to a's data
  98.501866  g's data was lost at a to v5's beacon
  98.586554  v5's beacon was lost at g to g's data
  113.252368  a's data was lost at g to v6's beacon
  113.423222  v6's beacon was lost at g to a's data
  128.001635  a's data was lost at g to v7's beacon
  128.025699  v7's beacon was lost at g to a's data
  143.001514  a's data was lost at g to v8's beacon
  143.026164  v8's beacon was lost at g to a's data
  158.501386  g's data was lost at a to v9's beacon
  158.622392  v9's beacon was lost at g to g's data
  173.001276  a's data was lost at g to v10's beacon
  173.095205  v10's beacon was lost at g to a's data
  188.501147  g's data was lost at a to v11's beacon
  188.598345  v11's beacon was lost at g to g's data

Share of airtime, as data that didn't collide
radio  drift  last cycle  while on  beacons  missed  collided
g          8       49.7%     42.5%      217       0         4
a          3       49.7%     42.1%      217       0         8
v0         8        0.0%      0.0%        1       0         1
v1       -18        0.0%      0.0%        1       0         1
v2        15        0.0%      0.0%        1       0         1
v3        18        0.0%      0.0%        1       0         1
v4        18        0.0%      0.0%        1       0         1
v5         4        0.0%      0.0%        1       0         1
v6       -17        0.0%      0.0%        1       0         1
v7       -19        0.0%      0.0%        1       0         1
v8        -2        0.0%      0.0%        1       0         1
v9         5        0.0%      0.0%        1       0         1
v10       -4        0.0%      0.0%        1       0         1
v11       -5        0.0%      0.0%        1       0         1
END
