#!/bin/sh
# Checks the built program's whole report for layouts that give a place.
set -eu

# Runs the program on the file layout, and compares its report with standard input.
expect_report() {
  "$PROGRAM" - "$@" < layout > out
  diff - out
}

# Free radios spread out around a steady one.
cat > layout <<'END'
radio gateway place=steady
radio a
radio b wakes=1
link gateway a b
END
expect_report --cycles 24 <<'END'
3 radios, 3 links, 24 cycles, seed 1
A cycle is 1000000 ticks, a beacon 2000 and a guard 164.

Turns: a letter is a beacon, * several beacons, = data and ! a collision
cycle                                                                      lost
    0  |                                                                |
    1  |                                                                |
    2  |                                                                |
    3  | a                                              g               |
    4  |a              b                                g               |
    5  |a=======       b                                g===============|
    6  |a=======       b                ================g==============a|
    7  |========       b================================g==============a|
    8  |========  =========b============  ==============g======= =======|
    9  |a=========  ==========b=========== =============g===============|
   10  |==a========= ==========b=========== ============g======== ======|
   11  |==a========== ==========b=======================g===============|
   12  |===a=====================b========== ===========g===============|
   13  |====a========= ==========b======================g===============|
   14  |====a====================b======================g===============|
   15  |====a========== ==========b=====================g========= =====|
   16  |====a=====================b=====================g===============|
   17  |=====a====================b=====================g===============|
   18  |=====a====================b=====================g===============|
   19  |=====a====================b=====================g===============|
   20  |=====a====================b=====================g===============|
   21  |=====a====================b=====================g===============|
   22  |=====a====================b=====================g===============|
   23  |=====a====================b=====================g===============|

Cycle 23, radio by radio
gateway  |                                     ===========g==========     |
      a  |=====a==========                                           =====|
      b  |                ==========b==========                           |

Collisions: none

Share of airtime, as data that didn't collide
radio    drift  last cycle  while on  beacons  missed  collided
gateway      8       33.1%     25.7%       21       0         0
a            3       33.0%     23.6%       21       0         0
b            8       33.1%     24.5%       20       0         0
END

# A steady radio of weight 0 keeps hidden rivals apart as their weights change.
cat > layout <<'END'
radio gateway place=steady weight=0
radio cam weight=3
radio temp
chain cam gateway temp
change cam weight=1 at=30
END
expect_report --cycles 60 --every 4 --seed 4 <<'END'
3 radios, 2 links, 60 cycles, seed 4
A cycle is 1000000 ticks, a beacon 2000 and a guard 224.

Turns: a letter is a beacon, * several beacons, = data and ! a collision
cycle                                                                      lost
    0  |                                                                |
    4  |c                     t              g                          |
    8  |============================t========g======================c===|
   12  |============================t========g=======================c==|
   16  |=============================t=======g=======================c==|
   20  |=============================t=======g=======================c==|
   24  |=============================t=======g=======================c==|
   28  |=============================t=======g=======================c==|
   32  |=============        ========t=======g        ===============c==|
   36  |========    ===========t=============g   ===============c=======|
   40  |======= ==============t==============g ===============c=========|
   44  |=====================t===============g===============c==========|
   48  |=====================t===============g===============c==========|
   52  |=====================t===============g===============c==========|
   56  |=====================t===============g===============c==========|
   59  |=====================t===============g===============c==========|

Cycle 59, radio by radio
gateway  |                                     g                          |
    cam  |======                                ===============c==========|
   temp  |      ===============t===============                           |

Collisions: none

Share of airtime, as data that didn't collide
radio    drift  last cycle  while on  beacons  missed  collided  weight    due
gateway    -10        0.0%      0.0%       57       0         0       0   0.0%
cam         -2       49.6%     55.5%       58       0         0       1  49.6%
temp       -11       49.6%     32.2%       57       0         0       1  49.6%
END

# It stays put through a departure, a change of weight and a missed beacon.
cat > layout <<'END'
radio a
radio b leaves=12.5
radio c
radio gateway place=steady weight=2
chain a gateway b
link gateway c
change c weight=3 at=30
miss gateway c at=30
END
expect_report --cycles 48 --every 2 --seed 20 <<'END'
4 radios, 3 links, 48 cycles, seed 20
A cycle is 1000000 ticks, a beacon 2000 and a guard 404.

Turns: a letter is a beacon, * several beacons, = data and ! a collision
cycle                                                                      lost
    0  |                                                                |
    2  |                                                                |
    4  |              c        a                           b      g     |
    6  |============c=====   =======a======  =======b===      ====g=====|
    8  |=============c==============a======  ====b===== ==========g=====|
   10  |==============c============a====== =====b===== ===========g=====|
   12  |=============c=============a======            ============g=====|
   14  |=============c====== =====a======             ============g=====|
   16  |=============c====== =====a======             ============g=====|
   18  |=============c============a======             ============g=====|
   20  |=============c============a======             ===========g======|
   22  |======= ======c====== ========a==========================g======|
   24  |======== ======c======= =======a=========================g======|
   26  |================c======= =======a======== ===============g======|
   28  |=================c===============a=======================g======|
   30  |=================c======= =======a=======================g======|
   32  |===       ======c================a======== ==============g======|
   34  |================c=============== =====a====== ===========g======|
   36  |==================c============== =====a=================g======|
   38  |===================c====================a================g======|
   40  |===================c=============== =====a===============g======|
   42  |==== ===============c====================a===============g======|
   44  |====================c====================a===============g======|
   46  |====================c====================a===============g======|
   47  |====================c=============== ====a===============g======|

Cycle 47, radio by radio
      a  |                                     ====a=====                 |
      b  |                                                                |
      c  |     ===============c===============                            |
gateway  |=====                                          ==========g======|

Collisions: none

Share of airtime, as data that didn't collide
radio    drift  last cycle  while on  beacons  missed  collided  weight    due
a            9       16.6%     18.5%       45       0         0       1  16.5%
b            1        0.0%      7.7%        9       0         0       1   0.0%
c          -11       49.4%     26.7%       45       1         0       3  49.6%
gateway     20       33.0%     34.1%       45       0         0       2  33.1%
END

# It holds its place by its own clock, and the others follow its drift.
cat > layout <<'END'
radio gateway place=steady drift=100
radio a b drift=-20
link gateway a b
END
expect_report --cycles 5000 --every 500 --seed 3 <<'END'
3 radios, 3 links, 5,000 cycles, seed 3
A cycle is 1000000 ticks, a beacon 2000 and a guard 2004.

Turns: a letter is a beacon, * several beacons, = data and ! a collision
cycle                                                                      lost
    0  |                                                                |
  500  |==============b=====================a====================g======|
 1000  |===========b========== ==========a====================g=========|
 1500  |========b====================a========== ==========g============|
 2000  |=====b====================a========== =========g================|
 2500  |==b====================a====================g========== ========|
 3000  |====================a====================g====================b=|
 3500  |====== ==========a====================g====================b====|
 4000  |=============a========== ==========g====================b=======|
 4500  |==========a========== =========g=====================b==========|
 4999  |=======a====================g========== ==========b=============|

Cycle 4999, radio by radio
gateway  |                  ==========g==========                         |
      a  |=======a==========                                           ===|
      b  |                                        ==========b==========   |

Collisions: none

Share of airtime, as data that didn't collide
radio    drift  last cycle  while on  beacons  missed  collided
gateway    100       32.7%     32.7%     4997       0         0
a          -20       32.7%     32.7%     4997       0         0
b          -20       32.7%     32.7%     4998       0         0
END

# It moves by chance until it knows of a neighbor.
cat > layout <<'END'
radio gateway place=steady start=eager
radio a wakes=4
link gateway a
END
expect_report --cycles 18 <<'END'
2 radios, 1 link, 18 cycles, seed 1
A cycle is 1000000 ticks, a beacon 2000 and a guard 164.

Turns: a letter is a beacon, * several beacons, = data and ! a collision
cycle                                                                      lost
    0  |g                                                       g       |
    1  |                                                                |
    2  |  g                                                             |
    3  |               g                                                |
    4  |  g                                                             |
    5  |  g                                                             |
    6  |             g                                                  |
    7  |g               a                                               |
    8  |          g     a                                               |
    9  |          g===  a   ============================================|
   10  |==========g===      =========a================      ============|
   11  |==========g=========   ============a================   =========|
   12  |==========g============  ==============a===============  =======|
   13  |==========g=============================a=======================|
   14  |==========g============== ===============a=============== ======|
   15  |==========g==============================a======================|
   16  |==========g==============================a======================|
   17  |==========g===============================a=====================|

Cycle 17, radio by radio
gateway  |==========g===============                                ======|
      a  |                          ================a===============      |

Collisions: none

Share of airtime, as data that didn't collide
radio    drift  last cycle  while on  beacons  missed  collided
gateway      8       49.7%     22.9%       18       0         0
a            3       49.7%     29.9%       11       0         0
END

# A free radio is the same as one that gives no place.
cat > layout <<'END'
radio a b place=free
radio c
chain a b c
END
expect_report --cycles 12 <<'END'
3 radios, 2 links, 12 cycles, seed 1
A cycle is 1000000 ticks, a beacon 2000 and a guard 164.

Turns: a letter is a beacon, * several beacons, = data and ! a collision
cycle                                                                      lost
    0  |                                                                |
    1  |                                                                |
    2  |                                                                |
    3  | b     c                                        a               |
    4  |b      c                                        a               |
    5  |b==    c====================                    a===    =====b==|
    6  |===    ========c=========================a========      =====b==|
    7  |====== ==========c=====================a==========  ========b===|
    8  |=================c=====================a====================b===|
    9  |=================c========== ==========a====================b===|
   10  |=================c=====================a====================b===|
   11  |=================c=====================a====================b===|

Cycle 11, radio by radio
    a  |                             ==========a==========              |
    b  |=======                                           ==========b===|
    c  |       ==========c===========                                   |

Collisions: none

Share of airtime, as data that didn't collide
radio  drift  last cycle  while on  beacons  missed  collided
a          8       33.1%     17.4%        9       0         0
b          3       33.1%     15.9%       10       0         0
c          8       33.0%     18.9%        9       0         0
END
