#!/bin/sh
# Checks the built program's whole report for layouts with weights.
set -eu

# Runs the program on the file layout, and compares its report with standard input.
expect_report() {
  "$PROGRAM" - "$@" < layout > out
  diff - out
}

# With equal weights, only the two columns are new.
cat > layout <<'END'
radio a b c d weight=5 start=eager
chain a b c d
miss b c at=8
END
expect_report --cycles 14 <<'END'
4 radios, 3 links, 14 cycles, seed 1
A cycle is 1000000 ticks, a beacon 2000 and a guard 364.

Turns: a letter is a beacon, * several beacons, = data and ! a collision
cycle                                                                      lost
    0  |!                                                       *    !  |     6
    1  |                                                   c       b    |
    2  |  a   d                                                  c      |
    3  |b a                  d                                   c      |
    4  |b a     =============d==================                 c   ==b|
    5  |=       =======a=========d============  ==========c=====     ===|
    6  |b=======   =========a====d==========    =======c========  ======|
    7  |=b========= ==========a=d==========   ========c========= =======|
    8  |=b========== ==========ad========== =========c==================|
    9  |==b========= ==========ad====================c==================|
   10  |==b====================*=====================c==================|
   11  |==b====================*=====================c==================|
   12  |==b====================*=====================c==================|
   13  |==b====================*=====================c==================|

Cycle 13, radio by radio
    a  |             ==========a===========                             |
    b  |==b==========                                           ========|
    c  |                                   ==========c==========        |
    d  |             ==========d===========                             |

Collisions: 6 lost, the last in cycle 0
  0.000000  a's beacon was lost at b to b's beacon
  0.000000  b's beacon was lost at a to a's beacon
  0.000000  c's beacon was lost at b to a's beacon
  0.000000  d's beacon was lost at c to b's beacon
  0.959698  d's beacon was lost at c to b's beacon
  0.960222  b's beacon was lost at c to d's beacon

Share of airtime, as data that didn't collide
radio  drift  last cycle  while on  beacons  missed  collided  weight    due
a          8       33.1%     25.3%       14       0         1       5  33.1%
b          3       33.0%     18.0%       14       0         2       5  24.7%
c          8       33.0%     19.3%       15       1         1       5  24.7%
d        -18       33.1%     24.3%       14       0         2       5  33.1%
END

# Two neighbors share by weight.
cat > layout <<'END'
radio cam weight=3
radio temp
radio z wakes=200000
link cam temp
END
expect_report --cycles 100000 --every 100000 --drift 0 --seed 119 --near z <<'END'
3 radios, 1 link, 100,000 cycles, seed 119
A cycle is 1000000 ticks, a beacon 2000 and a guard 4.

Turns: a letter is a beacon, * several beacons, = data and ! a collision
cycle                                                                      lost
    0  |                                                                |
99999  |                                                                |

Cycle 99999, radio by radio
    z  |                                                                |

Collisions: none

Share of airtime, as data that didn't collide
radio  drift  last cycle  while on  beacons  missed  collided  weight    due
cam        0       74.7%     74.7%    99997       0         0       3  74.7%
temp       0       24.9%     24.9%    99997       0         0       1  24.9%
z          0        0.0%  never on        0       0         0       1   0.0%
END

# So do hidden rivals. Changes apply in order of time, and then of their lines.
cat > layout <<'END'
radio a gw b
radio z wakes=200000
chain a gw b
change a weight=9 at=60.5
change a at=60.5 weight=4
change a gw b weight=2 at=0
change b weight=3 at=60.5
END
expect_report --cycles 100000 --every 100000 --drift 0 --guard 9700 --seed 33 --near z <<'END'
4 radios, 2 links, 100,000 cycles, seed 33
A cycle is 1000000 ticks, a beacon 2000 and a guard 9700.

Turns: a letter is a beacon, * several beacons, = data and ! a collision
cycle                                                                      lost
    0  |                                                                |
99999  |                                                                |

Cycle 99999, radio by radio
    z  |                                                                |

Collisions: none

Share of airtime, as data that didn't collide
radio  drift  last cycle  while on  beacons  missed  collided  weight    due
a          0       41.6%     41.6%    99997       0         0       4  41.6%
gw         0       20.8%     20.8%    99997       0         0       2  20.8%
b          0       31.2%     31.2%    99997       0         0       3  31.2%
z          0        0.0%  never on        0       0         0       1   0.0%
END

# Radios that all have weight 0 send only beacons.
cat > layout <<'END'
radio a b weight=0
radio z wakes=200000
link a b
END
expect_report --cycles 40 --every 40 --drift 0 --seed 14 --near z <<'END'
3 radios, 1 link, 40 cycles, seed 14
A cycle is 1000000 ticks, a beacon 2000 and a guard 4.

Turns: a letter is a beacon, * several beacons, = data and ! a collision
cycle                                                                      lost
    0  |                                                                |
   39  |                                                                |

Cycle 39, radio by radio
    z  |                                                                |

Collisions: none

Share of airtime, as data that didn't collide
radio  drift  last cycle  while on  beacons  missed  collided  weight   due
a          0        0.0%      0.0%       37       0         0       0  0.0%
b          0        0.0%      0.0%       37       0         0       0  0.0%
z          0        0.0%  never on        0       0         0       1  0.0%
END

# The weight and the due are those of the run's last tick.
cat > layout <<'END'
radio a weight=6
radio b weight=0
radio c
radio d weight=3 leaves=2
radio e weight=100 leaves=1.5
radio f weight=2
radio g wakes=2
chain g a b c d e f
change c g weight=2 at=1.999999
change a weight=50 at=2
END
expect_report --cycles 2 --drift 0 --guard 500 <<'END'
7 radios, 6 links, 2 cycles, seed 1
A cycle is 1000000 ticks, a beacon 2000 and a guard 500.

Turns: a letter is a beacon, * several beacons, = data and ! a collision
cycle                                                                      lost
    0  |                                                                |
    1  |                                                                |

Cycle 1, radio by radio
    a  |                                                                |
    b  |                                                                |
    c  |                                                                |
    d  |                                                                |
    e  |                                                                |
    f  |                                                                |
    g  |                                                                |

Collisions: none

Share of airtime, as data that didn't collide
radio  drift  last cycle  while on  beacons  missed  collided  weight    due
a          0        0.0%      0.0%        0       0         0       6  74.3%
b          0        0.0%      0.0%        0       0         0       0   0.0%
c          0        0.0%      0.0%        0       0         0       2  18.0%
d          0        0.0%      0.0%        0       0         0       3  59.5%
e          0        0.0%      0.0%        0       0         0     100   0.0%
f          0        0.0%      0.0%        0       0         0       2   0.0%
g          0        0.0%  never on        0       0         0       2   0.0%
END

# With default clocks, light radios get their dues and no more.
cat > layout <<'END'
radio g cam weight=100
radio s1 s2 s3 s4 s5 s6 s7 s8
link g cam s1 s2 s3 s4 s5 s6 s7 s8
END
expect_report --cycles 3000 --every 500 <<'END'
10 radios, 45 links, 3,000 cycles, seed 1
A cycle is 1000000 ticks, a beacon 2000 and a guard 384.

Turns: a letter is a beacon, * several beacons, = data and ! a collision
cycle                                                                      lost
    0  |                                                                |
  500  |=====b==============***h==============a==============f==========|
 1000  |=====b==============***h==============a==============f==========|
 1500  |=====b==============***h==============a==============f==========|
 2000  |=====b==============d**h==============a==============f==========|
 2500  |=====b==============d**h==============a===============f=========|
 2999  |=====b==============d**h==============a===============f=========|

Cycle 2999, radio by radio
    g  |                        ==============a===============          |
  cam  |=====b==============                                  ==========|
   s1  |                     c                                          |
   s2  |                    d                                           |
   s3  |                      e                                         |
   s4  |                                                      f         |
   s5  |                      g                                         |
   s6  |                       h                                        |
   s7  |                      i                                         |
   s8  |                     j                                          |

Collisions: none

Share of airtime, as data that didn't collide
radio  drift  last cycle  while on  beacons  missed  collided  weight    due
g          8       46.7%     46.6%     2997       0         0     100  46.7%
cam        3       46.7%     46.5%     2997       0         0     100  46.7%
s1         8        0.5%      0.5%     2997       0         0       1   0.5%
s2       -18        0.5%      0.5%     2997       0         0       1   0.5%
s3        15        0.5%      0.5%     2997       0         0       1   0.5%
s4        18        0.5%      0.5%     2997       0         0       1   0.5%
s5        18        0.5%      0.5%     2997       0         0       1   0.5%
s6         4        0.5%      0.5%     2997       0         0       1   0.5%
s7       -17        0.5%      0.5%     2997       0         0       1   0.5%
s8       -19        0.5%      0.5%     2997       0         0       1   0.5%
END

# With equal weights, bad clocks cost only a longer guard.
cat > layout <<'END'
radio g cam
radio s1 s2 s3 s4 s5 s6 s7 s8
link g cam s1 s2 s3 s4 s5 s6 s7 s8
END
expect_report --drift 1000 --cycles 3000 --every 500 <<'END'
10 radios, 45 links, 3,000 cycles, seed 1
A cycle is 1000000 ticks, a beacon 2000 and a guard 18184.

Turns: a letter is a beacon, * several beacons, = data and ! a collision
cycle                                                                      lost
    0  |                                                                |
  500  |d==  ==j=   =c=   =i==  =g==  ==e=   =h==  =a==  ==f==  =b==   =|
 1000  |=   =j==  ==c=   =i=   =g==  =e==  ==h=   =a==  ==f=   =b==  ==d|
 1500  |   =j==  =c==  ==i=   =g=   =e==  =h==  ==a=   =f==  ==b==  ==d=|
 2000  | ==j=   =c=   =i==  =g==  ==e=   =h==  ==a=   =f==  ==b=   =d== |
 2500  |=j==  ==c=   =i=   =g==  =e==  ==h=   =a==  ==f=   =b==  ==d==  |
 2999  |j==  =c==  ==i=   =g=   =e==  ==h=   =a=   =f==  ==b==  ==d=   =|

Cycle 2999, radio by radio
    g  |                                     =a=                        |
  cam  |                                                 ==b==          |
   s1  |     =c==                                                       |
   s2  |                                                        ==d=    |
   s3  |                        =e==                                    |
   s4  |                                           =f==                 |
   s5  |                  =g=                                           |
   s6  |                              ==h=                              |
   s7  |           ==i=                                                 |
   s8  |j==                                                            =|

Collisions: none

Share of airtime, as data that didn't collide
radio  drift  last cycle  while on  beacons  missed  collided
g        406        6.0%      6.0%     2997       0         0
cam      148        6.3%      6.3%     2998       0         0
s1       395        5.8%      5.8%     2997       0         0
s2      -858        6.1%      6.1%     2998       0         0
s3       735        5.8%      5.8%     2997       0         0
s4       866        6.2%      6.2%     2997       0         0
s5       866        5.6%      5.6%     2997       0         0
s6       200        5.9%      5.9%     2997       0         0
s7      -840        5.6%      5.6%     2997       0         0
s8      -909        5.8%      5.8%     2997       0         0
END
