4 radios, 3 links, 14 cycles, seed 1
A cycle is 1000000 ticks, a beacon 2000 and a guard 364.

Turns: a letter is a beacon, * several beacons, = data and ! a collision
cycle                                                                      lost
    0  |!                                                       *    !  |     6
    1  |                                                   c       b    |
    2  |  a   d                                                  c      |
    3  |b a                  d                                   c      |
    4  |b a     =============d==================                 c   ==b|
    5  |=       =======a=========d============  ==========c=====     ===|
    6  |b=======   =========a====d==========    =======c========  ======|
    7  |=b========= ==========a=d==========   ========c========= =======|
    8  |=b========== ==========ad========== =========c==================|
    9  |==b========= ==========ad====================c==================|
   10  |==b====================*=====================c==================|
   11  |==b====================*=====================c==================|
   12  |==b====================*=====================c==================|
   13  |==b====================*=====================c==================|

Cycle 13, radio by radio
    a  |             ==========a===========                             |
    b  |==b==========                                           ========|
    c  |                                   ==========c==========        |
    d  |             ==========d===========                             |

Collisions: 6 lost, the last in cycle 0
  0.000000  a's beacon was lost at b to b's beacon
  0.000000  b's beacon was lost at a to a's beacon
  0.000000  c's beacon was lost at b to a's beacon
  0.000000  d's beacon was lost at c to b's beacon
  0.959698  d's beacon was lost at c to b's beacon
  0.960222  b's beacon was lost at c to d's beacon

Share of airtime, as data that didn't collide
radio  drift  last cycle  while on  beacons  missed  collided  weight    due
a          8       33.1%     25.3%       14       0         1       5  33.1%
b          3       33.0%     18.0%       14       0         2       5  24.7%
c          8       33.0%     19.3%       15       1         1       5  24.7%
d        -18       33.1%     24.3%       14       0         2       5  33.1%
