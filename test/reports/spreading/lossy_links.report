4 radios, 4 links, 48 cycles, seed 2
A cycle is 1000000 ticks, a beacon 2000 and a guard 228.

Turns: a letter is a beacon, * several beacons, = data and ! a collision
cycle                                                                      lost
    0  |                                                                |
    4  |             b                                  d   a  c        |
    8  |===   =========b==========     ===d=======     ==a===    =====c=|
   12  |c======= =======b===============d======== ======a===============|
   16  |c===============b===============d===============a===============|
   20  |c===============b===============         =======a===============|
   24  |c===============b========                =======a===============|
   28  |=c=======   ==========b===========       ===a==========   ======|
   32  |==c====================b=====================a==================|
   36  |==c====================b====================a===================|
   40  |==c====================b====================a===================|
   44  |==c====================b====================a===================|
   47  |==c====================b====================a===================|

Cycle 47, radio by radio
    a  |                                  ==========a===========        |
    b  |             ==========b==========                              |
    c  |==c==========                                           ========|
    d  |                                                                |

Collisions: none

Share of airtime, as data that didn't collide
radio  drift  last cycle  while on  beacons  missed  collided
a        -16       33.1%     23.1%       45      10         0
b        -13       33.1%     25.4%       45      23         0
c          8       33.1%     23.7%       44      14         0
d          6        0.0%     16.1%       17       0         0
