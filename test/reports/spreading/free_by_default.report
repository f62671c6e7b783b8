3 radios, 2 links, 12 cycles, seed 1
A cycle is 1000000 ticks, a beacon 2000 and a guard 164.

Turns: a letter is a beacon, * several beacons, = data and ! a collision
cycle                                                                      lost
    0  |                                                                |
    1  |                                                                |
    2  |                                                                |
    3  | b     c                                        a               |
    4  |b      c                                        a               |
    5  |b==    c====================                    a===    =====b==|
    6  |===    ========c=========================a========      =====b==|
    7  |====== ==========c=====================a==========  ========b===|
    8  |=================c=====================a====================b===|
    9  |=================c========== ==========a====================b===|
   10  |=================c=====================a====================b===|
   11  |=================c=====================a====================b===|

Cycle 11, radio by radio
    a  |                             ==========a==========              |
    b  |=======                                           ==========b===|
    c  |       ==========c===========                                   |

Collisions: none

Share of airtime, as data that didn't collide
radio  drift  last cycle  while on  beacons  missed  collided
a          8       33.1%     17.4%        9       0         0
b          3       33.1%     15.9%       10       0         0
c          8       33.0%     18.9%        9       0         0
