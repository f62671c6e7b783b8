6 radios, 15 links, 1,000 cycles, seed 2438
A cycle is 1000000 ticks, a beacon 2000 and a guard 20004.

Turns: a letter is a beacon, * several beacons, = data and ! a collision
cycle                                                                      lost
    0  |c                                               c               |
  100  |==f==   ==e==  ==a==   =b============   ============c=   ==d==  |
  200  |   f=   e=   a=  =b==================   ==================c=  =d|
  300  |=  =f   =e   a=  =b==================   ===================c   d|
  400  |=   f=  =e   =a   b===================   ==================c=  d|
  500  |d   f=   e=  =a   b===================   ==================c=  =|
  600  |d=  =f   =e   a=  b===================   ===================c   |
  700  |d=   f=  =e   a=   b===================  ===================c   |
  800  |=d   f=   e=  =a   b===================   ==================c=  |
  900  | d   f=   e=   a   b===================   ===================c  |
  999  | d=  =f   =e   a=  =b==================   ===================c  |

Cycle 999, radio by radio
    a  |               a=                                               |
    b  |                   =b==================                         |
    c  |                                          ===================c  |
    d  | d=                                                             |
    e  |          =e                                                    |
    f  |     =f                                                         |

Collisions: none

Share of airtime, as data that didn't collide
radio  drift  last cycle  while on  beacons  missed  collided
a      -1000        2.6%      3.1%      997       0         0
b       1000       31.1%     29.2%      997       0         0
c      -1000       31.1%     29.4%     1001       0         0
d       1000        2.6%      3.5%      997       0         0
e      -1000        2.8%      3.4%      997       0         0
f       1000        2.9%      3.7%      997       0         0
