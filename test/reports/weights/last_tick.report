7 radios, 6 links, 2 cycles, seed 1
A cycle is 1000000 ticks, a beacon 2000 and a guard 500.

Turns: a letter is a beacon, * several beacons, = data and ! a collision
cycle                                                                      lost
    0  |                                                                |
    1  |                                                                |

Cycle 1, radio by radio
    a  |                                                                |
    b  |                                                                |
    c  |                                                                |
    d  |                                                                |
    e  |                                                                |
    f  |                                                                |
    g  |                                                                |

Collisions: none

Share of airtime, as data that didn't collide
radio  drift  last cycle  while on  beacons  missed  collided  weight    due
a          0        0.0%      0.0%        0       0         0       6  74.3%
b          0        0.0%      0.0%        0       0         0       0   0.0%
c          0        0.0%      0.0%        0       0         0       2  18.0%
d          0        0.0%      0.0%        0       0         0       3  59.5%
e          0        0.0%      0.0%        0       0         0     100   0.0%
f          0        0.0%      0.0%        0       0         0       2   0.0%
g          0        0.0%  never on        0       0         0       2   0.0%
