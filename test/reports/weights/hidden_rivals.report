4 radios, 2 links, 100,000 cycles, seed 33
A cycle is 1000000 ticks, a beacon 2000 and a guard 9700.

Turns: a letter is a beacon, * several beacons, = data and ! a collision
cycle                                                                      lost
    0  |                                                                |
99999  |                                                                |

Cycle 99999, radio by radio
    z  |                                                                |

Collisions: none

Share of airtime, as data that didn't collide
radio  drift  last cycle  while on  beacons  missed  collided  weight    due
a          0       41.6%     41.6%    99997       0         0       4  41.6%
gw         0       20.8%     20.8%    99997       0         0       2  20.8%
b          0       31.2%     31.2%    99997       0         0       3  31.2%
z          0        0.0%  never on        0       0         0       1   0.0%
