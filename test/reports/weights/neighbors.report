3 radios, 1 link, 100,000 cycles, seed 119
A cycle is 1000000 ticks, a beacon 2000 and a guard 4.

Turns: a letter is a beacon, * several beacons, = data and ! a collision
cycle                                                                      lost
    0  |                                                                |
99999  |                                                                |

Cycle 99999, radio by radio
    z  |                                                                |

Collisions: none

Share of airtime, as data that didn't collide
radio  drift  last cycle  while on  beacons  missed  collided  weight    due
cam        0       74.7%     74.7%    99997       0         0       3  74.7%
temp       0       24.9%     24.9%    99997       0         0       1  24.9%
z          0        0.0%  never on        0       0         0       1   0.0%
