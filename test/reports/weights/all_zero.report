3 radios, 1 link, 40 cycles, seed 14
A cycle is 1000000 ticks, a beacon 2000 and a guard 4.

Turns: a letter is a beacon, * several beacons, = data and ! a collision
cycle                                                                      lost
    0  |                                                                |
   39  |                                                                |

Cycle 39, radio by radio
    z  |                                                                |

Collisions: none

Share of airtime, as data that didn't collide
radio  drift  last cycle  while on  beacons  missed  collided  weight   due
a          0        0.0%      0.0%       37       0         0       0  0.0%
b          0        0.0%      0.0%       37       0         0       0  0.0%
z          0        0.0%  never on        0       0         0       1  0.0%
