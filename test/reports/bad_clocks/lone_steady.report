10 radios, 45 links, 5,000 cycles, seed 1
A cycle is 1000000 ticks, a beacon 2000 and a guard 1004.

Turns: a letter is a beacon, * several beacons, = data and ! a collision
cycle                                                                      lost
    0  |                                                                |
 1000  |b=============================g***f=============================|
 2000  |===========================****f=============================b==|
 3000  |========================***cf=============================b=====|
 4000  |====================g****=============================b=========|
 4999  |=================g****=============================b============|

Cycle 4999, radio by radio
    g  |                    a                                           |
  cam  |=================     =============================b============|
   s1  |                     c                                          |
   s2  |                  d                                             |
   s3  |                   e                                            |
   s4  |                     f                                          |
   s5  |                 g                                              |
   s6  |                   h                                            |
   s7  |                  i                                             |
   s8  |                    j                                           |

Collisions: none

Share of airtime, as data that didn't collide
radio  drift  last cycle  while on  beacons  missed  collided  weight    due
g         50        0.6%      0.7%     4997       0         0       1   1.0%
cam      -50       92.4%     92.0%     4997       0         0     100  95.0%
s1       -50        0.0%      0.0%     4997       0         0       0   0.0%
s2       -50        0.0%      0.0%     4997       0         0       0   0.0%
s3       -50        0.0%      0.0%     4997       0         0       0   0.0%
s4       -50        0.0%      0.0%     4997       0         0       0   0.0%
s5       -50        0.0%      0.0%     4996       0         0       0   0.0%
s6       -50        0.0%      0.0%     4997       0         0       0   0.0%
s7       -50        0.0%      0.0%     4996       0         0       0   0.0%
s8       -50        0.0%      0.0%     4997       0         0       0   0.0%
