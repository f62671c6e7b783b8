10 radios, 45 links, 3,000 cycles, seed 1
A cycle is 1000000 ticks, a beacon 2000 and a guard 384.

Turns: a letter is a beacon, * several beacons, = data and ! a collision
cycle                                                                      lost
    0  |                                                                |
  500  |=====b==============***h==============a==============f==========|
 1000  |=====b==============***h==============a==============f==========|
 1500  |=====b==============***h==============a==============f==========|
 2000  |=====b==============d**h==============a==============f==========|
 2500  |=====b==============d**h==============a===============f=========|
 2999  |=====b==============d**h==============a===============f=========|

Cycle 2999, radio by radio
    g  |                        ==============a===============          |
  cam  |=====b==============                                  ==========|
   s1  |                     c                                          |
   s2  |                    d                                           |
   s3  |                      e                                         |
   s4  |                                                      f         |
   s5  |                      g                                         |
   s6  |                       h                                        |
   s7  |                      i                                         |
   s8  |                     j                                          |

Collisions: none

Share of airtime, as data that didn't collide
radio  drift  last cycle  while on  beacons  missed  collided  weight    due
g          8       46.7%     46.6%     2997       0         0     100  46.7%
cam        3       46.7%     46.5%     2997       0         0     100  46.7%
s1         8        0.5%      0.5%     2997       0         0       1   0.5%
s2       -18        0.5%      0.5%     2997       0         0       1   0.5%
s3        15        0.5%      0.5%     2997       0         0       1   0.5%
s4        18        0.5%      0.5%     2997       0         0       1   0.5%
s5        18        0.5%      0.5%     2997       0         0       1   0.5%
s6         4        0.5%      0.5%     2997       0         0       1   0.5%
s7       -17        0.5%      0.5%     2997       0         0       1   0.5%
s8       -19        0.5%      0.5%     2997       0         0       1   0.5%
