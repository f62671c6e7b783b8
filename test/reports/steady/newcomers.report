10 radios, 17 links, 64 cycles, seed 10
A cycle is 1000000 ticks, a beacon 2000 and a guard 364.

Turns: a letter is a beacon, * several beacons, = data and ! a collision
cycle                                                                      lost
    0  |                                                                |
    8  |a================ ===============b==============================|
   16  |a===============================b===============================|
   24  |a  d           c                       b                        |     4
   32  |!           d           c            b           f      e   g   |     6
   40  |a i     ====d===== ===c====   =h====  =b======f=====g== ==e== ==|     5
   48  |a===i= =j== ==d=== ===c=======h======b=== ===f== ==g======e=====|     3
   56  |a====i====j=====d======c======h======b======f======g=====e======|
   63  |a====i=====j== ==d=====c======h======b======f=====g======e======|

Cycle 63, radio by radio
    g  |a==                                                          ===|
    a  |                                  ===b===                       |
   s0  |                     ==c===                                     |
   s1  |               ==d===                                           |
   s2  |                                                      ===e===   |
   s3  |                                         ===f===                |
   s4  |                                                ==g===          |
   s5  |                           ===h===                              |
   s6  |   ==i===                                                       |
   s7  |         ==j==                                                  |

Collisions: 18 lost, the last in cycle 43
  19.756483  g's data was lost at a to s0's beacon
  20.000000  s0's beacon was lost at g to g's data
  22.786581  g's data was lost at a to s1's beacon
  23.000000  s1's beacon was lost at g to g's data
  25.817112  g's data was lost at a to s2's beacon
  26.000000  s2's beacon was lost at g to g's data
  28.922286  g's data was lost at a to s3's beacon
  29.000000  s3's beacon was lost at g to g's data
  31.935777  g's data was lost at a to s4's beacon
  32.000000  s4's beacon was lost at g to g's data
  34.954292  g's data was lost at a to s5's beacon
  35.000000  s5's beacon was lost at g to g's data
  36.565783  s5's beacon was lost at g to a's beacon
  36.566470  a's beacon was lost at g to s5's beacon
  40.961659  g's data was lost at a to s7's beacon
  41.000000  s7's beacon was lost at g to g's data
  43.115445  s1's data was lost at g to s7's beacon
  43.121167  s7's beacon was lost at g to s1's data

Share of airtime, as data that didn't collide
radio  drift  last cycle  while on  beacons  missed  collided
g          0        9.2%     13.9%       61       0         7
a         -4       10.4%     16.4%       61       0         1
s0       -18        9.8%      7.4%       44       0         1
s1       -10        9.2%      6.1%       41       0         2
s2       -14       10.1%      6.0%       39       0         1
s3         7       10.3%      6.6%       36       0         1
s4       -15       10.2%      6.7%       33       0         1
s5         2       10.2%      7.9%       30       0         2
s6         1        8.3%      4.9%       26       0         0
s7        18        8.7%      6.3%       23       0         2
