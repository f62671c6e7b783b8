14 radios, 25 links, 100 cycles, seed 1
A cycle is 1000000 ticks, a beacon 2000 and a guard 384.

Turns: a letter is a beacon, * several beacons, = data and ! a collision
cycle                                                                      lost
    0  |                                                                |
   10  |=============b=============== ================a=================|
   20  |==============b===============================a=================|
   30  |              b                               a=================|     4
   40  |              b                               a                 |     5
   50  |              b                               a                 |     4
   60  |              b=============== ===============a=============== =|     4
   70  |              b                               a=================|     4
   80  |              b===============================a=================|     4
   90  |==============b===============================a=================|
   99  |==============b===============================a=================|

Cycle 99, radio by radio
    g  |                               ===============a================ |
    a  |==============b================                                =|
   v0  |                                                                |
   v1  |                                                                |
   v2  |                                                                |
   v3  |                                                                |
   v4  |                                                                |
   v5  |                                                                |
   v6  |                                                                |
   v7  |                                                                |
   v8  |                                                                |
   v9  |                                                                |
  v10  |                                                                |
  v11  |                                                                |

Collisions: 25 lost, the last in cycle 78
  23.478866  g's data was lost at a to v0's beacon
  23.517715  v0's beacon was lost at g to g's data
  28.229433  a's data was lost at g to v1's beacon
  28.413107  v1's beacon was lost at g to a's data
  32.979305  a's data was lost at g to v2's beacon
  33.029509  v2's beacon was lost at g to a's data
  38.729484  g's data was lost at a to v3's beacon
  38.977759  v3's beacon was lost at g to g's data
  38.978803  a's data was lost at g to v3's beacon
  42.979082  a's data was lost at g to v4's beacon
  43.035900  v4's beacon was lost at g to a's data
  48.729484  g's data was lost at a to v5's beacon
  48.970396  v5's beacon was lost at g to g's data
  53.729484  g's data was lost at a to v6's beacon
  53.865766  v6's beacon was lost at g to g's data
  57.978651  a's data was lost at g to v7's beacon
  58.021965  v7's beacon was lost at g to a's data
  62.978607  a's data was lost at g to v8's beacon
  63.031761  v8's beacon was lost at g to a's data
  68.478709  g's data was lost at a to v9's beacon
  68.480937  v9's beacon was lost at g to g's data
  73.978866  a's data was lost at g to v10's beacon
  73.987629  v10's beacon was lost at g to a's data
  77.981093  a's data was lost at g to v11's beacon
  78.070948  v11's beacon was lost at g to a's data

Share of airtime, as data that didn't collide
radio  drift  last cycle  while on  beacons  missed  collided
g          0       49.7%     33.6%       97       0         5
a          1       49.7%     32.5%       96       0         8
v0        -4        0.0%      0.0%        1       0         1
v1       -15        0.0%      0.0%        1       0         1
v2        -5        0.0%      0.0%        1       0         1
v3         2        0.0%      0.0%        1       0         1
v4        19        0.0%      0.0%        1       0         1
v5         7        0.0%      0.0%        1       0         1
v6        16        0.0%      0.0%        1       0         1
v7         0        0.0%      0.0%        1       0         1
v8       -18        0.0%      0.0%        1       0         1
v9         0        0.0%      0.0%        1       0         1
v10       -6        0.0%      0.0%        1       0         1
v11      -12        0.0%      0.0%        1       0         1
