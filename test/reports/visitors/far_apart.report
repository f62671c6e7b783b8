14 radios, 25 links, 220 cycles, seed 1
A cycle is 1000000 ticks, a beacon 2000 and a guard 384.

Turns: a letter is a beacon, * several beacons, = data and ! a collision
cycle                                                                      lost
    0  |                                                                |
   20  |================b===============================a===============|
   40  |                b===============================a===============|     4
   60  |================b===============================a===============|     2
   80  |================b===============================a===============|     2
  100  |               b                                a===============|     4
  120  |================b===============================a===============|     2
  140  |================b===============================a===============|     2
  160  |               b                               a================|     4
  180  |===============b===============================a================|     2
  200  |===============b===============================a================|     2
  219  |===============b===============================a================|

Cycle 219, radio by radio
    g  |                                ===============a================|
    a  |===============b================                                |
   v0  |                                                                |
   v1  |                                                                |
   v2  |                                                                |
   v3  |                                                                |
   v4  |                                                                |
   v5  |                                                                |
   v6  |                                                                |
   v7  |                                                                |
   v8  |                                                                |
   v9  |                                                                |
  v10  |                                                                |
  v11  |                                                                |

Collisions: 24 lost, the last in cycle 188
  23.002472  a's data was lost at g to v0's beacon
  23.056176  v0's beacon was lost at g to a's data
  38.002355  a's data was lost at g to v1's beacon
  38.019919  v1's beacon was lost at g to a's data
  53.252849  a's data was lost at g to v2's beacon
  53.448365  v2's beacon was lost at g to a's data
  68.752711  g's data was lost at a to v3's beacon
  68.976526  v3's beacon was lost at g to g's data
  83.252608  a's data was lost at g to v4's beacon
  83.428927  v4's beacon was lost at g to a's data
  98.501866  g's data was lost at a to v5's beacon
  98.586554  v5's beacon was lost at g to g's data
  113.252368  a's data was lost at g to v6's beacon
  113.423222  v6's beacon was lost at g to a's data
  128.001635  a's data was lost at g to v7's beacon
  128.025699  v7's beacon was lost at g to a's data
  143.001514  a's data was lost at g to v8's beacon
  143.026164  v8's beacon was lost at g to a's data
  158.501386  g's data was lost at a to v9's beacon
  158.622392  v9's beacon was lost at g to g's data
  173.001276  a's data was lost at g to v10's beacon
  173.095205  v10's beacon was lost at g to a's data
  188.501147  g's data was lost at a to v11's beacon
  188.598345  v11's beacon was lost at g to g's data

Share of airtime, as data that didn't collide
radio  drift  last cycle  while on  beacons  missed  collided
g          8       49.7%     42.5%      217       0         4
a          3       49.7%     42.1%      217       0         8
v0         8        0.0%      0.0%        1       0         1
v1       -18        0.0%      0.0%        1       0         1
v2        15        0.0%      0.0%        1       0         1
v3        18        0.0%      0.0%        1       0         1
v4        18        0.0%      0.0%        1       0         1
v5         4        0.0%      0.0%        1       0         1
v6       -17        0.0%      0.0%        1       0         1
v7       -19        0.0%      0.0%        1       0         1
v8        -2        0.0%      0.0%        1       0         1
v9         5        0.0%      0.0%        1       0         1
v10       -4        0.0%      0.0%        1       0         1
v11       -5        0.0%      0.0%        1       0         1
