22 radios, 41 links, 140 cycles, seed 5
A cycle is 1000000 ticks, a beacon 2000 and a guard 404.

Turns: a letter is a beacon, * several beacons, = data and ! a collision
cycle                                                                      lost
    0  |                                                                |
   20  |======================b===============================a=========|
   40  |                      b                               a=========|     8
   60  |                      b                               a=========|     8
   80  |                      b                               a=========|     8
  100  |                      b                               a=========|     8
  120  |                      b                               a         |     8
  139  |======================b===============================a=========|

Cycle 139, radio by radio
    g  |=======                                ===============a=========|
    a  |       ===============b================                         |
   v0  |                                                                |
   v1  |                                                                |
   v2  |                                                                |
   v3  |                                                                |
   v4  |                                                                |
   v5  |                                                                |
   v6  |                                                                |
   v7  |                                                                |
   v8  |                                                                |
   v9  |                                                                |
  v10  |                                                                |
  v11  |                                                                |
  v12  |                                                                |
  v13  |                                                                |
  v14  |                                                                |
  v15  |                                                                |
  v16  |                                                                |
  v17  |                                                                |
  v18  |                                                                |
  v19  |                                                                |

Collisions: 40 lost, the last in cycle 118
  23.608363  g's data was lost at a to v0's beacon
  23.708018  v0's beacon was lost at g to g's data
  28.608277  g's data was lost at a to v1's beacon
  28.725818  v1's beacon was lost at g to g's data
  33.358830  a's data was lost at g to v2's beacon
  33.512436  v2's beacon was lost at g to a's data
  38.359145  a's data was lost at g to v3's beacon
  38.531775  v3's beacon was lost at g to a's data
  43.108628  a's data was lost at g to v4's beacon
  43.167644  v4's beacon was lost at g to a's data
  48.109339  a's data was lost at g to v5's beacon
  48.126493  v5's beacon was lost at g to a's data
  52.859235  g's data was lost at a to v6's beacon
  53.059240  v6's beacon was lost at g to g's data
  58.608810  g's data was lost at a to v7's beacon
  58.693371  v7's beacon was lost at g to g's data
  63.608485  g's data was lost at a to v8's beacon
  63.681541  v8's beacon was lost at g to g's data
  67.859370  g's data was lost at a to v9's beacon
  68.042504  v9's beacon was lost at g to g's data
  73.359502  a's data was lost at g to v10's beacon
  73.583826  v10's beacon was lost at g to a's data
  78.359544  a's data was lost at g to v11's beacon
  78.497357  v11's beacon was lost at g to a's data
  82.859505  g's data was lost at a to v12's beacon
  83.021641  v12's beacon was lost at g to g's data
  87.859550  g's data was lost at a to v13's beacon
  88.040351  v13's beacon was lost at g to g's data
  93.359442  a's data was lost at g to v14's beacon
  93.517292  v14's beacon was lost at g to a's data
  98.609401  g's data was lost at a to v15's beacon
  98.659719  v15's beacon was lost at g to g's data
  103.359688  a's data was lost at g to v16's beacon
  103.556129  v16's beacon was lost at g to a's data
  107.859730  g's data was lost at a to v17's beacon
  108.038571  v17's beacon was lost at g to g's data
  113.359756  a's data was lost at g to v18's beacon
  113.487459  v18's beacon was lost at g to a's data
  118.859829  g's data was lost at a to v19's beacon
  118.991582  v19's beacon was lost at g to g's data

Share of airtime, as data that didn't collide
radio  drift  last cycle  while on  beacons  missed  collided
g         -9       49.7%     31.4%      137       0        11
a          6       49.7%     31.6%      136       0         9
v0         1        0.0%      0.0%        1       0         1
v1         0        0.0%      0.0%        1       0         1
v2        -6        0.0%      0.0%        1       0         1
v3        20        0.0%      0.0%        1       0         1
v4        -6        0.0%      0.0%        1       0         1
v5         3        0.0%      0.0%        1       0         1
v6         7        0.0%      0.0%        1       0         1
v7        -1        0.0%      0.0%        1       0         1
v8        -7        0.0%      0.0%        1       0         1
v9       -18        0.0%      0.0%        1       0         1
v10        5        0.0%      0.0%        1       0         1
v11      -13        0.0%      0.0%        1       0         1
v12        2        0.0%      0.0%        1       0         1
v13        7        0.0%      0.0%        1       0         1
v14       11        0.0%      0.0%        1       0         1
v15        3        0.0%      0.0%        1       0         1
v16       -5        0.0%      0.0%        1       0         1
v17       -9        0.0%      0.0%        1       0         1
v18       -7        0.0%      0.0%        1       0         1
v19       -2        0.0%      0.0%        1       0         1
