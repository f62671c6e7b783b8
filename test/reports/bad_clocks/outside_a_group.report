6 radios, 5 links, 600 cycles, seed 1
A cycle is 1000000 ticks, a beacon 2000 and a guard 8664.

Turns: a letter is a beacon, * several beacons, = data and ! a collision
cycle                                                                      lost
    0  |                                                                |
  100  |========= * *= ============================*====================|
  200  |========= *  * ============================*====================|
  300  |========= *= * =============================*===================|
  400  |========= =* * =============================*===================|
  500  |=========  * *  ============================*===================|
  599  |========== * *= ============================*===================|

Cycle 599, radio by radio
  cam  |==========      ============================a===================|
    a  |           b                                                    |
    b  |             c=                                                 |
    c  |           d                                                    |
    d  |             e=                                                 |
    e  |                              ==============f==============     |

Collisions: none

Share of airtime, as data that didn't collide
radio  drift  last cycle  while on  beacons  missed  collided  weight    due
cam      203       90.1%     88.5%      597       0         0     100  86.9%
a         74        2.0%      2.0%      597       0         0       1   0.9%
b        197        2.0%      1.9%      597       0         0       1   0.9%
c       -429        1.9%      1.9%      597       0         0       1   0.9%
d        368        1.9%      1.8%      597       0         0       1   0.9%
e        433       46.1%     45.3%      597       0         0       1  31.4%
