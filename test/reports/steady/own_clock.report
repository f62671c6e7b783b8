3 radios, 3 links, 5,000 cycles, seed 3
A cycle is 1000000 ticks, a beacon 2000 and a guard 2004.

Turns: a letter is a beacon, * several beacons, = data and ! a collision
cycle                                                                      lost
    0  |                                                                |
  500  |==============b=====================a====================g======|
 1000  |===========b========== ==========a====================g=========|
 1500  |========b====================a========== ==========g============|
 2000  |=====b====================a========== =========g================|
 2500  |==b====================a====================g========== ========|
 3000  |====================a====================g====================b=|
 3500  |====== ==========a====================g====================b====|
 4000  |=============a========== ==========g====================b=======|
 4500  |==========a========== =========g=====================b==========|
 4999  |=======a====================g========== ==========b=============|

Cycle 4999, radio by radio
gateway  |                  ==========g==========                         |
      a  |=======a==========                                           ===|
      b  |                                        ==========b==========   |

Collisions: none

Share of airtime, as data that didn't collide
radio    drift  last cycle  while on  beacons  missed  collided
gateway    100       32.7%     32.7%     4997       0         0
a          -20       32.7%     32.7%     4997       0         0
b          -20       32.7%     32.7%     4998       0         0
