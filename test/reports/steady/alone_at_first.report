2 radios, 1 link, 18 cycles, seed 1
A cycle is 1000000 ticks, a beacon 2000 and a guard 164.

Turns: a letter is a beacon, * several beacons, = data and ! a collision
cycle                                                                      lost
    0  |g                                                       g       |
    1  |                                                                |
    2  |  g                                                             |
    3  |               g                                                |
    4  |  g                                                             |
    5  |  g                                                             |
    6  |             g                                                  |
    7  |g               a                                               |
    8  |          g     a                                               |
    9  |          g===  a   ============================================|
   10  |==========g===      =========a================      ============|
   11  |==========g=========   ============a================   =========|
   12  |==========g============  ==============a===============  =======|
   13  |==========g=============================a=======================|
   14  |==========g============== ===============a=============== ======|
   15  |==========g==============================a======================|
   16  |==========g==============================a======================|
   17  |==========g===============================a=====================|

Cycle 17, radio by radio
gateway  |==========g===============                                ======|
      a  |                          ================a===============      |

Collisions: none

Share of airtime, as data that didn't collide
radio    drift  last cycle  while on  beacons  missed  collided
gateway      8       49.7%     22.9%       18       0         0
a            3       49.7%     29.9%       11       0         0
