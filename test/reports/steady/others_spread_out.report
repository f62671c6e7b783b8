3 radios, 3 links, 24 cycles, seed 1
A cycle is 1000000 ticks, a beacon 2000 and a guard 164.

Turns: a letter is a beacon, * several beacons, = data and ! a collision
cycle                                                                      lost
    0  |                                                                |
    1  |                                                                |
    2  |                                                                |
    3  | a                                              g               |
    4  |a              b                                g               |
    5  |a=======       b                                g===============|
    6  |a=======       b                ================g==============a|
    7  |========       b================================g==============a|
    8  |========  =========b============  ==============g======= =======|
    9  |a=========  ==========b=========== =============g===============|
   10  |==a========= ==========b=========== ============g======== ======|
   11  |==a========== ==========b=======================g===============|
   12  |===a=====================b========== ===========g===============|
   13  |====a========= ==========b======================g===============|
   14  |====a====================b======================g===============|
   15  |====a========== ==========b=====================g========= =====|
   16  |====a=====================b=====================g===============|
   17  |=====a====================b=====================g===============|
   18  |=====a====================b=====================g===============|
   19  |=====a====================b=====================g===============|
   20  |=====a====================b=====================g===============|
   21  |=====a====================b=====================g===============|
   22  |=====a====================b=====================g===============|
   23  |=====a====================b=====================g===============|

Cycle 23, radio by radio
gateway  |                                     ===========g==========     |
      a  |=====a==========                                           =====|
      b  |                ==========b==========                           |

Collisions: none

Share of airtime, as data that didn't collide
radio    drift  last cycle  while on  beacons  missed  collided
gateway      8       33.1%     25.7%       21       0         0
a            3       33.0%     23.6%       21       0         0
b            8       33.1%     24.5%       20       0         0
