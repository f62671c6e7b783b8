4 radios, 3 links, 48 cycles, seed 20
A cycle is 1000000 ticks, a beacon 2000 and a guard 404.

Turns: a letter is a beacon, * several beacons, = data and ! a collision
cycle                                                                      lost
    0  |                                                                |
    2  |                                                                |
    4  |              c        a                           b      g     |
    6  |============c=====   =======a======  =======b===      ====g=====|
    8  |=============c==============a======  ====b===== ==========g=====|
   10  |==============c============a====== =====b===== ===========g=====|
   12  |=============c=============a======            ============g=====|
   14  |=============c====== =====a======             ============g=====|
   16  |=============c====== =====a======             ============g=====|
   18  |=============c============a======             ============g=====|
   20  |=============c============a======             ===========g======|
   22  |======= ======c====== ========a==========================g======|
   24  |======== ======c======= =======a=========================g======|
   26  |================c======= =======a======== ===============g======|
   28  |=================c===============a=======================g======|
   30  |=================c======= =======a=======================g======|
   32  |===       ======c================a======== ==============g======|
   34  |================c=============== =====a====== ===========g======|
   36  |==================c============== =====a=================g======|
   38  |===================c====================a================g======|
   40  |===================c=============== =====a===============g======|
   42  |==== ===============c====================a===============g======|
   44  |====================c====================a===============g======|
   46  |====================c====================a===============g======|
   47  |====================c=============== ====a===============g======|

Cycle 47, radio by radio
      a  |                                     ====a=====                 |
      b  |                                                                |
      c  |     ===============c===============                            |
gateway  |=====                                          ==========g======|

Collisions: none

Share of airtime, as data that didn't collide
radio    drift  last cycle  while on  beacons  missed  collided  weight    due
a            9       16.6%     18.5%       45       0         0       1  16.5%
b            1        0.0%      7.7%        9       0         0       1   0.0%
c          -11       49.4%     26.7%       45       1         0       3  49.6%
gateway     20       33.0%     34.1%       45       0         0       2  33.1%
