3 radios, 2 links, 60 cycles, seed 4
A cycle is 1000000 ticks, a beacon 2000 and a guard 224.

Turns: a letter is a beacon, * several beacons, = data and ! a collision
cycle                                                                      lost
    0  |                                                                |
    4  |c                     t              g                          |
    8  |============================t========g======================c===|
   12  |============================t========g=======================c==|
   16  |=============================t=======g=======================c==|
   20  |=============================t=======g=======================c==|
   24  |=============================t=======g=======================c==|
   28  |=============================t=======g=======================c==|
   32  |=============        ========t=======g        ===============c==|
   36  |========    ===========t=============g   ===============c=======|
   40  |======= ==============t==============g ===============c=========|
   44  |=====================t===============g===============c==========|
   48  |=====================t===============g===============c==========|
   52  |=====================t===============g===============c==========|
   56  |=====================t===============g===============c==========|
   59  |=====================t===============g===============c==========|

Cycle 59, radio by radio
gateway  |                                     g                          |
    cam  |======                                ===============c==========|
   temp  |      ===============t===============                           |

Collisions: none

Share of airtime, as data that didn't collide
radio    drift  last cycle  while on  beacons  missed  collided  weight    due
gateway    -10        0.0%      0.0%       57       0         0       0   0.0%
cam         -2       49.6%     55.5%       58       0         0       1  49.6%
temp       -11       49.6%     32.2%       57       0         0       1  49.6%
