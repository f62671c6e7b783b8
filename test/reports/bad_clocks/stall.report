10 radios, 45 links, 200 cycles, seed 438
A cycle is 1000000 ticks, a beacon 2000 and a guard 20004.

Turns: a letter is a beacon, * several beacons, = data and ! a collision
cycle                                                                      lost
    0  |                                                                |
   20  |=j=   ==a==   ==i==  ==c===  ==h==   ==e==     *    g=   =f==   |
   40  |  =j==   =a==   ==i=   ==c==   ==h=   ==e==     *    =g=   =f== |
   60  |   ==j=   ==a=   ==i==  ==c==   ==h=   ==e==     *    =g=   ==f=|
   80  |=   ==j=   ==a==  ==i==  ==c==   =h==   ==e==    *    ==g=   ==f|
  100  |==   =j==   ==a=   ==i==  ==c==   =h==   =e==     *    =g==   =f|
  120  |=f==   =j==  ==a=   ==i=   =c==  ==h=   =e=   =b=   =d=   =g=   |
  140  | =f=   ==j=   =a==  ==i=   =c==  ==h=   =e=   =b=   =d==  =g==  |
  160  | =f==   =j=   =a==   =i=   =c==   =h=   =e=   =b==  ==d=  ==g=  |
  180  | =f==   =j==  ==a=   =i==  ==c=   =h=   =e=   =b==  ==d=   =g=  |
  199  | ==f=   =j==  ==a=   =i==   =c=   =h=   =e==  ==b=   =d=   =g== |

Cycle 199, radio by radio
    a  |              ==a=                                              |
    b  |                                              ==b=              |
    c  |                            =c=                                 |
    d  |                                                     =d=        |
    e  |                                        =e==                    |
    f  | ==f=                                                           |
    g  |                                                           =g== |
    h  |                                  =h=                           |
    i  |                     =i==                                       |
    j  |        =j==                                                    |

Collisions: none

Share of airtime, as data that didn't collide
radio  drift  last cycle  while on  beacons  missed  collided
a       -500        5.8%      6.2%      197       0         0
b       -500        5.4%      2.4%      197       0         0
c       -500        5.5%      6.4%      197       0         0
d       -500        5.3%      2.4%      197       0         0
e       1000        5.3%      6.0%      197       0         0
f       1000        5.9%      5.6%      196       0         0
g       1000        5.5%      5.0%      197       0         0
h      -1000        5.3%      6.3%      197       0         0
i      -1000        5.6%      6.2%      197       0         0
j      -1000        5.8%      6.0%      197       0         0
