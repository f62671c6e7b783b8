10 radios, 45 links, 3,000 cycles, seed 1
A cycle is 1000000 ticks, a beacon 2000 and a guard 18184.

Turns: a letter is a beacon, * several beacons, = data and ! a collision
cycle                                                                      lost
    0  |                                                                |
  500  |d==  ==j=   =c=   =i==  =g==  ==e=   =h==  =a==  ==f==  =b==   =|
 1000  |=   =j==  ==c=   =i=   =g==  =e==  ==h=   =a==  ==f=   =b==  ==d|
 1500  |   =j==  =c==  ==i=   =g=   =e==  =h==  ==a=   =f==  ==b==  ==d=|
 2000  | ==j=   =c=   =i==  =g==  ==e=   =h==  ==a=   =f==  ==b=   =d== |
 2500  |=j==  ==c=   =i=   =g==  =e==  ==h=   =a==  ==f=   =b==  ==d==  |
 2999  |j==  =c==  ==i=   =g=   =e==  ==h=   =a=   =f==  ==b==  ==d=   =|

Cycle 2999, radio by radio
    g  |                                     =a=                        |
  cam  |                                                 ==b==          |
   s1  |     =c==                                                       |
   s2  |                                                        ==d=    |
   s3  |                        =e==                                    |
   s4  |                                           =f==                 |
   s5  |                  =g=                                           |
   s6  |                              ==h=                              |
   s7  |           ==i=                                                 |
   s8  |j==                                                            =|

Collisions: none

Share of airtime, as data that didn't collide
radio  drift  last cycle  while on  beacons  missed  collided
g        406        6.0%      6.0%     2997       0         0
cam      148        6.3%      6.3%     2998       0         0
s1       395        5.8%      5.8%     2997       0         0
s2      -858        6.1%      6.1%     2998       0         0
s3       735        5.8%      5.8%     2997       0         0
s4       866        6.2%      6.2%     2997       0         0
s5       866        5.6%      5.6%     2997       0         0
s6       200        5.9%      5.9%     2997       0         0
s7      -840        5.6%      5.6%     2997       0         0
s8      -909        5.8%      5.8%     2997       0         0
