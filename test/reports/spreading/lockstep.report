12 radios, 66 links, 30 cycles, seed 1
A cycle is 1000000 ticks, a beacon 2000 and a guard 384.

Turns: a letter is a beacon, * several beacons, = data and ! a collision
cycle                                                                      lost
    0  |!                                               g  *    *    !  |    14
    5  |*=a== de= j=k =h==  ====f==== ======l============c===  ===g=  =i|
   10  |b==a=d==e j===k== ==h=== ===f========l==== ===c===  ==g==  =i= =|
   15  |= a==d==e= =j====k=====h======f======l=======c=== ==g== ==i== =b|
   20  | =a==d===e===j== =k=====h======f======l=====c=== ==g== ==i= =b==|
   25  |=a===d====e= =j== ==k====h=====f======l== ==c=====g== ==i====b= |
   29  |=a====d===e====j====k== ==h=====f=====l=====c== ==g====i== =b===|

Cycle 29, radio by radio
    a  |=a==                                                           =|
    b  |                                                           =b== |
    c  |                                         ===c==                 |
    d  |    ==d=                                                        |
    e  |        ==e==                                                   |
    f  |                             ===f==                             |
    g  |                                                ==g==           |
    h  |                        ==h==                                   |
    i  |                                                     ==i==      |
    j  |             ==j==                                              |
    k  |                  ==k==                                         |
    l  |                                   ===l==                       |

Collisions: 14 lost, the last in cycle 0
  0.000000  a's beacon was lost at b to b's beacon
  0.000000  b's beacon was lost at a to a's beacon
  0.000000  c's beacon was lost at a to a's beacon
  0.000000  e's beacon was lost at a to a's beacon
  0.000000  f's beacon was lost at a to a's beacon
  0.000000  g's beacon was lost at a to a's beacon
  0.000000  h's beacon was lost at a to a's beacon
  0.000000  l's beacon was lost at a to a's beacon
  0.000000  d's beacon was lost at a to a's beacon
  0.000000  i's beacon was lost at a to a's beacon
  and 4 more, which --all-collisions lists

Share of airtime, as data that didn't collide
radio  drift  last cycle  while on  beacons  missed  collided
a          8        6.7%      3.8%       30       0         1
b          3        6.9%      4.2%       31       0         2
c          8        8.9%      9.3%       31       0         1
d        -18        6.7%      3.8%       30       0         2
e         15        6.9%      4.1%       30       0         1
f         18        9.0%      9.5%       30       0         1
g         18        8.2%      6.8%       31       0         1
h          4        8.6%      7.6%       30       0         1
i        -17        7.5%      4.9%       31       0         1
j        -19        7.4%      4.7%       30       0         1
k         -2        8.0%      5.9%       30       0         1
l          5        9.2%     10.4%       31       0         1
