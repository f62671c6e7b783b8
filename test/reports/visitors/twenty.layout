# Twenty visitors that leave unheard don't move a steady gateway whose clock drifts.
# options: --cycles 140 --every 20 --seed 5 --all-collisions
radio g place=steady
radio a
link g a
radio v0 wakes=20 leaves=24
link g a v0
radio v1 wakes=25 leaves=29
link g a v1
radio v2 wakes=30 leaves=34
link g a v2
radio v3 wakes=35 leaves=39
link g a v3
radio v4 wakes=40 leaves=44
link g a v4
radio v5 wakes=45 leaves=49
link g a v5
radio v6 wakes=50 leaves=54
link g a v6
radio v7 wakes=55 leaves=59
link g a v7
radio v8 wakes=60 leaves=64
link g a v8
radio v9 wakes=65 leaves=69
link g a v9
radio v10 wakes=70 leaves=74
link g a v10
radio v11 wakes=75 leaves=79
link g a v11
radio v12 wakes=80 leaves=84
link g a v12
radio v13 wakes=85 leaves=89
link g a v13
radio v14 wakes=90 leaves=94
link g a v14
radio v15 wakes=95 leaves=99
link g a v15
radio v16 wakes=100 leaves=104
link g a v16
radio v17 wakes=105 leaves=109
link g a v17
radio v18 wakes=110 leaves=114
link g a v18
radio v19 wakes=115 leaves=119
link g a v19
