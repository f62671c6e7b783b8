# Visitors that leave before they're heard don't move a steady gateway.
# options: --cycles 100 --every 10 --all-collisions
radio g place=steady drift=0
radio a
link g a
radio v0 wakes=20 leaves=24
link g a v0
radio v1 wakes=25 leaves=29
link g a v1
radio v2 wakes=30 leaves=34
link g a v2
radio v3 wakes=35 leaves=39
link g a v3
radio v4 wakes=40 leaves=44
link g a v4
radio v5 wakes=45 leaves=49
link g a v5
radio v6 wakes=50 leaves=54
link g a v6
radio v7 wakes=55 leaves=59
link g a v7
radio v8 wakes=60 leaves=64
link g a v8
radio v9 wakes=65 leaves=69
link g a v9
radio v10 wakes=70 leaves=74
link g a v10
radio v11 wakes=75 leaves=79
link g a v11
