# Visitors that each come after a long calm don't move a steady gateway.
# options: --cycles 220 --every 20 --all-collisions
radio g place=steady
radio a
link g a
radio v0 wakes=20 leaves=24
link g a v0
radio v1 wakes=35 leaves=39
link g a v1
radio v2 wakes=50 leaves=54
link g a v2
radio v3 wakes=65 leaves=69
link g a v3
radio v4 wakes=80 leaves=84
link g a v4
radio v5 wakes=95 leaves=99
link g a v5
radio v6 wakes=110 leaves=114
link g a v6
radio v7 wakes=125 leaves=129
link g a v7
radio v8 wakes=140 leaves=144
link g a v8
radio v9 wakes=155 leaves=159
link g a v9
radio v10 wakes=170 leaves=174
link g a v10
radio v11 wakes=185 leaves=189
link g a v11
