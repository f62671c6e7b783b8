# Each new rival restarts a steady gateway's count of noise, so newcomers don't move it.
# options: --cycles 64 --every 8 --seed 10 --all-collisions
radio g place=steady drift=0
radio a
link g a
radio s0 wakes=20 start=eager
link g a s0
radio s1 wakes=23 start=eager
link g a s1
radio s2 wakes=26 start=eager
link g a s2
radio s3 wakes=29 start=eager
link g a s3
radio s4 wakes=32 start=eager
link g a s4
radio s5 wakes=35 start=eager
link g a s5
radio s6 wakes=38 start=eager
link g a s6
radio s7 wakes=41 start=eager
link g a s7
