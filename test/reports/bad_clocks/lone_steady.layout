# A lone steady gateway holds its place against eight sensors of weight 0.
# options: --cycles 5000 --every 1000
radio g place=steady drift=50
radio cam weight=100 drift=-50
radio s1 s2 s3 s4 s5 s6 s7 s8 weight=0 drift=-50
link g cam s1 s2 s3 s4 s5 s6 s7 s8
