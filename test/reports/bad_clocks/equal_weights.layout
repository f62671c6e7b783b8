# With equal weights, bad clocks cost only a longer guard.
# options: --drift 1000 --cycles 3000 --every 500
radio g cam
radio s1 s2 s3 s4 s5 s6 s7 s8
link g cam s1 s2 s3 s4 s5 s6 s7 s8
