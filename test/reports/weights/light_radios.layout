# With default clocks, light radios get their dues and no more.
# options: --cycles 3000 --every 500
radio g cam weight=100
radio s1 s2 s3 s4 s5 s6 s7 s8
link g cam s1 s2 s3 s4 s5 s6 s7 s8
