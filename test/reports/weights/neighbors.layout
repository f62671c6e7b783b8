# Two neighbors share by weight.
# options: --cycles 100000 --every 100000 --drift 0 --seed 119 --near z
radio cam weight=3
radio temp
radio z wakes=200000
link cam temp
