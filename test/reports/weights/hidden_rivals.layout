# Hidden rivals share by weight. Changes apply in order of time, and then of their lines.
# options: --cycles 100000 --every 100000 --drift 0 --guard 9700 --seed 33 --near z
radio a gw b
radio z wakes=200000
chain a gw b
change a weight=9 at=60.5
change a at=60.5 weight=4
change a gw b weight=2 at=0
change b weight=3 at=60.5
