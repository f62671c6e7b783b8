# Radios that all have weight 0 send only beacons.
# options: --cycles 40 --every 40 --drift 0 --seed 14 --near z
radio a b weight=0
radio z wakes=200000
link a b
