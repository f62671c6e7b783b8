# A steady radio stays put through a departure, a change of weight and a missed beacon.
# options: --cycles 48 --every 2 --seed 20
radio a
radio b leaves=12.5
radio c
radio gateway place=steady weight=2
chain a gateway b
link gateway c
change c weight=3 at=30
miss gateway c at=30
