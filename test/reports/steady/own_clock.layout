# A steady radio holds its place by its own clock, and the others follow its drift.
# options: --cycles 5000 --every 500 --seed 3
radio gateway place=steady drift=100
radio a b drift=-20
link gateway a b
