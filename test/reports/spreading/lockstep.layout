# Twelve radios in lockstep spread out, and only their first ten collisions are listed.
# options: --cycles 30 --every 5
radio a b c d e f g h i j k l start=eager
link a b c d e f g h i j k l
