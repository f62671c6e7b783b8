# Radios that are hemmed in by two steady ones keep a small turn.
# options: --seed 2438 --cycles 1000 --every 100
radio a drift=-1000
radio b drift=1000 place=steady
radio c drift=-1000 place=steady start=eager
radio d drift=1000
radio e drift=-1000
radio f drift=1000
link a b c d e f
