# The weight and the due are those of the run's last tick.
# options: --cycles 2 --drift 0 --guard 500
radio a weight=6
radio b weight=0
radio c
radio d weight=3 leaves=2
radio e weight=100 leaves=1.5
radio f weight=2
radio g wakes=2
chain g a b c d e f
change c g weight=2 at=1.999999
change a weight=50 at=2
