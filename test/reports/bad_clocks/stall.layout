# b and d have like clocks and start side by side. They get turns once they end the stall.
# options: --seed 438 --cycles 200 --every 20
radio a b c d drift=-500
radio e f g drift=1000
radio h i j drift=-1000
link a b c d e f g h i j
