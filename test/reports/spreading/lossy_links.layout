# A link's own loss replaces the option's, and a radio that left is forgotten in time.
# options: --loss 10 --patience 5 --cycles 48 --every 4 --seed 2
radio a b c
radio d leaves=20.5
chain a b c loss=25
link b d
link c d loss=0
