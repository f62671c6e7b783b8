# Outside a group too, light radios get more room to follow bad clocks.
# options: --drift 500 --cycles 600 --every 100
radio cam weight=100
radio a b c d e
chain a b cam c d e
