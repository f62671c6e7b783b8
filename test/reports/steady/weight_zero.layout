# A steady radio of weight 0 keeps hidden rivals apart as their weights change.
# options: --cycles 60 --every 4 --seed 4
radio gateway place=steady weight=0
radio cam weight=3
radio temp
chain cam gateway temp
change cam weight=1 at=30
