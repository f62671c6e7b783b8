# A steady radio moves by chance until it knows of a neighbor.
# options: --cycles 18
radio gateway place=steady start=eager
radio a wakes=4
link gateway a
