# A free radio is the same as one that gives no place.
# options: --cycles 12
radio a b place=free
radio c
chain a b c
