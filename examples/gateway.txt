# The gateway's beacon stays where it is, and the sensors do the moving when a second one wakes.
radio gateway place=steady
radio a
radio b wakes=20
link gateway a b
