# Free radios spread out around a steady one.
# options: --cycles 24
radio gateway place=steady
radio a
radio b wakes=1
link gateway a b
