# A camera, eight thermometers and a gateway that only listens. Later the camera has less to send.
radio camera weight=24
radio t1 t2 t3 t4 t5 t6 t7 t8
radio gateway weight=0
link camera t1 t2 t3 t4 t5 t6 t7 t8 gateway
change camera weight=2 at=100
