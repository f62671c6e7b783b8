# The pump and the tank can't hear each other, so each learns of the other from the gateway.
radio pump tank start=eager
radio gateway
chain pump gateway tank
