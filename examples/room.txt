# Five sensors in one room, which all hear each other and all speak the moment that they wake.
radio a b c d e start=eager
link a b c d e
