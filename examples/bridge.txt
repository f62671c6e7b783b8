# Two pairs settle on their own. Then a newcomer joins them, stays a while and leaves.
radio a b d e
radio new wakes=12 leaves=32
chain a b new d e
miss a b at=28
