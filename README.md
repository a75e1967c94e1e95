# sawtooth

Tells a memory leak from garbage collection and warming caches, by following the floor under a
service's memory graph.
