# Shared Climbing Wall Map

A TCP server that mirrors a wall of holds and the climbs that members invent on it.
