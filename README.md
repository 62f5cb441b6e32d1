# mergertree

A library for C that works out which galaxies in a simulation continued, merged or passed through
each other.
