// A family tree of the particle clumps in a simulation's snapshots.
