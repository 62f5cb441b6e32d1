# Notes

## Open questions about the spec
- **What is the gap measured in?** Here, in the simulation's time steps between two sightings. If
  it counted snapshots, inserting one in the middle of a flyby could turn that into a merger.
- **What is a clump's mass?** The library only gets identifiers, so it's a count of particles.
  Ratios will be off in a simulation whose particles differ in mass.
- **How much of a clump has to come back for it to have reemerged?** Here, more than half. If a
  scrap were enough, any tidal debris would hide a real merger. So a core that comes out, and
  leaves most of its particles in the other galaxy, is a new galaxy.
- **May clumps be nested?** Here, no. A particle is in at most one clump of a snapshot.

## Rules that must always hold
1. A clump has at most one descendant, and that is in a later snapshot.
2. Links follow exact counts of shared particles, and a tie always goes the same way.
3. A clump that reemerges within the allowed gap is never counted as merged, not even while the
   snapshot in which it comes back is still to be appended.
4. Renumbering or reordering my clumps changes no relationship.
5. Inserting a snapshot late gives the same history as adding them all in order.
6. A snapshot that's refused leaves my history as it was.
