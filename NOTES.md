# Notes

## Open questions about the spec
- **Which has reemerged, a recent remnant or the galaxies that it's made of?** Identifiers alone
  can't tell a remnant from a blend. Here, until those galaxies run out of time, it's followed by
  its core. So if most of it comes out of a third galaxy, but most of its core stays behind, it
  counts as merged, and another of its galaxies carries on. That's an exception to rule 3. The
  alternative is to follow the whole clump, and then a host would lose its line to its guests.
- **What is the gap measured in?** Here, in the simulation's time steps between two sightings. If
  it counted snapshots, inserting one in the middle of a flyby could turn that into a merger.
- **What is a clump's mass?** The library only gets identifiers, so it's a count of particles.
  Ratios will be off in a simulation whose particles differ in mass.
- **How much of a clump has to come back for it to have reemerged?** Here, more than half. If a
  scrap were enough, any tidal debris would hide a real merger. So a core that comes out, and
  leaves most of its particles in the other galaxy, is a new galaxy.
- **What if two clumps have come back as the same one?** Here, the older has reemerged, and takes
  its particles back. The rest of the newer can still merge, unless it's a scrap. So a galaxy that
  vanishes, all but a scrap that was seen before, merges into that scrap.
- **Should a link need a minimum of particles?** Here, no, so one shared particle can make a merger.
  And two sightings of a small galaxy that share at most half of each are two galaxies, and two
  mergers, if both turn up in a third. A minimum would hide those, and some real dwarfs too.
- **Is a galaxy that splits and rejoins within the gap a merger?** Here, yes, since the smaller part
  is a new galaxy. So a clump finder that briefly cuts a galaxy in two causes a major merger.
- **Is it a flyby if a clump crosses one galaxy on its way into another?** Here, no, since it never
  comes out by itself. So it counts toward the mass of the first, and toward that one's mass ratios.
- **May clumps be nested?** Here, no. A particle is in at most one clump of a snapshot.

## Rules that must always hold
1. A clump has at most one descendant, and that is in a later snapshot.
2. Links follow exact counts of shared particles, and a tie always goes the same way.
3. A clump that reemerges within the allowed gap is never counted as merged, not even while the
   snapshot in which it comes back is still to be appended.
4. Renumbering or reordering my clumps changes no relationship.
5. Inserting a snapshot late gives the same history as adding them all in order.
6. A snapshot that's refused leaves my history as it was.

## Other rules that a user would notice
"Most" means more than half.
- Neighboring snapshots are always linked, however far apart. A gap of 0 only turns off bridging.
- A link that's most of neither clump is only kept if nothing better turns up within the gap.
- A galaxy that more than doubles, and then comes out as it was, has passed through a new galaxy.
- If a galaxy's line gets from an unlike clump to where it reemerges, that clump stays on the line.
- If two progenitors share equally, the one seen later is the main one, and then the one with the
  lowest particle.
- A host goes where its core does, which is what's left without the galaxies that are inside it and
  could still come out. That holds even if they outweigh it, and if it's missing or joins another.
  If none of its core is seen again, it has dissolved, whatever becomes of them.
- A clump that only crosses a galaxy on its way into another merges with the second. If no clump
  ever holds most of it, it goes where its largest share does, and the earliest snapshot wins a tie.
- Inserting a snapshot can take back a merger, though appending one can't.
- A merger's masses are from each galaxy's last sighting before the remnant. When several fall in at
  once, each is compared with the main progenitor.
- A clump whose particles all go back to a missing galaxy keeps its full mass, and doesn't merge.
  It can come back too, but not as a clump that's mostly the same as one seen since.
- A flyby needs the two to be one clump in some snapshot, and is listed once however long it lasts.
- A snapshot may have no clumps. It can't be replaced or removed.
