# Notes

## Open questions about the spec
None.

## Rules that must always hold
1. A clump has at most one descendant, and that is in a later snapshot.
2. Links follow exact counts of shared particles, and a tie always goes the same way.
3. A clump that reemerges within the allowed gap is never counted as merged, not even while the
   snapshot in which it comes back is still to be appended, unless I've ended the run without that
   snapshot. Two galaxies that come out exactly as they went in also keep their own lines, and don't
   merge with each other. README.md's limits give the exceptions, for remnants and blends.
4. A piece that rejoins in time, a galaxy that survives stripping, and a stray are never counted as
   merged. Nor is such a piece's parent, for joining it.
5. No answer depends on how I number or order my clumps, or on the order in which I add snapshots.
6. A snapshot that's refused leaves my history as it was.
7. Appending a snapshot never takes back a merger or a dissolution, and never changes or removes a
   catalog entry or a final row.
8. The fates, the catalog, the table for rates and each galaxy's own list of mergers agree. With
   everything selected, every clump that has merged is the secondary of exactly one entry, and no
   other clump is.
9. Ending a run turns merging into merged, and undecided into dissolved before the last snapshot,
   and changes no other fate, descendant, main line, mass or flyby. From then on no merger is
   pending, and only the last snapshot's clumps are undecided.

## Other rules that a user would notice
"Most" means more than half.
- The gap is in the simulation's time steps between two sightings, and not in snapshots.
- A mass is a count of particles, so ratios are off if the particles differ in mass.
- Clumps can't be nested. A particle is in at most one clump of a snapshot.
- If two clumps have come back as the same one, the older has reemerged, and takes its particles
  back. The rest of the newer can still merge, unless it's a scrap. So a galaxy that vanishes, all
  but a scrap that was seen before, merges into that scrap, if that's a tenth of it.
- Two sightings of a small galaxy that share at most half of each are two galaxies, and two mergers,
  if both turn up in a third.
- A weak link is a past, so its clump is no piece, and no stripped galaxy survives as it. But a galaxy
  that has already fallen into a host has no such link to a piece.
- A parent's line takes a clump from its piece if it would otherwise merge with that, so a tenth of
  its core can be enough. If a third galaxy brings more than either, both merge with it.
- If a lone galaxy falls into a piece just as that splits off, and could still come out, the parent's
  line carries on when the two join. If it never comes out, the piece is on its line, and has merged.
- A hidden piece that comes back as its parent's line joins it has rejoined, and not reemerged.
- A piece that has rejoined doesn't survive as a later clump, since it wouldn't have merged. It stays
  rejoined even if other links move, unless it turns out to be a scrap.
- If two galaxies could survive as the same clump, the older does. A survivor is never a scrap,
  unless its link moves.
- A merger doesn't stay pending while a weak link stands in a survivor's way. If a newer galaxy's
  weak link still gives the clump a past when the stripped galaxy's gap runs out, that has merged,
  even if the link moves later. There rule 7 outranks rule 4.
- If a galaxy's link has moved away, the clumps that it left were first seen at the first clump that
  the link went to, so a galaxy that's hidden later can't make them scraps.
- Neighboring snapshots are always linked, however far apart. But for a survivor, as for a piece,
  even the next snapshot has to be within the gap, or else a stripped galaxy merges twice.
- A link that's most of neither clump is only kept if nothing better turns up within the gap.
- A galaxy that more than doubles, and then comes out as it was, has passed through a new galaxy.
- If a galaxy's line gets from an unlike clump to where it reemerges, that clump stays on the line.
- A galaxy that comes back exactly goes straight there from its last such clump, unless its line gets
  there anyway.
- If two progenitors share equally, the one seen later is the main one, and then the one with the
  lowest particle.
- A host goes where its core does, which is what's left without the galaxies that are inside it and
  could still come out. That holds even if they outweigh it, and if it's missing or joins another.
  If none of its core is seen again, it has dissolved, whatever becomes of them. A recent remnant is
  a host too, but a galaxy isn't the host of a piece that has rejoined it.
- A clump that only crosses a galaxy on its way into another merges with the second. If no clump
  ever holds most of it, it goes where its largest share does, and the earliest snapshot wins a tie.
  It's no flyby, so it counts toward the mass of the first, and toward that one's mass ratios.
- A galaxy that was seen as a scrap stays with that, and doesn't merge, if a quarter of it then comes
  out of another galaxy as a new clump. If it outweighs the galaxy that it turns up in, it has
  reemerged, and the other has merged. Its scrap is then a galaxy of its own.
- Inserting a snapshot can take back a merger.
- A merger's masses are from each galaxy's last sighting before the remnant. When several fall in at
  once, each is compared with the main progenitor.
- In the table, a galaxy that goes missing and then merges counts until its remnant, but a stray
  doesn't count once it's missing. A scrap doesn't count even if it's seen again.
- A clump whose particles all go back to a missing galaxy keeps its full mass, and doesn't merge.
  It can come back too, but not as a clump that's mostly the same as one seen since.
- A flyby needs the two to be one clump in some snapshot, and is listed once however long it lasts.
  Its host is only a scrap, or a piece that rejoins, if the visitor was in nothing else.
- A snapshot that's appended after the end is refused if it would change what the end settled, since
  rule 7 holds for an ended run too. In a busy run that may be most of those within the gap.
- A snapshot may have no clumps. It can't be replaced or removed.
- A merger stays in the catalog and the table if a visitor then comes out of its remnant, and takes
  that below the least mass. That can happen if both galaxies were missing just before the remnant.
- A rejoined piece's line is only left out of the table in the rows within the gap before it rejoins,
  even if it has gained an old galaxy's whole past by a weak link.
