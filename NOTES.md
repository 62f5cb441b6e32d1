# Notes

## Open questions about the spec
- Should two rare faults be mended, though that would change some answers? A stripped galaxy can
  merge while a quarter of it is still in sight, which strains rule 4, and a blend can merge though
  all of its galaxies come out. For now README.md gives both as limits, and the last test of
  tests/stripping.tests and the second of tests/changing_partners.tests show today's answers.

## Rules that must always hold
1. A clump has at most one descendant, and that is in a later snapshot.
2. Links follow exact counts of shared particles, and a tie always goes the same way.
3. A clump that reemerges within the allowed gap is never counted as merged, not even while the
   snapshot in which it comes back is still to be appended, unless I've ended the run without that
   snapshot. Two galaxies that come out exactly as they went in also keep their own lines, and don't
   merge with each other. README.md's limits give the exceptions, for remnants and blends.
4. A piece that rejoins in time, a galaxy that survives stripping, and a stray are never counted as
   merged. Nor is such a piece's parent, for joining it.
5. Renumbering or reordering my clumps changes no answer, and inserting a snapshot late gives the
   same history as adding them all in order.
6. A snapshot that's refused leaves my history as it was.
7. Appending a snapshot never takes back a merger or a dissolution, and never changes or removes a
   catalog entry or a final row.
8. The fates, the catalog, the table for rates and each galaxy's own list of mergers agree. With
   everything selected, every clump that has merged is the secondary of exactly one entry, and no
   other clump is.
9. Ending a run turns merging into merged, and undecided into dissolved before the last snapshot,
   and changes no other fate, descendant, main line, mass or flyby. From then on no merger is
   pending, and only the last snapshot's clumps are undecided.

## Other rules that a user would notice
These use README.md's words.
- If two clumps have come back as the same one, the older has reemerged, and takes its particles
  back. The rest of the newer can still merge, unless it's a scrap.
- A parent's line takes a clump from its piece if it would otherwise merge with that, so a tenth of
  its core can be enough. If a third galaxy brings more than either, both merge with it.
- If a lone galaxy falls into a piece just as that splits off, and could still come out, the
  parent's line carries on when the two join. If it never comes out, the piece is on its line, and
  has merged.
- A hidden piece that comes back as its parent's line joins it has rejoined, and not reemerged.
- A piece that has rejoined doesn't survive as a later clump, since it wouldn't have merged. It
  stays rejoined even if other links move, unless it turns out to be a scrap.
- If two galaxies could survive as the same clump, the older does. A survivor is never a scrap,
  unless its link moves.
- A merger doesn't stay pending while a weak link stands in a survivor's way. If a newer galaxy's
  weak link still gives the clump a past when the stripped galaxy's gap runs out, that has merged,
  even if the link moves later. There rule 7 outranks rule 4.
- If a galaxy's link has moved away, the clumps that it left were first seen at the first clump that
  the link went to, so a galaxy that's hidden later can't make them scraps.
- A galaxy that more than doubles, and then comes out as it was, has passed through a new galaxy.
- If a galaxy's line gets from an unlike clump to where it reemerges, that clump stays on the line.
- A galaxy that comes back exactly goes straight there from its last such clump, unless its line
  gets there anyway.
- If two progenitors share equally, the one seen later is the main one, and then the one with the
  lowest particle.
- A host goes where its core does even if the galaxies inside it outweigh that, and if it's missing
  or joins another. If none of its core is seen again, it has dissolved, whatever becomes of them. A
  recent remnant is a host too, but a galaxy isn't the host of a piece that has rejoined it.
- A clump that only crosses a galaxy on its way into another merges with the second. If no clump
  ever holds most of it, it goes where its largest share does, and the earliest snapshot wins a tie.
- A galaxy of which only a small part was seen stays with that, and doesn't merge, if a quarter of
  it then comes out of another galaxy as a new clump.
- A merger's masses are from each galaxy's last sighting before the remnant. When several fall in at
  once, each is compared with the main progenitor.
- In the table, a galaxy that goes missing and then merges counts until its remnant, but a stray
  doesn't count once it's missing. A scrap doesn't count even if it's seen again.
- A clump whose particles all go back to a missing galaxy keeps its full mass, and doesn't merge.
  It can come back too, but not as a clump that's mostly the same as one seen since.
- A flyby needs the two to be one clump in some snapshot, and is listed once however long it lasts.
  Its host is only a scrap, or a piece that rejoins, if the visitor was in nothing else. README.md's
  limits give the exception.
- A snapshot may have no clumps. It can't be replaced or removed.
- A rejoined piece can gain an old galaxy's whole past by a weak link. That past still counts in the
  rows that are more than the gap before it rejoins.
