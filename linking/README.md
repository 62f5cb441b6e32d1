# A map of the linking

This folder turns snapshots into links and fates. It never sees a label, and names a clump by its
`Place`. The project's README.md explains the rules and their words.

## From a snapshot to a fate

`Tree.insert`, in tree.stet, runs the first three stages. The fourth runs when it's asked for.

1. **Store the snapshot.** snapshot.stet indexes its particles, and timeline.stet puts it in order.
2. **Work out its row,** from the snapshots and rows that reach it. row.stet has the `Row`, and
   sightings.stet redoes later rows for as long as they change. `Span.last_row`, in span.stet, fills
   in a row in this order:
   - returns.stet finds the clumps that are back with exactly their particles.
   - matching.stet matches each clump with an earlier sighting, and explains its passes. Each
     earlier clump bids (search.stet, reemergence.stet), the best bids win (auction.stet), and four
     passes amend the result (giving_back.stet, giving_way.stet).
   - infall.stet finds the galaxies whose matches don't count.
   - reprieves.stet decides which of the remaining links are no mergers.
   - debris.stet finds the clumps that are only loose parts of those galaxies, or of a flyby's.
3. **Choose the descendants** in each snapshot that reaches a changed row, now looking forward.
   `choose_link`, in descent.stet, has the rules in order, and scraps.stet says which clumps can't
   merge. generation.stet keeps and indexes the outcomes.
4. **Give the fate.** tree.stet picks a clump's main progenitor from those outcomes, and fates.stet
   says what each link amounts to, and whether it's still waiting for the gap.

Stages 2 and 3 are each given just a `Span`, which is the run of snapshots that they may depend on.
That's why the order in which snapshots are added doesn't matter.

Several stages share these:
- lines.stet has the main lines as they stand while a row is being worked out.
- pieces.stet finds the clump that another split off from, and rejoins.stet explains the ways in
  which a piece can rejoin.
- counting.stet has the halves, quarters and tenths.

terms/ has the spec functions that the claims use, and lemmas/ has their proofs. Neither is
compiled.

## Words that only the code uses

| Word | Meaning |
|-|-|
| match, sighting | Two clumps that are taken for the same galaxy, and the later of them |
| seeker | An earlier clump that's being looked for in a snapshot |
| guest | A galaxy that's inside a clump, and may yet come out or merge |
| own | A clump's particles without its visitors. Its core also leaves out its guests |
| reemerge | To come out again after skipping a snapshot. The claims also say `comes_back` |
| return | To reemerge with exactly the same particles |
| give way | What a piece does when its parent's line takes the clump that it had won |
| infaller | A galaxy that was matched with a small part of itself, on its way into another |
| reprieve | A link by a core that's no merger: a weak link, a rejoining or a survival |
| faint | A link with less than a tenth of the core, which can't make a merger |
| taken back, debris | The two kinds of scrap |
