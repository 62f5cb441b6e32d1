# Reviews

Each describes the commit that it names. README.md has the bugs and limits that remain.

## 2027-01-08, of 07844a3

I called the C release from a caller that isn't committed. These showed nothing wrong:
- Histories from the ticket's six cases, bad snapshots and selections, and extreme steps, gaps and
  identifiers.
- 228,000 random histories, checked for panics, and for the rules on order, appending, refusals,
  ending, and the lists' agreement.
- 925,000 staged histories with a known answer, in which whole galaxies blend, go missing or merge.
- Times for crowds of 20,000, for snapshots added in reverse, and for a million particles (57 s).

The bugs appear when the clump finder divides the particles wrongly for a snapshot or more. Inputs
are written as in TICKET.md, with snapshots at steps 0, 10, 20 and so on. The answers are after
`end_run`. Repeating the last snapshot ten times instead gives the same catalog, rows, lines and
flybys.

### Bugs, worst first

1. **A flyby is a major merger if the smaller galaxy briefly gets some of the larger's particles.**
   Gap 30, `A:0-19 B:20-99 | A:0-54 B:55-99 | X:0-99 | A:0-19 B:20-99`.
   - Right: no merger, two galaxies in each row, and B30's line goes back to B0. Both come out
     exactly as they were within the gap (SPEC.md, and rule 3 of NOTES.md). With `A:0-44 B:45-99` at
     step 10, that's the answer.
   - Seen: B10 has `merged` into X20, at 35:45 with a peak ratio of 0.44. B30's line is A10, X20,
     B30, so B has lost its past. The row for step 10 has three galaxies.
   - It needs no blend. Gap 30, `A:0-39 B:40-99 | A:0-68 B:69-99 | A:0-32 B:33-99 | A:0-39 B:40-99`
     has B10 `merged` at 69:31, and B30's line begins at A0, with which it shares no particle.
   - Of 1,620 ways that I moved the boundary between two galaxies for two snapshots, 82 gave a merger.

2. **A galaxy that's partly seen on its way through a smaller one merges, and comes out with that
   one's past.** Gap 40,
   `A:0-99 B:200-249 | A:0-39 B:200-249 | X:0-39,200-249 | X:0-99,200-249 | A:0-99 B:200-249`.
   - Right: no merger, and A40 and B40 go back to A0 and B0, by the same rule. README.md also says
     that a galaxy keeps its line when only scraps of it are seen for a while.
   - Seen: A10 has `merged` into X20 at 50:40. A40's line is B0, B10, X20, X30, A40, though it shares
     no particle with B0. B40 has no past, and no flyby is listed.

3. **A galaxy merges with its own piece if it splits briefly while a visitor is inside.** Gap 40,
   `H:0-99 V:200-229 | H:0-99,200-229 | H:0-59 P:60-99,200-229 | H:0-99,200-229 | H:0-99 V:200-229`.
   - Right: P20 has `rejoined`, H40's line goes back to H0, and there's no merger, as happens without
     V. README.md says that the parent's line carries on, whichever brings more. (It also says that a
     link that moves later doesn't reopen that choice, but doesn't list this among the splits that
     count as mergers.)
   - Seen: H20 has `merged` into H30, at 40:60 with P20 as the primary. H40's line begins at P20. The
     row for step 20 has three galaxies, and V40 has two flybys.

4. **A clump that's unchanged in the next snapshot has dissolved, and its galaxy has passed through
   itself.** Gap 20, `A:0-99 | A:0-49 B:50-99 | A:20-99 S:0-19 | A:20-99 S:0-19`.
   - Right: S20 has `continued` as S30, which has just the same particles, and there's no flyby. Even
     a scrap is only called dissolved "unless it's seen again".
   - Seen: S20 has `dissolved`. S30's line is A10, S30, and it has a flyby whose host is S20.

5. **One flyby is listed twice if the visitor's particles are missed in one snapshot.** Gap 40,
   `H:0-99 V:200-229 | H:0-99,200-229 | H:0-99 | H:0-99,200-229 | H:0-99 V:200-229`.
   - Right: one flyby, since NOTES.md has it "listed once however long it lasts".
   - Seen: H40 and V40 each list V0 to V40 twice, with the hosts H10 and H30, which are one galaxy.

### For the owner to decide

README.md or NOTES.md gives each of these, and I saw each happen.

- **Appending after the end is nearly always refused in a busy run,** though the ticket says that
  adding a snapshot "must still work". Gap 20: end `A:0-99 B:100-149 | A:0-149`, and then
  `A:0-99 B:100-149` at step 20 gets `changes_ended_run`. In toy runs of 40 to 2,000 galaxies, with
  about one in twenty hidden at a time, the next snapshot was refused 45 times out of 45.
- **A split that flickers is a major merger,** though each split lasts one snapshot. Gap 20,
  `A:0-99 | A:0-59 B:60-99 | A:0-99 | A:0-59 B:60-99 | A:0-99` gives one at 60:40, and a flyby.
- **So is a split just after a galaxy was missing.** Gap 30, `A:0-99 | | A:0-59 B:60-99 | A:0-99`
  gives one at 60:40. A piece of a piece, and two pieces that join each other, also make mergers.
- **A gap that's given in snapshots by mistake makes every flyby a merger,** with no warning. Gap 4,
  `A:0-99 B:100-149 | A:0-149 | A:0-99 B:100-149` gives one at 100:50.
- **A stripped galaxy merges if a weak link stands in its way.** Gap 30,
  `A:0-99 B:100-169 | A:0-129 | A:0-129 | B:100-129 | A:0-99 B:100-169` gives a merger at 100:70.
- **A recent remnant that mostly comes out again has merged.** Gap 30, `A:0-99 B:100-189 C:200-279
  H:300-999 | X:0-189,200-279 H:300-999 | H:0-189,200-279,300-999 | Y:100-189,200-279 H:0-99,300-999`
  has X10 merge into H20 at a mass of 180, though only 100 stayed.
- **A galaxy that crosses another and merges elsewhere skews the first one's ratios.** Gap 30,
  `A:0-99 B:100-149 C:200-599 D:700-724 | A:0-149 C:200-599 D:700-724 | A:0-99,700-724
  C:100-149,200-599` has D10 merge at 150:25, and not 100:25, which is below a least ratio of 0.25.
- **A few particles can decide a line or a merger.** With a gap of 20:
  - `A:0-99 | B:99-199` is one galaxy, by one particle.
  - `A:0-99 B:100-199 | A:0-109` is a merger of equals, and with `A:0-108` there's none.
  - `A:0-79 F:80-99 | F:70-99` has A0 merge into its scrap.
  - `A:0-99 B:100-139 | A:0-139 | A:0-129 D:130-139` has no merger, because of the debris.
- **The greatest gap is very slow.** 400 galaxies of 100 particles that merge one by one over 400
  snapshots took 243 s, against 2.3 s with a gap of 4 snapshots.

## 2027-01-08, second review, of debb71a

The code is the same as in the review above, so I looked where that didn't, again through the C
release. These showed nothing wrong:
- Leaks and memory errors under AddressSanitizer, null pointers for empty lists, histories that are
  built, queried and freed on different threads, and README.md's two examples.
- 40,000 random histories with uneven steps. No answer changed with unrelated galaxies beside them,
  and only the scale did with the steps stretched and each particle tripled.
- Flybys in 300,000 random histories, which were in order, and listed by both galaxies.
- Times for identifiers that differ only in their high bits, a clump of 2.4 million particles (6 s),
  32,000 snapshots (1 s), and a noisy cluster with 16,000 satellites (18 s).

I also made 300 small N-body runs with a friends-of-friends finder, and spoiled one snapshot at a time
in staged mergers and flybys. Inputs are written as above, and the gap is 30. The answers are after
`end_run`, and repeating the last snapshot ten times instead gives the same.

### Bugs, worst first

1. **A brief split makes major mergers if a dwarf fell in shortly before, and is in the piece.**
   `H:0-189 S:190-199 | H:0-199 | H:0-119 P:120-199 | H:0-199`.
   - Right: one minor merger, of S0 into H10 at 190:10, no flyby, and P20 has `rejoined`. That's the
     answer if S's particles are in H20, or if the split comes after S's gap. S is an eighth of P20, so
     by README.md it has neither reemerged nor survived. (NOTES.md lets a weak link be a past, but
     H10 holds all of S too, and no limit in README.md gives this case.)
   - Seen: S0 has `continued` as P20, with a flyby through H10. P20 has `merged` at 120:80, with a
     peak ratio of 0.42.
   - With two dwarfs, `H:0-179 S:180-189 T:190-199` at step 0, there's also a merger of equals: T0
     into P20 at 10:10. So two minor mergers are listed as two major ones.
   - It can cost the host its past. With `H:0-104 P:105-199 | H:20-199` at steps 20 and 30, H30's line
     is S0, P20, H30, and the host has `merged` into its dwarf.
   - With a gap of 40, a piece got a past in this way, and so a merger, in 24 of the N-body runs.

2. **A merger is lost if just a scrap of the satellite is seen on its way in.**
   `A:0-99 H:200-399 | S:0-19 H:200-399 | H:20-99,200-399`.
   - Right: A merges into H20, with a peak ratio of 0.5, as it does if S10 isn't found at all. H20 has
     80 of its particles within the gap, and S10 has 20. SPEC.md has the counts choose the descendant,
     and README.md only warns of a missed merger if over nine tenths of the galaxy are lost.
   - Seen: A0 has `continued` as S10, which has `dissolved`, and the catalog is empty.
   - If the scrap falls into a third galaxy, that one gets the major merger. With `G:500-699` at steps
     0 and 10, and `G:0-19,500-699` at step 20, G20 has a merger with a peak ratio of 0.5, and H20 has
     none.
   - With a gap of 40, a galaxy dissolved in this way in 3 of the N-body runs.

### For the owner to decide

Each of these follows from a rule in README.md or NOTES.md, and isn't in the list above.

- **A satellite that falls in just as its host briefly splits can take the main line.**
  `H:0-199 S:200-219 | H:0-104 P:105-219 | H:0-219` gives H20 the line S0, P10, H20. With
  `H:0-159 P:160-219` at step 10 the line is right, but the peak ratio is 0.3, and not 0.1.
- **A merger into a piece is missing from its galaxy's list, and is measured against the piece.**
  `H:0-99 S:200-219 | H:0-59 P:60-99 S:200-219 | H:0-59 P:60-99,200-219 | H:0-99,200-219` gives H30
  no merger, and the catalog one with a peak ratio of 0.5, and not 0.2.
- **One merger can be counted twice.**
  - The satellite splits just before: `A:0-99 B:100-179 | A:0-99 B:100-139 C:140-179 | A:0-179` has
    peak ratios of 0.8 and 0.4.
  - Under a quarter of it is left: `A:0-99 B:100-199 | A:0-175 B:176-199 | A:0-199` has 1 and 0.14.
  - It changes half of its particles: `H:0-199 S:200-239 | H:0-199 S:220-259 | H:0-259` has 0.2 twice.
- **A remnant that's partly missed once goes to the smaller galaxy.** In
  `A:0-99 B:100-179 | X:0-179 | X:50-179 | X:0-179`, B0 has reemerged as X20, though there's only ever
  one clump after step 0. X30's line begins at B0, it has a flyby, and the merger is at step 30, and
  not 10. With `X:49-179`, all of that is right.
- **A galaxy can merge with itself, though it comes back whole.**
  - Part of it is missed, and is then found apart: `A:0-99 | A:0-59 | A:0-59 B:60-99 | A:0-99` has a
    merger at 60:40.
  - It splits, and then passes through another: `H:0-199 V:200-259 | H:0-199 V:200-232 W:233-259 |
    H:0-259 | H:0-259 | H:0-199 V:200-259` has one at 33:27.
- **One wrongly large clump makes a minor merger major.** `H:0-199 S:200-219 | H:0-199
  S:200-219,300-379 | H:0-199 S:200-219 | H:0-219` has a peak ratio of 0.5, and not 0.1.
