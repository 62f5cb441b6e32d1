# Reviews

## 2027-01-08, of 07844a3

I called the C release from a caller that isn't committed. These showed nothing wrong:
- Histories from the ticket's six cases, bad snapshots and selections, and extreme steps, gaps and
  identifiers.
- 228,000 random histories, checked for panics, and for the rules on order, appending, refusals,
  ending, and the lists' agreement.
- 925,000 staged histories with a known answer, in which whole galaxies blend, go missing or merge.
- Times for crowds of 20,000, for snapshots added in reverse, and for a million particles (57 s).

The bugs appear when the clump finder divides the particles wrongly for a snapshot or more. Inputs
are written as in TICKET.md, with snapshots at steps 0, 10, 20 and so on. The answers are after
`end_run`. Repeating the last snapshot ten times instead gives the same catalog, rows, lines and
flybys.

### Bugs, worst first

1. **A flyby is a major merger if the smaller galaxy briefly gets some of the larger's particles.**
   Gap 30, `A:0-19 B:20-99 | A:0-54 B:55-99 | X:0-99 | A:0-19 B:20-99`.
   - Right: no merger, two galaxies in each row, and B30's line goes back to B0. Both come out
     exactly as they were within the gap (SPEC.md, and rule 3 of NOTES.md). With `A:0-44 B:45-99` at
     step 10, that's the answer.
   - Seen: B10 has `merged` into X20, at 35:45 with a peak ratio of 0.44. B30's line is A10, X20,
     B30, so B has lost its past. The row for step 10 has three galaxies.
   - It needs no blend. Gap 30, `A:0-39 B:40-99 | A:0-68 B:69-99 | A:0-32 B:33-99 | A:0-39 B:40-99`
     has B10 `merged` at 69:31, and B30's line begins at A0, with which it shares no particle.
   - Of 1,620 ways that I moved the boundary between two galaxies for two snapshots, 82 gave a merger.

2. **A galaxy that's partly seen on its way through a smaller one merges, and comes out with that
   one's past.** Gap 40,
   `A:0-99 B:200-249 | A:0-39 B:200-249 | X:0-39,200-249 | X:0-99,200-249 | A:0-99 B:200-249`.
   - Right: no merger, and A40 and B40 go back to A0 and B0, by the same rule. README.md also says
     that a galaxy keeps its line when only scraps of it are seen for a while.
   - Seen: A10 has `merged` into X20 at 50:40. A40's line is B0, B10, X20, X30, A40, though it shares
     no particle with B0. B40 has no past, and no flyby is listed.

3. **A galaxy merges with its own piece if it splits briefly while a visitor is inside.** Gap 40,
   `H:0-99 V:200-229 | H:0-99,200-229 | H:0-59 P:60-99,200-229 | H:0-99,200-229 | H:0-99 V:200-229`.
   - Right: P20 has `rejoined`, H40's line goes back to H0, and there's no merger, as happens without
     V. README.md says that the parent's line carries on, whichever brings more. (It also says that a
     link that moves later doesn't reopen that choice, but doesn't list this among the splits that
     count as mergers.)
   - Seen: H20 has `merged` into H30, at 40:60 with P20 as the primary. H40's line begins at P20. The
     row for step 20 has three galaxies, and V40 has two flybys.

4. **A clump that's unchanged in the next snapshot has dissolved, and its galaxy has passed through
   itself.** Gap 20, `A:0-99 | A:0-49 B:50-99 | A:20-99 S:0-19 | A:20-99 S:0-19`.
   - Right: S20 has `continued` as S30, which has just the same particles, and there's no flyby. Even
     a scrap is only called dissolved "unless it's seen again".
   - Seen: S20 has `dissolved`. S30's line is A10, S30, and it has a flyby whose host is S20.

5. **One flyby is listed twice if the visitor's particles are missed in one snapshot.** Gap 40,
   `H:0-99 V:200-229 | H:0-99,200-229 | H:0-99 | H:0-99,200-229 | H:0-99 V:200-229`.
   - Right: one flyby, since NOTES.md has it "listed once however long it lasts".
   - Seen: H40 and V40 each list V0 to V40 twice, with the hosts H10 and H30, which are one galaxy.

### For the owner to decide

README.md or NOTES.md gives each of these, and I saw each happen.

- **Appending after the end is nearly always refused in a busy run,** though the ticket says that
  adding a snapshot "must still work". Gap 20: end `A:0-99 B:100-149 | A:0-149`, and then
  `A:0-99 B:100-149` at step 20 gets `changes_ended_run`. In toy runs of 40 to 2,000 galaxies, with
  about one in twenty hidden at a time, the next snapshot was refused 45 times out of 45.
- **A split that flickers is a major merger,** though each split lasts one snapshot. Gap 20,
  `A:0-99 | A:0-59 B:60-99 | A:0-99 | A:0-59 B:60-99 | A:0-99` gives one at 60:40, and a flyby.
- **So is a split just after a galaxy was missing.** Gap 30, `A:0-99 | | A:0-59 B:60-99 | A:0-99`
  gives one at 60:40. A piece of a piece, and two pieces that join each other, also make mergers.
- **A gap that's given in snapshots by mistake makes every flyby a merger,** with no warning. Gap 4,
  `A:0-99 B:100-149 | A:0-149 | A:0-99 B:100-149` gives one at 100:50.
- **A stripped galaxy merges if a weak link stands in its way.** Gap 30,
  `A:0-99 B:100-169 | A:0-129 | A:0-129 | B:100-129 | A:0-99 B:100-169` gives a merger at 100:70.
- **A recent remnant that mostly comes out again has merged.** Gap 30, `A:0-99 B:100-189 C:200-279
  H:300-999 | X:0-189,200-279 H:300-999 | H:0-189,200-279,300-999 | Y:100-189,200-279 H:0-99,300-999`
  has X10 merge into H20 at a mass of 180, though only 100 stayed.
- **A galaxy that crosses another and merges elsewhere skews the first one's ratios.** Gap 30,
  `A:0-99 B:100-149 C:200-599 D:700-724 | A:0-149 C:200-599 D:700-724 | A:0-99,700-724
  C:100-149,200-599` has D10 merge at 150:25, and not 100:25, which is below a least ratio of 0.25.
- **A few particles can decide a line or a merger.** With a gap of 20:
  - `A:0-99 | B:99-199` is one galaxy, by one particle.
  - `A:0-99 B:100-199 | A:0-109` is a merger of equals, and with `A:0-108` there's none.
  - `A:0-79 F:80-99 | F:70-99` has A0 merge into its scrap.
  - `A:0-99 B:100-139 | A:0-139 | A:0-129 D:130-139` has no merger, because of the debris.
- **The greatest gap is very slow.** 400 galaxies of 100 particles that merge one by one over 400
  snapshots took 243 s, against 2.3 s with a gap of 4 snapshots.
