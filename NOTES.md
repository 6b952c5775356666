# Notes

## Open questions about the spec
- **Which runs does a mistyped block spoil?** With blocks at 10, 13, 12 and 16 m, only the middle run
  goes backward. But correcting the other two could put a piece across the block at 12 or 13 m, and
  two pieces at one depth. So a run's blocks also count as out of order if another block's depth is
  strictly between them, or if another run has the same two depths.
- **Are two blocks at the same depth out of order?** Taken as yes, since no piece fits between them.
  The runs on either side are still corrected.
- **What becomes of a run on which the rules library crashes?** It's reported and left uncorrected,
  since a guess would look like the site's own answer.
- **What's the top of the first run?** Blocks mark the ends of runs, and coring seldom starts at the
  surface. So the log of blocks has to begin with one for the depth where coring began.

## Rules that must always hold
1. Every corrected piece lies between its run's top and bottom blocks, so no depth crosses a block.
2. The pieces of a run keep their measured order and never overlap.
3. A run's corrected piece lengths and its lost core add up to exactly its block-to-block length.
4. A run whose blocks are out of order is reported and left uncorrected.
5. The rules library never adds more lost core to a run than the run is short of.
6. A crash of the rules library costs only the run that it crashed on. The batch goes on, with the
   same rules.
7. Every measured piece is in the output exactly once, corrected or not.
