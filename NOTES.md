# Notes

## Open questions about the spec
- Is it right to refuse ditto marks that the rule of three numbers misses? That rule lets a row vanish
  if it has a number such as `300.0` or `+300`, which the logs accept, or if three columns of dittos
  split its numbers among several cells. Rules 7 and 16 forbid that. So the command also stops if a
  lone quote mark joins two lines that each have a whole row's cells, or if the header has a pair of
  ditto marks, as README.md says.

## Rules that must always hold
1. Every corrected piece lies between its run's top and bottom blocks, so no depth crosses a block.
2. The pieces of a run keep their measured order and never overlap.
3. A run's corrected piece lengths and its lost core add up to exactly its block-to-block length.
4. A run whose blocks are out of order is reported and left uncorrected.
5. The rules library never adds more lost core to a run than the run is short of.
6. A crash of the rules library costs only the run that it crashed on. The batch goes on, with the
   same rules.
7. Every measured piece is in the output exactly once, corrected or not.
8. A corrected run is flagged just when its recovery is outside the limits, or it's short and has no
   open place. The limits never change a depth.
9. The command exits with 0 only if nothing was left uncorrected or flagged.
10. Corrected depths never go back up the hole, from the table's first row to its last.
11. Lost core never lies between two pieces that fit, except at the bottom of a flagged run.
12. In a corrected run, every place has at least the loss that was logged there.
13. Logging a piece as two that fit, with the same rock, run, total length and outer marks, changes
    no other row of the table.
14. `--min-gap` never moves a piece by more than its value.
15. `--min-gap` changes no piece's length, and no run's total of lost core.
16. Ditto marks never make a piece or a block vanish from a table that's written.
17. A piece is reported as overlapping just when more than half of it lies past the next piece or
    block in its box.

## Other rules
- The log of blocks begins with one for the depth where coring began, which is the first run's top.
- A piece belongs to the run in which its upper end lies. One that starts exactly at a block's
  position comes after that block.
- A run with no pieces is all lost core, and its recovery is 0%.
- Overlaps are reported in the order of the boxes, before the batch begins and so before any other
  report.
- The summary counts a flagged run as corrected too, and mentions flags only if there are any.
- A run's blocks are out of order if the bottom one is shallower than the top, if another block's
  depth is strictly between them, or if another run has the same two depths. So with blocks at 10,
  13, 12 and 16 m, no run is corrected.
- A run whose two blocks have the same depth is out of order. If it holds any piece, so is every run
  with a block at that depth, anywhere in the hole, and that's the reason that each report gives. If
  it holds none, the block was only logged twice, and spoils no other run, but the exit code is 1.
- Of the runs that pass those tests, if one is later in the boxes than another and shallower, both are
  out of order. That holds even if one is empty, or the library would fail on it. Each one's report
  names the shallowest later run that it conflicts with, or if there's none, the deepest earlier one.
- Pieces before the first block or after the last are reported and left uncorrected.
- Two pieces at one position, or any faulty row or rule, stop the command before it writes anything.
- A byte that isn't UTF-8, even in a column that's ignored, stops the command with 2. The message
  names the first one's line, counting LF, CR LF or CR as a line's end, and says to save the log as
  CSV UTF-8.
- In looking for hidden rows, the header counts as a row, a CR alone is a line break, and any kind of
  space is set aside wherever it is, so `1 000` is just digits.
- A run on which the rules library crashes is reported and left uncorrected, since a guess would look
  like the site's own answer.
- The library is asked only about runs that are short of more than their logged loss, and whose marks
  can be true, so an odd rock code in any other does no harm. It's asked even if the run has no open
  place, so there an odd code or a missing rule leaves the run uncorrected, and not flagged.
- A mark of `fits` closes its places even on the hole's first piece, which has no piece before it.
- A run with no pieces has one place, its bottom, which is closed if the next piece fits.
- A logged loss of 0 is the same as no mark. Loss that's logged on a piece outside the blocks is
  ignored.
- A run that isn't short, and logs loss at a closed place, is reported for that place and not for the
  two lengths.
- `--min-gap` never closes up a gap that holds logged loss. The whole gap stays, with any part that the
  rules put there, and takes the length of closed gaps as any other that's left does. The owner has
  settled this.
- If a short run has both an odd rock code and a rock with no rule, the first of them decides its
  problem. A code with a zero byte in it comes before either, and has no rule even if `*` has one.
- When loss is shared out or pieces shrink, each running total is rounded down to a millimetre.
- A tiny piece can shrink to 0 mm.
- If the rules file's contents change during the batch, or it's removed, and the library then
  crashes, the command stops with 2, so that a hole never mixes two sets of rules. It stops too if
  the library fails twice in a row to give the rules' checksum.
- Moving the rules or their folder during a batch, or repointing a link to them, may count as
  removing them. The owner has settled this.
- Depths, positions and lengths go up to 2,147,483,647 mm, the most that the library is sure to hold.
  A piece is at least 1 mm long.
- Columns are found by name, and others are ignored, but no two may have the same name. Spaces around
  an unquoted cell are dropped.
- No option may be given twice, so a hole's pieces have to be in one log.
- `--out` may not name an input. A rock code that a spreadsheet would run as a formula is written
  with a ' before it.
