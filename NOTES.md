# Notes

## Rules that must always hold
1. Every corrected piece lies between its run's top and bottom blocks, so no depth crosses a block.
2. The pieces of a run keep their measured order and never overlap, and corrected depths never go
   back up the hole, from the table's first row to its last.
3. A run's corrected piece lengths and its lost core add up to exactly its block-to-block length.
4. A run whose blocks are out of order is reported and left uncorrected.
5. The rules library never adds more lost core to a run than the run is short of.
6. A crash of the rules library costs only the run that it crashed on. The batch goes on, with the
   same rules.
7. A table that's written has every measured piece exactly once, corrected or not, and ditto marks
   never make a piece or a block vanish from it.
8. A corrected run is flagged just when its recovery is outside the limits, or it's short and has no
   open place. The limits never change a depth.
9. The command exits with 0 only if nothing was left uncorrected or flagged.
10. Lost core never lies between two pieces that fit, except at the bottom of a flagged run.
11. In a corrected run, every place has at least the loss that was logged there.
12. Logging a piece as two that fit, with the same rock, run, total length and outer marks, changes
    no other row of the table.
13. `--min-gap` never moves a piece by more than its value, and changes no piece's length and no
    run's total of lost core.
14. A piece is reported as overlapping just when more than half of it lies past the next piece or
    block in its box.

## Other rules

### The command line and the logs
- No option may be given twice, so a hole's pieces have to be in one log.
- Two pieces at one position, or any faulty row or rule, stop the command before it writes anything.
- Depths, positions and lengths go up to 2,147,483,647 mm, the most that the library is sure to hold.
  A piece is at least 1 mm long.
- Columns are found by name, and no two may have the same name. Spaces around an unquoted cell are
  dropped.
- A byte that isn't UTF-8, even in a column that's ignored, stops the command with 2. The message
  names the first one's line, counting LF, CR LF or CR as a line's end, and says to save the log as
  CSV UTF-8.
- In looking for hidden rows, the header counts as a row, a CR alone is a line break, and any kind of
  space is set aside wherever it is, so `1 000` is just digits.

### Runs and marks
- A piece belongs to the run in which its upper end lies. One that starts exactly at a block's
  position comes after that block.
- A run with no pieces is all lost core, and its recovery is 0%. Its one place is its bottom.
- A block that's logged twice, with no piece between the two, makes an empty run that's out of order.
  That spoils no other run, but the exit code is 1.
- A run can put another out of order even if it's empty, or the library would fail on it.
- A mark of `fits` closes its places even on the hole's first piece, which has no piece before it.
- A logged loss of 0 is the same as no mark. Loss that's logged on a piece outside the blocks is
  ignored.
- When loss is shared out or pieces shrink, each running total is rounded down to a millimetre, so a
  tiny piece can shrink to 0 mm.

### The rules library
- The library is asked about a run even if it has no open place, so there an odd code or a missing
  rule leaves the run uncorrected, and not flagged.
- If a short run has both an odd rock code and a rock with no rule, the first of them decides its
  problem. A code with a zero byte in it comes before either, and has no rule even if `*` has one.
- Moving the rules or their folder during a batch, or repointing a link to them, may count as a
  change of the rules.

### The table and the reports
- A rock code that a spreadsheet would run as a formula is written with a ' before it.
- Overlaps are reported in the order of the boxes, before the batch begins and so before any other
  report.
- If there's core between two blocks at one depth, that's the reason in the report of every run with
  a block at that depth.
- A run that conflicts with several others is reported with the shallowest later one, or if there's
  none, the deepest earlier one.
- A run that isn't short, and logs loss at a closed place, is reported for that place and not for the
  two lengths.
- The summary counts a flagged run as corrected too, and mentions flags only if there are any.
