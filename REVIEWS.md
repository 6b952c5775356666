# Reviews

## 2027-01-07, of 89ab75a: no bug found

**Tried, on the built program**
- 6,000 random holes against a separate model of README.md and NOTES.md, with marks, misordered
  blocks, odd codes, missing rules, both limits and `--min-gap`. Every table and exit code matched.
- Odd headings, numbers and rock codes, the largest numbers, empty logs, a log given twice, swapped
  logs, and the table fed back in.
- Pipes, links, a full disk, `--out` naming an input by another name, and three batches saving to one
  file. Interrupting, pausing and killing a batch, killing the library, and a slow reader.
- Editing and replacing the rules during a batch, with and without a crash after it.
- One run of 2,000,000 shuffled pieces takes about 3 s. A crash costs about 11 ms, so 5,000 runs that
  all crash take 57 s, and each still gets its report.

**For the owner to decide.** Each of these was seen, and each could be what's wanted. The first five
give depths that a geologist would call wrong, with exit code 0 and no warning. Unless they say
otherwise, they have the rule `* below 1`, and one run from 1000 to 2000 mm.

1. **Ditto marks can hide pieces.** With this log, the GR piece isn't in the table, and the run has
   400 mm of lost core for 100. By CSV's rules the two marks quote one note, which takes in every row
   between them. Should a cell with a line break in it be refused, or reported?

       box,position_mm,length_mm,rock,note
       1,0,300,SST,grey
       1,300,300,SST,"
       1,600,300,GR,"

2. **A heading that's nearly right loses its marks.** `Fits` stops the command, but `fit`, `fits?`,
   `lost_above`, and `fits` with a no-break space or a line break after it are ignored like any other
   column. The last two look right in a spreadsheet. Two pieces of 400 mm that are marked as fitting
   then get 100 mm of lost core between them. Should the command name the columns that it ignores?
3. **A slip that leaves recovery within the limits isn't noticed,** as README.md says. Blocks at 1000,
   2100 and 3000 mm for 1000, 2000 and 3000, around two pieces of 1000 mm, give 100 mm of lost core
   and 100 mm of expansion. Pieces that overlap in their box pass too: 400 mm at position 0 and 400 mm
   at position 1, as when one is logged twice. Should such an overlap be reported?
4. **A file that's cut short in its last line is taken as whole.** A length of `300` that's cut to
   `30` adds 270 mm of lost core, and `COAL` cut to `CO` gets the rule for `*`. Sound files may lack a
   last line ending too, so the most that could be done is to warn.
5. **Two holes in one log of pieces are taken as one,** if no positions clash and recovery stays
   within the limits. A `hole` column is ignored like any other.
6. **`--min-gap` leaves a short gap that holds logged loss,** which its ticket would close. That's the
   open question in NOTES.md.
7. **Repointing a link to the rules can stop a batch, though the rules are the same.** With
   `--rules cur/r`, point the link `cur` at another folder with an identical `r` during the batch.
   The next crash stops it with 2, as "changed during the batch or can't be loaded again", and the old
   table is kept. NOTES.md gives only new contents or removal as reasons to stop. Renaming an identical
   copy over the file doesn't stop it.
8. **Killing the helper process that starts the library ends the batch with 101,** where README.md
   gives 2 for a batch that couldn't finish. The old table is kept. Killing the library's own process
   doesn't end the batch.

## 2027-01-07, of f77f4a0: no bug found

This looked where the review above didn't. Its eight cases still stand, since no code has changed.

**Tried, on the built program**
- 1,500 random marked holes, each against three changed copies of itself: with its rows and columns
  shuffled and other quoting, notes and line endings; with a piece logged as two that fit; and moved
  down to the greatest depth. No row changed that shouldn't have.
- Logs as spreadsheets save them: 16,384 columns, a million blank rows, nameless columns, byte-order
  marks, UTF-16, semicolons, `1.000`, `1E+02`, `NULL`, and rock codes that look like formulas. Each was
  read rightly, or refused with 2.
- Surviving a crash with the standard streams closed, an empty environment, ignored signals, one core,
  few file descriptors and odd file names, and after two idle minutes. Moving the folders during a batch.
- 20,000 crashes between sound runs: 4 minutes, with no growth in memory or open files, and every sound
  run corrected. 500,000 runs, all sound, all flagged or all refused, take under 5 s.

The C library alone also read 200,000 random rules files under the address and undefined-behaviour
sanitizers. It had no fault, and never placed more than the shortfall.

**For the owner to decide.** Each of these was seen, and each could be what's wanted. The first three
give wrong depths with exit code 0 and no warning. Unless they say otherwise, the rule is `* below 1`.

1. **A piece that lies across a block in its box isn't noticed.** Take blocks at positions 0, 1000 and
   2000 of one box, for 1000, 2000 and 3000 mm, and pieces of 800, 300 and 700 mm at 0, 1001 and 1301.
   Mismeasure the second position as 999. That piece goes to run 1, as NOTES.md says, though 299 of its
   300 mm lie past the block. It's put at 1727 to 2000 mm for 2000 to 2300, and run 1 gets 100 mm of
   expansion for 200 mm of lost core. Should such a piece be reported?
2. **A block that's left out of the log joins two runs.** With those blocks, 600 mm at position 0 and
   1000 mm at 1000, leave out the middle block. The second piece is put at 1800 to 2800 mm, across the
   real block. The joined run's recovery lies between those of its parts, so the limits can't catch
   this if both are within them. Should a run that's longer than the core barrel be flagged?
3. **A mistyped rock code quietly takes the rule for `*`.** With example/site.rules, and 400 mm of coal
   above 390 mm of `SST` in a run from 1000 to 2000 mm, `C0AL` with a zero puts the coal at 1000 mm for
   1090. Should the command list the codes that had no rule of their own?
4. **Some sound rules files can't be opened.** If the path that's given has a byte that isn't UTF-8, as
   with a folder named `café` in Latin-1, the command stops with 2 and says "No such file or
   directory", though the file is there. The logs and `--out` work with such names. An ordinary file
   under /dev, as with `--rules /dev/stdin < site.rules` or one in shared memory, stops it with 2 too,
   in a message about a "foreign module" that doesn't begin with `reconcile:`.
5. **Renaming the folder that the batch runs in can stop it,** much as in case 7 above. With
   `--rules r`, the next crash stops it with 2, though `r` is unchanged and still in its working folder.
   Removing the program's own folder does the same, and the message blames the rules. The old table is
   kept, but the batch's work is lost.
6. **`--out` is compared with the inputs only at the start.** If it's replaced by a link to the log of
   blocks while the command is still reading its input, the table overwrites that log.
7. **Two gaps that README.md and NOTES.md name are real, but unlikely to hurt.** A piece of 1 mm above
   one of 1000 mm, in a run of 1000 mm, shrinks to nothing with no flag. And a short search found two
   different rules files with one checksum. Swapping them before a crash mixed both in one table.
