# Reviews

## 2027-01-07, of 89ab75a: no bug found

**Tried, on the built program**
- 6,000 random holes against a separate model of README.md and NOTES.md, with marks, misordered
  blocks, odd codes, missing rules, both limits and `--min-gap`. Every table and exit code matched.
- Odd headings, numbers and rock codes, the largest numbers, empty logs, a log given twice, swapped
  logs, and the table fed back in.
- Pipes, links, a full disk, `--out` naming an input by another name, and three batches saving to one
  file. Interrupting, pausing and killing a batch, killing the library, and a slow reader.
- Editing and replacing the rules during a batch, with and without a crash after it.
- One run of 2,000,000 shuffled pieces takes about 3 s. A crash costs about 11 ms, so 5,000 runs that
  all crash take 57 s, and each still gets its report.

**For the owner to decide.** Each of these was seen, and each could be what's wanted. The first five
give depths that a geologist would call wrong, with exit code 0 and no warning. Unless they say
otherwise, they have the rule `* below 1`, and one run from 1000 to 2000 mm.

1. **Ditto marks can hide pieces.** With this log, the GR piece isn't in the table, and the run has
   400 mm of lost core for 100. By CSV's rules the two marks quote one note, which takes in every row
   between them. Should a cell with a line break in it be refused, or reported?

       box,position_mm,length_mm,rock,note
       1,0,300,SST,grey
       1,300,300,SST,"
       1,600,300,GR,"

2. **A heading that's nearly right loses its marks.** `Fits` stops the command, but `fit`, `fits?`,
   `lost_above`, and `fits` with a no-break space or a line break after it are ignored like any other
   column. The last two look right in a spreadsheet. Two pieces of 400 mm that are marked as fitting
   then get 100 mm of lost core between them. Should the command name the columns that it ignores?
3. **A slip that leaves recovery within the limits isn't noticed,** as README.md says. Blocks at 1000,
   2100 and 3000 mm for 1000, 2000 and 3000, around two pieces of 1000 mm, give 100 mm of lost core
   and 100 mm of expansion. Pieces that overlap in their box pass too: 400 mm at position 0 and 400 mm
   at position 1, as when one is logged twice. Should such an overlap be reported?
4. **A file that's cut short in its last line is taken as whole.** A length of `300` that's cut to
   `30` adds 270 mm of lost core, and `COAL` cut to `CO` gets the rule for `*`. Sound files may lack a
   last line ending too, so the most that could be done is to warn.
5. **Two holes in one log of pieces are taken as one,** if no positions clash and recovery stays
   within the limits. A `hole` column is ignored like any other.
6. **`--min-gap` leaves a short gap that holds logged loss,** which its ticket would close. That's the
   open question in NOTES.md.
7. **Repointing a link to the rules can stop a batch, though the rules are the same.** With
   `--rules cur/r`, point the link `cur` at another folder with an identical `r` during the batch.
   The next crash stops it with 2, as "changed during the batch or can't be loaded again", and the old
   table is kept. NOTES.md gives only new contents or removal as reasons to stop. Renaming an identical
   copy over the file doesn't stop it.
8. **Killing the helper process that starts the library ends the batch with 101,** where README.md
   gives 2 for a batch that couldn't finish. The old table is kept. Killing the library's own process
   doesn't end the batch.
