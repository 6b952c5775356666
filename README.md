# Core Block Depth Reconciler

Gives every measured piece of drill core a corrected top and bottom depth, between the driller's
depth blocks. Length that's missing from a run is lost core, and the site's C library of lost-core
rules says where it goes. Extra length is expansion, and the run's pieces shrink in proportion.

Build it with `stet build`, which needs a C compiler. Keep tmp/main.foreign beside the program.

    tmp/main --rules example/site.rules --blocks example/blocks.csv --pieces example/pieces.csv

prints this table. With `--out FILE` it's saved instead, whole or not at all.

    run,kind,box,position_mm,rock,measured_mm,top_mm,bottom_mm,length_mm,expansion_mm,problem
    1,piece,1,40,SST,620,12000,12620,620,0,
    1,lost,,,,,12620,12740,120,,
    1,piece,1,670,COAL,250,12740,12990,250,0,
    1,lost,,,,,12990,13080,90,,
    1,piece,1,930,GR,420,13080,13500,420,0,
    2,piece,1,1400,SH,930,13500,14400,900,30,
    2,piece,2,0,SST,620,14400,15000,600,20,

A piece that can't be corrected has the kind `uncorrected`, no depths, and a `problem`:
`blocks_out_of_order`, `marks_conflict`, `library_failed`, `no_rule` or `outside_blocks`. Standard
error has a line for each such run, and a summary. These begin with `reconcile:`, and a crash's trace
doesn't.

If a run is later in the boxes than another, and shallower, the logs can't tell which is wrong. So if
both pass the other tests of block order, which are listed below, both are `blocks_out_of_order`, and
each one's report names a run that it conflicts with. **This can refuse many sound runs.** Two blocks
at 6 and 9 m for 106 and 109 m spoil every run before them that's deeper. Look first at the run that
most of the reports name.

A run's recovery is the sum of its pieces' measured lengths, as a percentage of its block-to-block
length, with no rounding. A corrected run is flagged if that's outside the limits, since a number may
be mistyped. One that's exactly at a limit isn't. A flagged run keeps its depths, each of its rows has
`low_recovery` or `high_recovery` as its `problem`, and it gets a line on standard error. **A slip
that leaves recovery within the limits isn't noticed.**

- `--min-recovery P` takes a whole number from 0 to 100, and is 50 if it's left out.
- `--max-recovery P` takes one from 100 to 10000, and is 120 if it's left out.

If more than half of a piece's length lies past the next greater position in its box that has a piece
or a block, it gets a line on standard error, whether or not it's corrected:

    reconcile: the piece in box 1 at 999 mm overlaps the piece or block at 1000 mm

Exactly half isn't reported. The logs can't tell which number is wrong, so **an overlap changes nothing
else, not even the exit code.**

It exits with 0 if everything was corrected and nothing flagged, with 1 if the table is complete but
something was left uncorrected or flagged, and with 2 if it couldn't finish.

## The input
All lengths and depths are whole millimetres. `position_mm` is the distance from the start of a
numbered box, along its rows, to a block or to a piece's upper end. Both logs are in UTF-8, and
their rows may be in any order, with one exception. A run with no core has both its blocks at one
position, and the upper one has to be logged first.

- **Blocks** is a CSV file with `box`, `position_mm` and `depth_mm`. The first block marks where
  coring began, and each later one ends a run.
- **Pieces** is a CSV file with `box`, `position_mm`, `length_mm` and `rock`, and any of the three
  columns of marks below.
- **Rules** is an ordinary file, not a pipe, with a line `CODE PLACE WEIGHT [MAX_MM]` for each rock,
  and `*` for any other. Each piece takes a share of its run's loss by weight, up to its maximum, and
  that goes `above`, `below` or `around` it. Loss that no piece takes goes to the bottom of the run.
  lostcore/lostcore.h has the details.

There are two limits on where the rules can be, and breaking either stops the command with 2.
- Their path, as it's given, has to be UTF-8, with no line feed and none of the private characters
  U+10FE80 to U+10FEFF. To get round a folder's name, use a link to it, or run the command inside it.
- They can't be under /dev, /proc or /sys, even by a link. That rules out /dev/stdin and /dev/shm.

CSV reads all that's between two ditto marks (`"`) as one cell, which would hide rows. So in every
column of both logs, a cell that holds a line break is split at its commas and line breaks. If three or
more parts are just digits, spaces aside, the command stops with 2, and names the line where that row
begins. **This can refuse a true note** of several lines, such as a list of dips. Put it on one line.
The command stops in the same way, whatever the numbers, if a quote mark that stands alone between
commas or line breaks joins two lines that each have a whole row's cells, or if two such marks enclose
a heading that's blank or has a comma.

The library crashes on a rock code that isn't 1 to 8 ASCII letters and digits. It runs in a process
of its own, so that costs one run. The rules are then loaded again, and the batch goes on.

## Marking what fits, and where core was lost
- `fits` is `yes` or `y` if this piece's upper end fits the piece before it in the boxes, and
  otherwise `no` or `n`, in either case.
- `lost_above_mm` and `lost_below_mm` are logged loss just above or below this piece, in its own run,
  from 0 to 2,147,483,647.

An empty cell is no mark, and any other value stops the command with 2. So does a heading that's
nearly one of these, such as `Fits`, `fit?` or `Lost Above (mm)`, even beside the right one. That's
one whose ASCII letters, in lower case, are `fit` or `fits`, or begin with `lostabove` or `lostbelow`.
**Any other column is ignored without warning,** so marks under `fitted` or `loss_above_mm` are lost.

With example/marked_pieces.csv as the log of pieces,

    box,position_mm,length_mm,rock,fits,lost_above_mm,lost_below_mm
    1,40,300,SST,,,
    1,340,320,SST,yes,,
    1,670,250,COAL,yes,,70
    1,930,420,GR,no,,
    1,1400,930,SH,,,
    2,0,620,SST,yes,,

the command above prints this table. Run 1 is 210 mm short, and 70 mm of that was logged. The two
pieces of sandstone take one share of the rest. The 80 mm that the rules put between them and the
coal moves below the coal, where a `lost` row's `measured_mm` shows the part that was logged.

    run,kind,box,position_mm,rock,measured_mm,top_mm,bottom_mm,length_mm,expansion_mm,problem
    1,piece,1,40,SST,300,12000,12300,300,0,
    1,piece,1,340,SST,320,12300,12620,320,0,
    1,piece,1,670,COAL,250,12620,12870,250,0,
    1,lost,,,,70,12870,13080,210,,
    1,piece,1,930,GR,420,13080,13500,420,0,
    2,piece,1,1400,SH,930,13500,14400,900,30,
    2,piece,2,0,SST,620,14400,15000,600,20,

A run has a place for loss above each piece, and one at its bottom. A place is closed if the next
piece in the boxes fits, even if that piece is in a later run, uncorrected or outside the blocks.
Other places are open. Fits change nothing in a run that isn't short. In one that is:

1. Logged loss goes where it was logged. Two amounts at one place add up.
2. The rules share out any that's left of the shortfall. Neighbours in the run that fit and have the
   same rock code, in either case, count as one piece, with one share and one maximum.
3. Whatever that puts at a closed place moves, whole, to the run's nearest open place, by the
   measured length of core between them. A tie goes to the deeper, and no maximum limits this.
4. If the run has no open place, all its loss goes to its bottom. It's flagged `broken_fit`, in the
   same way as for its recovery, unless it has a recovery flag.

A run is left uncorrected, as `marks_conflict`, if it logs loss at a closed place, or more loss than
it's short of. `blocks_out_of_order` comes before that. Recovery counts only the pieces.

## Keeping tiny gaps out of the table
`--min-gap MM` takes a whole number from 0 to 10000, and is 0 if it's left out, which closes nothing.
A gap is a `lost` row of the table without the option. In each corrected run, flagged or not:

- From the top down, a gap that's shorter than MM is closed up and added to the run's next gap, which
  is then judged at its new length. A gap of exactly MM stays.
- If the last gap is then shorter than MM, it's added to the nearest gap that's left above it. If
  there's none, it stays, however short.
- **A gap that holds logged loss is never closed up,** however short, so that the loss stays where
  the geologist logged it. Other gaps can still be added to it.

So with `--min-gap 10`, six gaps of 4 mm become 12 mm at the third and 12 mm at the sixth. Five gaps
of 5 mm become 10 mm at the second and 15 mm at the fourth. The pieces keep their lengths, and move up
or down to suit, never by more than MM. A rock's maximum doesn't limit what's added to a gap. The
option doesn't change the flags, the reports, the summary or the exit code.

## What's proved, and what isn't
The proofs begin with the rows that the CSV reader gives, and end with the rows that the CSV writer
is given. They hold whatever the library answers, for a batch that runs to its end. **They don't show
that the logs were read as you meant them.** The checks for ditto marks and misspelt headings are
only tested.

**The hole**
- The batch works through all the blocks and pieces that were read. No two pieces share a position.
- Each pair of blocks that are neighbours in the boxes makes a run. Every piece is kept once, in box
  order, in the run that it lies in. A piece is called outside the blocks only if it is.
- A run's bottom is closed to lost core just if the next piece in the boxes fits, wherever that is.
- A run's blocks count as out of order just if one of these is true, so blocks that only get deeper
  spoil no run.
  - The bottom one is no deeper than the top, another block's depth is between them, or another run
    has the same depths.
  - One of them has a depth that's on both blocks of a run that holds a piece.
  - The run passes those tests, and so does another that's earlier and deeper, or later and shallower.

**Each run**
- Every corrected piece lies between its run's blocks. The pieces keep their order and never overlap.
- A run's corrected lengths and lost core add up to exactly its block-to-block length.
- A run whose blocks are out of order is reported and left uncorrected.
- Any other run is left as `marks_conflict` just if it logs loss at a closed place, or more loss than
  it's short of. Its report is about the first piece that logs loss at a closed place, if any does.
- If a run's blocks are in order and its marks don't conflict:
  - If it isn't short, it's corrected, with no lost core. No piece grows, and each is within a
    millimetre of the length that shrinking in proportion gives it.
  - If it's short and all its loss was logged, it's corrected, with just that loss.
  - Otherwise the library is asked about its rocks and the loss that wasn't logged. If an answer
    comes back, the run is corrected. The library is asked about no other run.
- In a short run that's corrected, the pieces keep their measured lengths. Each place has exactly the
  loss that the four steps under "Marking what fits" and then `--min-gap` give it. With no marks and
  no `--min-gap`, that's what the library gave, with the rest at the bottom.
- Lost core never lies between two pieces that fit, except at the bottom of a flagged run.
- In a corrected run, every place has at least the loss that was logged there, whatever `--min-gap`
  is.
- Any gap that's left shorter than `--min-gap` holds logged loss, or is all that its run lost.
- As long as the library gives the same answer to the same question:
  - `--min-gap` moves no piece by more than its value, and changes no piece's length and no run's
    total of lost core.
  - Logging a piece as two that fit, with the same rock, total length and outer marks, changes
    nothing else in its run. The run has the same flag, lost core and other depths, and its marks
    conflict just if they did.
- A corrected run is flagged just when its recovery is outside the limits, as low or high, or else
  it's short with no open place. The flag is on every one of its rows. An uncorrected run is never
  flagged. The limits have no part in placing the pieces.

**The table and the reports**
- Every piece has exactly one row, in box order, with its own measurements. A corrected piece's row
  has its own depths and expansion, and an uncorrected one's has none.
- Each place with loss has one `lost` row, which shows the part that was logged, if any was.
- A corrected run's rows go from its top block to its bottom one, with no gap and no overlap.
- Corrected depths never go back up the hole, from the table's first row to its last.
- Each run that's left uncorrected or flagged gets one report, and no other run gets any. Pieces
  outside the blocks are reported too.
- A piece is reported as overlapping just when more than half of it lies past the next piece or block
  in its box. There's one line for each, which is about that piece and that next position.
- The summary's totals count every run once, as corrected or not, and count the flagged ones. Their
  lost core and expansion are the sums of the table's.
- Once the table is complete, the exit code is 0 if nothing was left uncorrected or flagged, and 1
  otherwise.

It's also proved that a batch gives up just if the table can't be written, or if the library's rules
fail the second check below. It exits with 2 then. It isn't proved that the program never panics. If
it does, the exit code can be another, such as 101, and the table may be incomplete.

**Checked each time that the library is asked about a run**
- It never assigns more lost core than the run is short of. If it did, the run would be left
  uncorrected, as after a crash.
- The rules that it has loaded still have the checksum that they began with. The check also fails if
  two tries in a row to get the checksum fail. **The rules file is read again only after a crash,** so
  until then an edit isn't noticed, and the batch keeps the old rules. The checksum has 32 bits, so a
  file could be crafted to match it.

**Only tested**
- The C library and its glue: reading the rules, and sharing out the loss by them.
- That a good answer does come back from the library's process, and that after a crash the rules are
  loaded again. test/crash.sh and test/large.sh crash the real library.
- That the library gives the same answer to the same question.
- Opening the right files and parsing their CSV, with the marks and their headings, and writing the
  rows as CSV to the output.
- That logging a piece as two changes no other row of the whole table. The proof is of its own run.
- That ditto marks never hide a piece or a block, on made-up logs with the marks in any cell.
- Reading the two limits and `--min-gap` from the command line, and their defaults.
- Finding the line of a byte that isn't UTF-8.
- That sound input is accepted, so that the batch begins at all.
- The limits on where the rules can be.
- That `--out` is saved whole or not at all, and can't name an input.
- The words and numbers that are printed in the reports and the summary, and the `problem` names of
  uncorrected pieces.

src/model.tests is a plain version of the whole command. On generated holes, the table, the reports
and the exit code have to match it exactly. A hole of 500,000 pieces with 200 crashes takes about 4
seconds and 100 MB. One run of 500,000 pieces that fit takes about a second and 155 MB.
