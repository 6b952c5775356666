# Core Block Depth Reconciler

This command works out how deep in a drill hole each piece of rock core came from.

A driller brings up core a few metres at a time, and each such stretch is called a **run**. The core
is laid in numbered boxes, and a wooden **depth block** after each run shows how deep the hole then
was. A geologist later measures every piece. The pieces seldom add up to the distance between their
two blocks, because some core is lost in drilling and some swells.

The command fits each run's pieces between its blocks, and gives every piece a corrected top and
bottom depth. If the pieces fall short, the missing length is **lost core**, and the site's library
of rules says where it goes. If they're too long, the extra is **expansion**, and they shrink in
proportion.

## Correcting a hole
Build the program, which needs a C compiler, and run it on the hole in example/. If you move the
program, keep tmp/main.foreign beside it.

    stet build
    tmp/main --rules example/site.rules --blocks example/blocks.csv --pieces example/pieces.csv

It prints this table, and then a summary on standard error. Run 1 is 210 mm short, so it has rows of
lost core. Run 2 is 50 mm too long, so its pieces shrink.

    run,kind,box,position_mm,rock,measured_mm,top_mm,bottom_mm,length_mm,expansion_mm,problem
    1,piece,1,40,SST,620,12000,12620,620,0,
    1,lost,,,,,12620,12740,120,,
    1,piece,1,670,COAL,250,12740,12990,250,0,
    1,lost,,,,,12990,13080,90,,
    1,piece,1,930,GR,420,13080,13500,420,0,
    2,piece,1,1400,SH,930,13500,14400,900,30,
    2,piece,2,0,SST,620,14400,15000,600,20,
    reconcile: corrected 2 of 2 runs, with 210 mm of lost core and 50 mm of expansion

Add `--out FILE` to save the table instead. It's saved whole or not at all, and never over an input.

For a hole of your own, write three files like those in example/. Every length and depth is in whole
millimetres. A `position_mm` is the distance from the start of the box, along its rows, to a block
or to a piece's upper end.

- **The log of blocks** is a CSV file with `box`, `position_mm` and `depth_mm`. The first block
  marks where coring began, and each later one ends a run.
- **The log of pieces** is a CSV file with `box`, `position_mm`, `length_mm` and `rock`.
- **The rules** have a line `CODE PLACE WEIGHT [MAX_MM]` for each rock, and the code `*` stands for
  any other. Each piece takes a share of its run's loss by weight, up to its maximum, and that goes
  `above`, `below` or `around` it. Loss that no piece takes goes to the bottom of the run.
  lostcore/lostcore.h has the details.

## Checking the result
The command exits with 0 if everything was corrected and nothing flagged, with 1 if the table is
complete but something was left uncorrected or flagged, and with 2 if it couldn't finish. Each such
run gets a line on standard error, and pieces outside the blocks are reported there too. These lines
begin with `reconcile:`, and a crash's trace doesn't.

A piece that can't be corrected has the kind `uncorrected` and no depths. A **flagged** run keeps
its depths, but needs another look, since something in the logs may be mistyped. Either way, the
`problem` on each row says why.

| Problem | The pieces are | Because |
|-|-|-|
| `outside_blocks` | uncorrected | They lie before the first block or after the last. |
| `blocks_out_of_order` | uncorrected | The depths on the run's blocks can't be trusted. |
| `marks_conflict` | uncorrected | The run's marks, which are described below, can't be true. |
| `no_rule` | uncorrected | A rock has no rule, and there's none for `*`. |
| `library_failed` | uncorrected | The rules library crashed on the run, or gave it too much loss. |
| `low_recovery` | flagged | The run's recovery is under `--min-recovery`. |
| `high_recovery` | flagged | The run's recovery is over `--max-recovery`. |
| `broken_fit` | flagged | The run's lost core had to go where the core is marked as fitting. |

A run's **recovery** is its pieces' measured length, as a percentage of its block-to-block length,
with no rounding. One that's exactly at a limit isn't flagged. `--min-recovery` takes a whole number
from 0 to 100, and is 50 by default. `--max-recovery` takes one from 100 to 10000, and is 120 by
default.

A piece **overlaps** if more than half of it lies past the next greater position in its box that has
a piece or a block. It gets a line on standard error, whether or not it's corrected. The logs can't
tell which number is wrong, so nothing else changes, not even the exit code.

### Slips that give wrong depths with no warning
Check the logs for these yourself, since the command can pass them with exit code 0.

- **A mistyped length or depth** isn't noticed if it leaves recovery within the limits, unless it
  also makes an overlap or puts blocks out of order.
- **A block that's left out of the log** joins two runs into one, so a piece can be placed across
  the real block.
- **A log that's cut short in its last line** is taken as whole if that line can still be read, as
  when a length of `300` is cut to `30`.
- **Two holes in one log** are taken as one, if no positions clash and recovery stays within the
  limits. A `hole` column doesn't keep them apart.
- **A mistyped rock code,** such as `C0AL` with a zero, takes the rule for `*`.
- **Marks under an unknown heading,** such as `fitted` or `loss_above_mm`, are lost, because any
  unknown column is ignored.

## Marking what fits, and where core was lost
The log of pieces may have any of three more columns, which are called **marks**. An empty cell is
no mark, and any value but these stops the command with 2.

- `fits` is `yes` or `y` if this piece's upper end fits the piece before it in the boxes, and
  otherwise `no` or `n`, in either case.
- `lost_above_mm` and `lost_below_mm` are **logged loss** just above or below this piece, in its own
  run, from 0 to 2,147,483,647. It doesn't count toward recovery.

A run has a **place** for loss above each piece, and one at its bottom. A place is **closed** if the
next piece in the boxes fits, even if that piece is in a later run, uncorrected or outside the
blocks. Other places are open. Fits change nothing in a run that isn't short. In one that is:

1. Logged loss goes where it was logged. Two amounts at one place add up.
2. The rules share out the rest. Neighbours in the run that fit and have the same rock code, in
   either case, count as one piece, with one share and one maximum.
3. Whatever that puts at a closed place moves, whole, to the run's nearest open place, by the
   measured length of core between them. A tie goes to the deeper, and no maximum limits this.
4. If the run has no open place, all its loss goes to its bottom. It's flagged `broken_fit`, unless
   it has a recovery flag.

A run is left as `marks_conflict` if it logs loss at a closed place, or more loss than it's short
of. `blocks_out_of_order` comes before that.

With `--pieces example/marked_pieces.csv`, the command above prints this table. The coal fits the
sandstone, so all of run 1's loss goes below it. The row's `measured_mm` shows the 70 mm that was
logged there.

    run,kind,box,position_mm,rock,measured_mm,top_mm,bottom_mm,length_mm,expansion_mm,problem
    1,piece,1,40,SST,300,12000,12300,300,0,
    1,piece,1,340,SST,320,12300,12620,320,0,
    1,piece,1,670,COAL,250,12620,12870,250,0,
    1,lost,,,,70,12870,13080,210,,
    1,piece,1,930,GR,420,13080,13500,420,0,
    2,piece,1,1400,SH,930,13500,14400,900,30,
    2,piece,2,0,SST,620,14400,15000,600,20,

## Keeping tiny gaps out of the table
A **gap** is a row of lost core. `--min-gap MM` takes a whole number from 0 to 10000, and is 0 by
default, which closes nothing. It works down each corrected run, flagged or not:

- A gap that's shorter than MM is closed up and added to the run's next gap, which is then judged at
  its new length.
- If the last gap is then shorter than MM, it's added to the nearest gap that's left above it. If
  there's none, it stays.
- A gap that holds any logged loss is never closed up, though others can be added to it.

So with `--min-gap 10`, five gaps of 5 mm become 10 mm at the second and 15 mm at the fourth. A
rock's maximum doesn't limit what's added to a gap. The pieces keep their lengths, and move up or
down to suit. The flags, the reports, the summary and the exit code don't change.

## What's proved, and what's only tested
The proofs begin with the rows that the CSV reader gives, and end with the rows that the CSV writer
is given. They hold whatever the library answers, for a batch that runs to its end. **They don't
show that the logs were read as you meant them,** or that the program never panics. A panic can
leave the table incomplete, with another exit code such as 101.

**These are proved.**
- Every piece has exactly one row, in the order of the boxes, with its own measurements.
- Every corrected piece lies between its run's blocks. The pieces keep their order and never
  overlap, and corrected depths never go back up the hole.
- A run's corrected lengths and lost core add up to exactly its block-to-block length.
- A run whose blocks are out of order is left uncorrected. One whose blocks and marks are sound is
  corrected, unless it needs an answer from the library and gets none.
- In a short run that's corrected, the pieces keep their lengths, and each place has exactly the
  loss that the library's answer, the marks and `--min-gap` give it. In any other corrected run, no
  piece grows, and each is within a millimetre of its share in proportion.
- In a corrected run, logged loss stays where it was logged. Lost core never lies between two pieces
  that fit, except at the bottom of a flagged run.
- Blocks count as out of order, marks conflict, runs are flagged and pieces overlap just when this
  page says so. Each such run or piece is reported once.
- The summary's totals agree with the table, and a complete table has exit code 0 just if nothing
  was left uncorrected or flagged.
- If the library gives the same answer to the same question, `--min-gap` moves no piece by more than
  its value. Logging a piece as two that fit, with the same rock, total length and outer marks, then
  changes nothing else in its run.

**These are checked each time that the library is asked.** It never assigns more lost core than the
run is short of, and its rules still have the checksum that they began with.

**These are only tested.**
- The C library reads the rules, shares out loss by them, and gives the same answer to the same
  question. A good answer does come back, and after a crash the rules are loaded again.
- The command line and the files are read rightly, sound input is accepted, and faulty input is
  refused. That includes ditto marks, misspelt headings, bad bytes and where the rules can be.
- The rows are written rightly as CSV, and `--out` is saved whole and never over an input.
- The reports and the summary print the right words and numbers, and an uncorrected piece has the
  right name for its `problem`.
- Logging a piece as two changes no row of any other run.

On generated holes, the whole command also has to match a plain version of itself, in
src/model.tests. `stet prove --list-claims` lists every claim, and `stet test --scripts` runs every
test.

## The fine print
### Blocks that are out of order
A run's blocks are out of order if any of these is true.

- The bottom one is no deeper than the top, another block's depth is strictly between them, or
  another run has the same two depths.
- One of them has a depth that's on both blocks of a run that holds a piece.
- The run passes those tests, and so does another that's earlier in the boxes and deeper, or later
  and shallower. The logs can't tell which is wrong, so each one's report names a run that it
  conflicts with.

**The last test can refuse many sound runs.** Two blocks at 6 and 9 m for 106 and 109 m spoil every
run before them that's deeper. Look first at the run that most of the reports name.

### The logs
Both logs have to be in UTF-8. Their rows may be in any order, except that a run with no core has
both its blocks at one position, and the upper one has to be logged first.

A heading that's nearly a mark's, such as `Fits` or `Lost Above (mm)`, stops the command with 2,
even beside the right one. That's any whose ASCII letters, in lower case, are `fit` or `fits`, or
begin with `lostabove` or `lostbelow`.

CSV reads all that's between two ditto marks (`"`) as one cell, which would hide rows. So the
command stops with 2, and names the row's first line, if it finds any of these in any column of
either log.

- A cell has a line break, and three or more of its parts between commas and line breaks are just
  digits, spaces aside.
- A quote mark that stands alone between commas or line breaks joins two lines that each have a
  whole row's cells.
- Two such marks enclose a heading that's blank or has a comma.

**This can refuse a true note** of several lines, such as a list of dips. Put it on one line.

### The rules and their library
The rules have to be in an ordinary file, not a pipe, and can't be under /dev, /proc or /sys, even
by a link. Their path, as it's given, has to be UTF-8, with no line feed and none of the private
characters U+10FE80 to U+10FEFF. Otherwise the command stops with 2. To get round a folder's name,
use a link to it, or run the command inside it.

The library is asked only about a run whose blocks and marks are sound, and that's short of more
than its logged loss. It crashes on a rock code that isn't 1 to 8 ASCII letters and digits. That
costs one run, and then the rules are loaded again and the batch goes on.

**The rules file is read again only after a crash,** so until then an edit isn't noticed. If the
file has changed or gone by then, or two tries in a row to get its checksum fail, the command stops
with 2, so that a hole doesn't mix two sets of rules. The checksum has 32 bits, so a file could be
crafted to match it.

### Speed
A hole of 500,000 pieces with 200 crashes takes about 4 seconds and 100 MB. One run of 500,000
pieces that fit takes about a second and 155 MB.
