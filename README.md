# Core Block Depth Reconciler

Gives every measured piece of drill core a corrected top and bottom depth, between the driller's
depth blocks. Length that's missing from a run is lost core, and the site's C library of lost-core
rules says where it goes. Extra length is expansion, and the run's pieces shrink in proportion.

Build it with `stet build`, which needs a C compiler. Keep tmp/main.foreign beside the program.

    tmp/main --rules example/site.rules --blocks example/blocks.csv --pieces example/pieces.csv

prints this table. With `--out FILE` it's saved instead, whole or not at all.

    run,kind,box,position_mm,rock,measured_mm,top_mm,bottom_mm,length_mm,expansion_mm,problem
    1,piece,1,40,SST,620,12000,12620,620,0,
    1,lost,,,,,12620,12740,120,,
    1,piece,1,670,COAL,250,12740,12990,250,0,
    1,lost,,,,,12990,13080,90,,
    1,piece,1,930,GR,420,13080,13500,420,0,
    2,piece,1,1400,SH,930,13500,14400,900,30,
    2,piece,2,0,SST,620,14400,15000,600,20,

A piece that can't be corrected has the kind `uncorrected`, no depths, and a `problem`:
`blocks_out_of_order`, `library_failed`, `no_rule` or `outside_blocks`. Standard error has a line for
each such run, and a summary. These begin with `reconcile:`, and a crash's trace doesn't.

It exits with 0 if everything was corrected, with 1 if the table is complete but something was left
uncorrected, and with 2 if it couldn't finish.

## The input
All lengths and depths are whole millimetres. `position_mm` is the distance from the start of a
numbered box, along its rows, to a block or to a piece's upper end. Rows may be in any order.

- **Blocks** is a CSV file with `box`, `position_mm` and `depth_mm`. The first block marks where
  coring began, and each later one ends a run.
- **Pieces** is a CSV file with `box`, `position_mm`, `length_mm` and `rock`.
- **Rules** is an ordinary file, not a pipe, with a line `CODE PLACE WEIGHT [MAX_MM]` for each rock,
  and `*` for any other. Each piece takes a share of its run's loss by weight, up to its maximum, and
  that goes `above`, `below` or `around` it. Loss that no piece takes goes to the bottom of the run.
  lostcore/lostcore.h has the details.

The library crashes on a rock code that isn't 1 to 8 ASCII letters and digits. It runs in a process
of its own, so that costs one run. The rules are then loaded again, and the batch goes on.

## What's proved, and what isn't
Proved, whatever the library answers:
- Every corrected piece lies between its run's blocks, and no other block's depth is inside that run.
- A run's pieces keep their order and never overlap.
- A run's corrected lengths and lost core add up to exactly its block-to-block length.
- A run whose bottom block is no deeper than its top one is left uncorrected. If the blocks only get
  deeper, the check of their order refuses no run.
- Dividing a hole into runs keeps every piece once, in box order, between the blocks that it lay
  between.
- Pieces keep their measured lengths unless their run is overfull. Then none grows, and there's no
  lost core.

Checked on every call: the library never assigns more lost core than the run is short of. If it did,
the run would be left uncorrected, as after a crash.

Only tested: the C library, that a short run is corrected as it advises, recovery from its crashes,
reading the logs, the reports and totals, and that each piece reaches the table with its own depths.
A hole of 500,000 pieces with 200 crashes takes about 4 seconds and 75 MB.
