// A run whose blocks are out of order is reported and left uncorrected.
import csv
import ../main { Printed, header, reconcile }

with main

// A log of pieces in which each of the first `count` boxes holds one piece of 3 m.
fn full_boxes(count: Size) -> Text {
  List.filled_by(count, at => "{at + 1},10,3000,SST\n").join("")
}

test "runs with blocks out of order are reported, and the batch goes on" {
  expect reconcile("1,0,0\n2,0,9000\n3,0,2000\n4,0,3000\n", "2,0,900,GR\n3,0,1000,GR\n") == 1
  expect Stdout.out == header + """
    2,uncorrected,2,0,GR,900,,,,,blocks_out_of_order
    3,piece,3,0,GR,1000,2000,3000,1000,0,

    """
  expect Log.lines == [
    "reconcile: not corrected: run 1 (box 1, 0 to 9000 mm): blocks out of order: it would cross the one at 2000 mm",
    "reconcile: not corrected: run 2 (box 2, 9000 to 2000 mm): blocks out of order: the bottom one is no deeper than the top",
    "reconcile: corrected 1 of 3 runs, with 0 mm of lost core and 0 mm of expansion",
  ]
}

test "core between two blocks at one depth spoils the runs beside it, but a block logged twice doesn't" {
  blocks = "1,0,7000\n2,0,10000\n3,0,13000\n4,0,13000\n5,0,19000\n6,0,22000\n6,5,22000\n7,0,25000\n"
  expect reconcile(blocks, full_boxes(6)) == 1
  expect Stdout.out == header + """
    1,piece,1,10,SST,3000,7000,10000,3000,0,
    2,uncorrected,2,10,SST,3000,,,,,blocks_out_of_order
    3,uncorrected,3,10,SST,3000,,,,,blocks_out_of_order
    4,uncorrected,4,10,SST,3000,,,,,blocks_out_of_order
    5,piece,5,10,SST,3000,19000,22000,3000,0,
    7,piece,6,10,SST,3000,22000,25000,3000,0,

    """
  expect Log.lines == [
    "reconcile: not corrected: run 2 (box 2, 10000 to 13000 mm): blocks out of order: there's core between two blocks at 13000 mm",
    "reconcile: not corrected: run 3 (box 3, 13000 to 13000 mm): blocks out of order: there's core between two blocks at 13000 mm",
    "reconcile: not corrected: run 4 (box 4, 13000 to 19000 mm): blocks out of order: there's core between two blocks at 13000 mm",
    "reconcile: not corrected: run 6 (box 6, 22000 to 22000 mm): blocks out of order: the bottom one is no deeper than the top",
    "reconcile: corrected 3 of 7 runs, with 0 mm of lost core and 0 mm of expansion",
  ]
}

test "a run that's shallower than an earlier one is refused, and so is the earlier one" {
  blocks = "1,0,100000\n2,0,103000\n3,0,6000\n4,0,9000\n5,0,112000\n6,0,115000\n"
  expect reconcile(blocks, full_boxes(5)) == 1
  expect Stdout.out == header + """
    1,uncorrected,1,10,SST,3000,,,,,blocks_out_of_order
    2,uncorrected,2,10,SST,3000,,,,,blocks_out_of_order
    3,uncorrected,3,10,SST,3000,,,,,blocks_out_of_order
    4,uncorrected,4,10,SST,3000,,,,,blocks_out_of_order
    5,piece,5,10,SST,3000,112000,115000,3000,0,

    """
  expect Log.lines == [
    "reconcile: not corrected: run 1 (box 1, 100000 to 103000 mm): blocks out of order: run 3 is later in the boxes, but shallower",
    "reconcile: not corrected: run 2 (box 2, 103000 to 6000 mm): blocks out of order: the bottom one is no deeper than the top",
    "reconcile: not corrected: run 3 (box 3, 6000 to 9000 mm): blocks out of order: run 1 is earlier in the boxes, but deeper",
    "reconcile: not corrected: run 4 (box 4, 9000 to 112000 mm): blocks out of order: it would cross the one at 100000 mm",
    "reconcile: corrected 1 of 5 runs, with 0 mm of lost core and 0 mm of expansion",
  ]
}

test "whichever block is given another's depth, no core is placed at a wrong one" {
  // Box n really has the core from 3n to 3n + 3 m.
  (mistyped, copied) = (each(1..=6), each(1..=6))
  blocks =
    [1, 2, 3, 4, 5, 6].map(box => "{box},0,{3000 * if box == mistyped { copied } else { box }}\n")
  expect reconcile(blocks.join(""), full_boxes(5)) == if mistyped == copied { 0 } else { 1 }

  for row in csv.decode<Printed>(Stdout.out.utf8_lossy(), ',') {
    some(run) = row.run else panic("a piece is outside the blocks")
    expect row.kind == "uncorrected" or (row.top_mm == 3000 * run and row.length_mm == 3000)
  }
}
