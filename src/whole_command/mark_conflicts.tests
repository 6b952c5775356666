// A run whose marks can't be true is reported and left uncorrected.
import ../lost_core { LostCore }
import ../main { all_marks, header, reconcile }

with main

test "runs whose marks can't be true are reported, and the batch goes on" {
  blocks = "1,0,50000\n2,0,51500\n3,0,53000\n4,0,54500\n5,0,56000\n"
  pieces = "1,0,1300,SST,,,201\n2,0,1400,SST,,,50\n3,0,1400,SST,yes,,\n4,0,1550,SH,,10,\n"
  expect reconcile(blocks, pieces, columns: all_marks) == 1
  expect Stdout.out == header + """
    1,uncorrected,1,0,SST,1300,,,,,marks_conflict
    2,uncorrected,2,0,SST,1400,,,,,marks_conflict
    3,piece,3,0,SST,1400,53000,54400,1400,0,
    3,lost,,,,,54400,54500,100,,
    4,uncorrected,4,0,SH,1550,,,,,marks_conflict

    """
  expect Log.lines == [
    "reconcile: not corrected: run 1 (box 1, 50000 to 51500 mm): marks conflict: 201 mm of loss is logged, but the shortfall is 200 mm",
    "reconcile: not corrected: run 2 (box 2, 51500 to 53000 mm): marks conflict: the piece in box 2 at 0 mm logs loss at a fit",
    "reconcile: not corrected: run 4 (box 4, 54500 to 56000 mm): marks conflict: 10 mm of loss is logged, but the shortfall is 0 mm",
    "reconcile: corrected 1 of 4 runs, with 100 mm of lost core and 0 mm of expansion",
  ]
}

test "a run can't log more loss than it's short of, and the rules aren't asked about it" {
  (length, shortfall) = each((700, 300), (1000, 0), (1100, 0))
  (above, below) = each((1, shortfall), (2_147_483_647, 2_147_483_647))
  expect reconcile("1,0,0\n2,0,1000\n", "1,0,{length},SST,,{above},{below}\n", columns: all_marks)
    == 1
  expect Stdout.out == header + "1,uncorrected,1,0,SST,{length},,,,,marks_conflict\n"
  expect Log.lines == [
    "reconcile: not corrected: run 1 (box 1, 0 to 1000 mm): marks conflict: {above + below} mm of loss is logged, but the shortfall is {shortfall} mm",
    "reconcile: corrected 0 of 1 runs, with 0 mm of lost core and 0 mm of expansion",
  ]
  expect LostCore.place never called
}

test "the first piece that logs loss at a closed place is named, even if too much is logged" {
  pieces = "1,0,300,SST,y,0,0\n1,300,300,SST,y,,900\n1,600,300,SST,y,5,\n"
  expect reconcile("1,0,0\n2,0,{each(800, 1000)}\n", pieces, columns: all_marks) == 1
  expect Log.lines[0].ends_with("the piece in box 1 at 300 mm logs loss at a fit")
}

test "blocks that are out of order come before a conflict of marks" {
  expect reconcile("1,0,1000\n2,0,0\n", "1,0,700,SST,yes,5000,\n", columns: all_marks) == 1
  expect Stdout.out == header + "1,uncorrected,1,0,SST,700,,,,,blocks_out_of_order\n"
}
