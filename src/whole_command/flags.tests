// A corrected run is flagged if its recovery is outside the limits, or its loss breaks a fit.
import sim
import ../lost_core { LostCore }
import ../main { example_blocks, example_pieces, header, reconcile }
import ../test_support/fake_libraries { PanicsOnOddCodes }

with main

test "a length with a digit too many flags its run" {
  expect reconcile(example_blocks, example_pieces.replace("1,40,620,", "1,40,6200,")) == 1
  expect Stdout.out == header + """
    1,piece,1,40,SST,6200,12000,13353,1353,4847,high_recovery
    1,piece,1,670,COAL,250,13353,13408,55,195,high_recovery
    1,piece,1,930,GR,420,13408,13500,92,328,high_recovery
    2,piece,1,1400,SH,930,13500,14400,900,30,
    2,piece,2,0,SST,620,14400,15000,600,20,

    """
  expect Log.lines == [
    "reconcile: the piece in box 1 at 40 mm overlaps the piece or block at 670 mm",
    "reconcile: flagged: run 1 (box 1, 12000 to 13500 mm): its pieces measure 6870 mm, so recovery is over 120%",
    "reconcile: corrected 2 of 2 runs, with 0 mm of lost core and 5420 mm of expansion, and flagged 1 run",
  ]
}

test "a last block with a digit too many flags its run" {
  expect reconcile(example_blocks.replace("15000", "150000"), example_pieces) == 1
  expect Stdout.out == header + """
    1,piece,1,40,SST,620,12000,12620,620,0,
    1,lost,,,,,12620,12740,120,,
    1,piece,1,670,COAL,250,12740,12990,250,0,
    1,lost,,,,,12990,13080,90,,
    1,piece,1,930,GR,420,13080,13500,420,0,
    2,piece,1,1400,SH,930,13500,14430,930,0,low_recovery
    2,lost,,,,,14430,14580,150,,low_recovery
    2,piece,2,0,SST,620,14580,15200,620,0,low_recovery
    2,lost,,,,,15200,150000,134800,,low_recovery

    """
  expect Log.lines == [
    "reconcile: flagged: run 2 (box 1, 13500 to 150000 mm): its pieces measure 1550 mm, so recovery is under 50%",
    "reconcile: corrected 2 of 2 runs, with 135160 mm of lost core and 0 mm of expansion, and flagged 1 run",
  ]
}

test "a log of pieces with only its header flags every run" {
  expect reconcile(example_blocks, "") == 1
  expect Stdout.out == header + """
    1,lost,,,,,12000,13500,1500,,low_recovery
    2,lost,,,,,13500,15000,1500,,low_recovery

    """
  expect Log.lines == [
    "reconcile: flagged: run 1 (box 1, 12000 to 13500 mm): its pieces measure 0 mm, so recovery is under 50%",
    "reconcile: flagged: run 2 (box 1, 13500 to 15000 mm): its pieces measure 0 mm, so recovery is under 50%",
    "reconcile: corrected 2 of 2 runs, with 3000 mm of lost core and 0 mm of expansion, and flagged 2 runs",
  ]
}

test "a run isn't flagged if it's exactly at a limit, or left uncorrected"
    with LostCore = PanicsOnOddCodes {} {
  sim.allow_panics(1)
  blocks = "1,0,10000\n2,0,13000\n3,0,16000\n4,0,19000\n5,0,22000\n6,0,25000\n"
  pieces = "1,10,1500,SST\n2,10,1499,SST\n3,10,3600,CLAY\n4,10,3601,CLAY\n5,10,300,SST?\n"
  expect reconcile(blocks, pieces) == 1
  expect Stdout.out == header + """
    1,piece,1,10,SST,1500,10000,11500,1500,0,
    1,lost,,,,,11500,13000,1500,,
    2,piece,2,10,SST,1499,13000,14499,1499,0,low_recovery
    2,lost,,,,,14499,16000,1501,,low_recovery
    3,piece,3,10,CLAY,3600,16000,19000,3000,600,
    4,piece,4,10,CLAY,3601,19000,22000,3000,601,high_recovery
    5,uncorrected,5,10,SST?,300,,,,,library_failed

    """
  expect Log.lines == [
    "reconcile: flagged: run 2 (box 2, 13000 to 16000 mm): its pieces measure 1499 mm, so recovery is under 50%",
    "reconcile: flagged: run 4 (box 4, 19000 to 22000 mm): its pieces measure 3601 mm, so recovery is over 120%",
    `reconcile: not corrected: run 5 (box 5, 22000 to 25000 mm): the rules library failed on the rock codes "SST?"`,
    "reconcile: corrected 4 of 5 runs, with 3001 mm of lost core and 1201 mm of expansion, and flagged 2 runs",
  ]
}

test "recovery doesn't count logged loss" {
  expect reconcile("1,0,0\n2,0,1000\n", "1,0,400,SST,600\n", columns: "lost_above_mm") == 1
  expect Stdout.out
    == header
      + "1,lost,,,,600,0,600,600,,low_recovery\n1,piece,1,0,SST,400,600,1000,400,0,low_recovery\n"
}

test "wider limits of recovery pass a digit too many, with the same depths" {
  blocks = example_blocks.replace("15000", "150000")
  pieces = example_pieces.replace("1,40,620,", "1,40,6200,")
  expect reconcile(blocks, pieces, "--min-recovery 0 --max-recovery 458") == 0
  expect Stdout.out == header + """
    1,piece,1,40,SST,6200,12000,13353,1353,4847,
    1,piece,1,670,COAL,250,13353,13408,55,195,
    1,piece,1,930,GR,420,13408,13500,92,328,
    2,piece,1,1400,SH,930,13500,14430,930,0,
    2,lost,,,,,14430,14580,150,,
    2,piece,2,0,SST,620,14580,15200,620,0,
    2,lost,,,,,15200,150000,134800,,

    """
}

test "a limit of recovery may be at either end of its range" {
  limits = "--min-recovery {each(0, 100)} --max-recovery {each(100, 10_000)}"
  expect reconcile("1,0,0\n2,0,1000\n", "1,0,1000,SST\n", limits) == 0
}

test "a limit that isn't a whole number in its range stops the command, and its option is named" {
  (option, too_low, too_high) =
    each(("--min-recovery", "-1", "101"), ("--max-recovery", "99", "10001"))
  value = each(too_low, too_high, "100.0", "100%", "1e2", "all", "99999999999999999999", "")
  expect reconcile(example_blocks, example_pieces, "{option} {value}") == 2 and Stdout.out == ""
  expect Log.lines.size == 1 and Log.lines[0].contains(option)
}

test "a short run with no open place is flagged, unless its recovery is" {
  blocks = "1,0,40000\n2,0,41500\n3,0,43000\n4,0,44500\n5,0,46000\n"
  pieces = """
    1,0,1500,GR,
    2,0,700,GR,yes
    2,700,760,GR,yes
    3,0,600,GR,yes
    4,0,930,SH,yes
    4,930,620,SST,yes
    """
  expect reconcile(blocks, pieces, columns: "fits") == 1
  expect Stdout.out == header + """
    1,piece,1,0,GR,1500,40000,41500,1500,0,
    2,piece,2,0,GR,700,41500,42200,700,0,broken_fit
    2,piece,2,700,GR,760,42200,42960,760,0,broken_fit
    2,lost,,,,,42960,43000,40,,broken_fit
    3,piece,3,0,GR,600,43000,43600,600,0,low_recovery
    3,lost,,,,,43600,44500,900,,low_recovery
    4,piece,4,0,SH,930,44500,45400,900,30,
    4,piece,4,930,SST,620,45400,46000,600,20,

    """
  expect Log.lines == [
    "reconcile: flagged: run 2 (box 2, 41500 to 43000 mm): it has no open place, so 40 mm of lost core breaks the fit at its bottom",
    "reconcile: flagged: run 3 (box 3, 43000 to 44500 mm): its pieces measure 600 mm, so recovery is under 50%",
    "reconcile: corrected 4 of 4 runs, with 940 mm of lost core and 50 mm of expansion, and flagged 2 runs",
  ]
}

test "an empty run between two pieces that fit is flagged, whatever recovery is allowed" {
  blocks = "1,0,0\n2,0,1000\n3,0,2000\n4,0,3000\n"
  expect reconcile(blocks, "1,0,1000,GR,y\n3,0,1000,GR,y\n", "--min-recovery 0", columns: "fits")
    == 1
  expect Stdout.out == header + """
    1,piece,1,0,GR,1000,0,1000,1000,0,
    2,lost,,,,,1000,2000,1000,,broken_fit
    3,piece,3,0,GR,1000,2000,3000,1000,0,

    """
}
