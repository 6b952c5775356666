// How --min-gap closes up small gaps. The worked cases come first, and then made-up holes.
import random
import sim
import ../lost_core { LostCore }
import ../main { Printed, all_marks, example_blocks, example_pieces, header, reconcile }
import ../test_support/fake_libraries { PanicsOnOddCodes }
import ../test_support/made_up_holes { printed_rows, random_marked_boxes, random_min_gap }

with main

test "--min-gap adds short gaps to the next, until it's long enough" {
  pieces = """
    1,0,246,SST
    1,246,246,SST
    1,492,246,SST
    1,738,246,SST
    1,984,246,SST
    1,1230,246,SST
    """
  expect reconcile("1,0,100000\n2,0,101500\n", pieces, "--min-gap 10") == 0
  expect Stdout.out == header + """
    1,piece,1,0,SST,246,100000,100246,246,0,
    1,piece,1,246,SST,246,100246,100492,246,0,
    1,piece,1,492,SST,246,100492,100738,246,0,
    1,lost,,,,,100738,100750,12,,
    1,piece,1,738,SST,246,100750,100996,246,0,
    1,piece,1,984,SST,246,100996,101242,246,0,
    1,piece,1,1230,SST,246,101242,101488,246,0,
    1,lost,,,,,101488,101500,12,,

    """
}

test "--min-gap 0 keeps every gap" {
  pieces = """
    1,0,246,SST
    1,246,246,SST
    1,492,246,SST
    1,738,246,SST
    1,984,246,SST
    1,1230,246,SST
    """
  expect reconcile("1,0,100000\n2,0,101500\n", pieces, "--min-gap 0") == 0
  expect Stdout.out == header + """
    1,piece,1,0,SST,246,100000,100246,246,0,
    1,lost,,,,,100246,100250,4,,
    1,piece,1,246,SST,246,100250,100496,246,0,
    1,lost,,,,,100496,100500,4,,
    1,piece,1,492,SST,246,100500,100746,246,0,
    1,lost,,,,,100746,100750,4,,
    1,piece,1,738,SST,246,100750,100996,246,0,
    1,lost,,,,,100996,101000,4,,
    1,piece,1,984,SST,246,101000,101246,246,0,
    1,lost,,,,,101246,101250,4,,
    1,piece,1,1230,SST,246,101250,101496,246,0,
    1,lost,,,,,101496,101500,4,,

    """
}

test "a gap of exactly --min-gap stays, and a short last one is added to the one above" {
  pieces = "1,0,295,SST\n1,295,295,SST\n1,590,295,SST\n1,885,295,SST\n1,1180,295,SST\n"
  expect reconcile("1,0,100000\n2,0,101500\n", pieces, "--min-gap 10") == 0
  expect Stdout.out == header + """
    1,piece,1,0,SST,295,100000,100295,295,0,
    1,piece,1,295,SST,295,100295,100590,295,0,
    1,lost,,,,,100590,100600,10,,
    1,piece,1,590,SST,295,100600,100895,295,0,
    1,piece,1,885,SST,295,100895,101190,295,0,
    1,lost,,,,,101190,101205,15,,
    1,piece,1,1180,SST,295,101205,101500,295,0,

    """
}

test "a run keeps one gap, however short, and passes nothing to the next run" {
  pieces = "1,0,500,SST\n1,500,494,SST\n1,994,500,GR\n2,0,700,SST\n2,700,793,SST\n"
  expect reconcile("1,0,100000\n2,0,101500\n3,0,103000\n", pieces, "--min-gap 10") == 0
  expect Stdout.out == header + """
    1,piece,1,0,SST,500,100000,100500,500,0,
    1,piece,1,500,SST,494,100500,100994,494,0,
    1,lost,,,,,100994,101000,6,,
    1,piece,1,994,GR,500,101000,101500,500,0,
    2,piece,2,0,SST,700,101500,102200,700,0,
    2,piece,2,700,SST,793,102200,102993,793,0,
    2,lost,,,,,102993,103000,7,,

    """
}

test "a rock's maximum doesn't limit what's added to a gap" {
  pieces = "1,0,300,SST\n1,300,400,GR\n1,700,400,SH\n"
  expect reconcile("1,0,100000\n2,0,101500\n", pieces, "--min-gap 140") == 0
  expect Stdout.out == header + """
    1,piece,1,0,SST,300,100000,100300,300,0,
    1,piece,1,300,GR,400,100300,100700,400,0,
    1,piece,1,700,SH,400,100700,101100,400,0,
    1,lost,,,,,101100,101500,400,,

    """
}

test "--min-gap opens no fit, and leaves an expanded run alone" {
  pieces = """
    1,0,300,SST,,,
    1,300,200,SST,yes,,
    1,500,400,SLT,no,,
    1,900,276,COAL,yes,,
    1,1176,300,SST,no,,
    2,0,930,SH,no,,
    2,930,620,SST,yes,,
    """
  expect reconcile(
    "1,0,100000\n2,0,101500\n3,0,103000\n",
    pieces,
    "--min-gap 10",
    columns: all_marks,
  ) == 0
  expect Stdout.out == header + """
    1,piece,1,0,SST,300,100000,100300,300,0,
    1,piece,1,300,SST,200,100300,100500,200,0,
    1,piece,1,500,SLT,400,100500,100900,400,0,
    1,piece,1,900,COAL,276,100900,101176,276,0,
    1,lost,,,,,101176,101200,24,,
    1,piece,1,1176,SST,300,101200,101500,300,0,
    2,piece,2,0,SH,930,101500,102400,900,30,
    2,piece,2,930,SST,620,102400,103000,600,20,

    """
}

test "--min-gap closes gaps in a flagged run, and leaves an uncorrected one alone"
    with LostCore = PanicsOnOddCodes {} {
  sim.allow_panics(1)
  pieces = "1,0,200,SST\n1,200,200,CLAY\n1,400,200,SST\n2,0,700,SST\n2,700,790,SST?\n"
  expect reconcile("1,0,100000\n2,0,101500\n3,0,103000\n", pieces, "--min-gap 200") == 1
  expect Stdout.out == header + """
    1,piece,1,0,SST,200,100000,100200,200,0,low_recovery
    1,lost,,,,,100200,101100,900,,low_recovery
    1,piece,1,200,CLAY,200,101100,101300,200,0,low_recovery
    1,piece,1,400,SST,200,101300,101500,200,0,low_recovery
    2,uncorrected,2,0,SST,700,,,,,library_failed
    2,uncorrected,2,700,SST?,790,,,,,library_failed

    """
}

test "--min-gap leaves a short gap where loss was logged" {
  // Without the option the gaps are 4, 6, 4, 4, 4 and 4 mm, and 2 mm of the second was logged.
  pieces = """
    1,0,246,SST,
    1,246,246,SST,2
    1,492,246,SST,
    1,738,246,SST,
    1,984,246,SST,
    1,1230,244,SST,
    """
  expect reconcile("1,0,0\n2,0,1500\n", pieces, "--min-gap 12", columns: "lost_below_mm") == 0
  expect Stdout.out == header + """
    1,piece,1,0,SST,246,0,246,246,0,
    1,piece,1,246,SST,246,246,492,246,0,
    1,lost,,,,2,492,502,10,,
    1,piece,1,492,SST,246,502,748,246,0,
    1,piece,1,738,SST,246,748,994,246,0,
    1,piece,1,984,SST,246,994,1240,246,0,
    1,lost,,,,,1240,1256,16,,
    1,piece,1,1230,SST,244,1256,1500,244,0,

    """
}

test "--min-gap keeps the whole of a gap that holds logged loss" {
  pieces = "1,0,370,SST,,,3\n1,370,370,SST,,,\n1,740,370,SST,,,\n1,1110,371,SST,,,\n"
  expect reconcile("1,0,100000\n2,0,101500\n", pieces, "--min-gap 10", columns: all_marks) == 0
  expect Stdout.out == header + """
    1,piece,1,0,SST,370,100000,100370,370,0,
    1,lost,,,,3,100370,100377,7,,
    1,piece,1,370,SST,370,100377,100747,370,0,
    1,piece,1,740,SST,370,100747,101117,370,0,
    1,piece,1,1110,SST,371,101117,101488,371,0,
    1,lost,,,,,101488,101500,12,,

    """
}

test "--min-gap may be at either end of its range" {
  expect reconcile(example_blocks, example_pieces, "--min-gap {each(0, 10_000)}") == 0
}

test "a --min-gap that isn't one whole number in its range stops the command, and is named" {
  value =
    each("-1", "10001", "10.0", "10mm", "1e2", "all", "99999999999999999999", "", "5 --min-gap 5")
  expect reconcile(example_blocks, example_pieces, "--min-gap {value}") == 2 and Stdout.out == ""
  expect Log.lines.size == 1 and Log.lines[0].contains("--min-gap")
}

fn lost_in_run(rows: [Printed], run: Int) -> Int {
  rows.filter(row => row.run == run and row.kind == "lost").sum(row => row.length_mm else 0)
}

test "--min-gap moves no piece by more than its value, and changes nothing else but gaps" (
  seed: u64,
) with LostCore = PanicsOnOddCodes {} {
  var rng = random.new(seed)
  boxes = random_marked_boxes(edit rng)
  min_gap = random_min_gap(edit rng)
  sim.allow_panics(2 * boxes.pieces.count(piece => piece.rock.is_odd))
  before = printed_rows(boxes, 0, edit rng)
  reports = copy Log.lines
  after = printed_rows(boxes, min_gap, edit rng)
  expect Log.lines == reports + reports

  (pieces_before, pieces_after) =
    (before.filter(row => row.kind != "lost"), after.filter(row => row.kind != "lost"))
  expect pieces_after.size == pieces_before.size
  for i, row in pieces_after {
    was = pieces_before[i]
    expect Printed { ..row, top_mm: was.top_mm, bottom_mm: was.bottom_mm } == was
    expect ((row.top_mm else 0) - (was.top_mm else 0)).abs() <= min_gap
    expect ((row.bottom_mm else 0) - (was.bottom_mm else 0)).abs() <= min_gap
  }

  for run in 1..boxes.blocks.size { expect lost_in_run(after, run) == lost_in_run(before, run) }

  // A short gap that's left holds logged loss, or is all that its run lost.
  for row in after {
    if row.kind == "lost" and row.run is some(run) and (row.length_mm else 0) < min_gap {
      expect row.measured_mm is not none or row.length_mm == lost_in_run(after, run)
    }
  }
}
