// Pieces that lie outside the blocks, or on top of another piece or a block.
import ../main { header, reconcile, reconcile_files }

with main

test "pieces outside the blocks are reported" {
  expect reconcile("2,0,0\n3,0,500\n", "1,0,10,GR\n2,0,500,GR\n3,0,20,GR\n3,20,30,GR\n") == 1
  expect Stdout.out == header + """
    ,uncorrected,1,0,GR,10,,,,,outside_blocks
    1,piece,2,0,GR,500,0,500,500,0,
    ,uncorrected,3,0,GR,20,,,,,outside_blocks
    ,uncorrected,3,20,GR,30,,,,,outside_blocks

    """
  expect Log.lines[..2] == [
    "reconcile: not corrected: 1 piece before the first block, from box 1 at 0 mm",
    "reconcile: not corrected: 2 pieces after the last block, from box 3 at 0 mm",
  ]
}

test "the boxes decide where a piece lies, whatever order the rows and columns are in" {
  Fs.files["blocks"] =
    concat(["depth_mm,driller,box,position_mm\n6500,night,10,0\n5000,day,2,100\n"])
  Fs.files["pieces"] = concat([
    "rock,length_mm,position_mm,box\nSH,250,0,10\nSST,600,0,9\nGR,80,0,2\nCLAY,700,100,2\n",
  ])

  expect reconcile_files() == 1
  expect Stdout.out == header + """
    ,uncorrected,2,0,GR,80,,,,,outside_blocks
    1,lost,,,,,5000,5150,150,,
    1,piece,2,100,CLAY,700,5150,5850,700,0,
    1,piece,9,0,SST,600,5850,6450,600,0,
    1,lost,,,,,6450,6500,50,,
    ,uncorrected,10,0,SH,250,,,,,outside_blocks

    """
  expect Log.lines[..2] == [
    "reconcile: not corrected: 1 piece before the first block, from box 2 at 0 mm",
    "reconcile: not corrected: 1 piece after the last block, from box 10 at 0 mm",
  ]
}

test "a piece that lies on a block is reported, and nothing else changes" {
  expect reconcile(
    "1,0,1000\n1,1000,2000\n1,2000,3000\n",
    "1,0,800,SST\n1,999,300,SST\n1,1301,700,SST\n",
  ) == 0
  expect Stdout.out == header + """
    1,piece,1,0,SST,800,1000,1727,727,73,
    1,piece,1,999,SST,300,1727,2000,273,27,
    2,piece,1,1301,SST,700,2000,2700,700,0,
    2,lost,,,,,2700,3000,300,,

    """
  expect Log.lines == [
    "reconcile: the piece in box 1 at 999 mm overlaps the piece or block at 1000 mm",
    "reconcile: corrected 2 of 2 runs, with 300 mm of lost core and 100 mm of expansion",
  ]
}

test "a piece that's logged twice is reported as an overlap" {
  expect reconcile("1,0,1000\n1,1000,2000\n", "1,1,400,SST\n1,0,400,SST\n") == 0
  expect Log.lines == [
    "reconcile: the piece in box 1 at 0 mm overlaps the piece or block at 1 mm",
    "reconcile: corrected 1 of 1 runs, with 200 mm of lost core and 0 mm of expansion",
  ]
}

test "two pieces at one position stop the command before it writes anything" {
  expect reconcile("1,0,0\n2,0,900\n", "1,70,5,SST\n1,70,9,SH\n") == 2 and Stdout.out == ""
  expect Log.lines == ["reconcile: pieces: two pieces are in box 1 at 70 mm"]
}

test "two pieces at one position are refused after a sound piece too" {
  expect reconcile("1,0,1000\n1,1000,2000\n", "1,0,400,SST\n1,400,300,SH\n1,400,200,GR\n") == 2
  expect Stdout.out == "" and Log.lines == ["reconcile: pieces: two pieces are in box 1 at 400 mm"]
}
