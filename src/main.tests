import system { FakeDisk, FakeEnv, FakeLog, FakeStdout }

with Env = FakeEnv.new(),
  Fs, Disk, FileInfo, FileControl = FakeDisk.new(),
  Log = FakeLog.new(),
  Stdout, Console = FakeStdout.new()

const header =
  "run,kind,box,position_mm,rock,measured_mm,top_mm,bottom_mm,length_mm,expansion_mm,problem\n"

// Runs the command on logs with these rows, and the real library with testdata/site.rules.
fn reconcile(blocks: Str, pieces: Str, more_arguments: Str = "") -> u8 {
  Fs.files["blocks"] = concat(["box,position_mm,depth_mm\n", blocks])
  Fs.files["pieces"] = concat(["box,position_mm,length_mm,rock\n", pieces])
  Env.arguments =
    "--rules testdata/site.rules --blocks blocks --pieces pieces {more_arguments}".words()
      .map(word => "{word}")
  main()
}

test "a hole with a short run and an expanded one" {
  expect reconcile("1,0,0\n1,900,1000\n2,900,2000\n", "1,0,800,COAL\n1,900,550,SH\n2,0,550,SH\n")
    == 0
  expect Stdout.out == header + """
    1,lost,,,,,0,100,100,,
    1,piece,1,0,COAL,800,100,900,800,0,
    1,lost,,,,,900,1000,100,,
    2,piece,1,900,SH,550,1000,1500,500,50,
    2,piece,2,0,SH,550,1500,2000,500,50,

    """
  expect Log.lines
    == ["reconcile: corrected 2 of 2 runs, with 200 mm of lost core and 100 mm of expansion"]
}

test "runs with blocks out of order are reported, and the batch goes on" {
  expect reconcile("1,0,0\n2,0,9000\n3,0,2000\n4,0,3000\n", "2,0,900,GR\n3,0,1000,GR\n") == 1
  expect Stdout.out == header + """
    2,uncorrected,2,0,GR,900,,,,,blocks_out_of_order
    3,piece,3,0,GR,1000,2000,3000,1000,0,

    """
  expect Log.lines == [
    "reconcile: not corrected: run 1 (box 1, 0 to 9000 mm): blocks out of order: it would cross the one at 2000 mm",
    "reconcile: not corrected: run 2 (box 2, 9000 to 2000 mm): blocks out of order: the bottom one is no deeper than the top",
    "reconcile: corrected 1 of 3 runs, with 0 mm of lost core and 0 mm of expansion",
  ]
}

test "pieces outside the blocks are reported" {
  expect reconcile("2,0,0\n3,0,500\n", "1,0,10,GR\n2,0,500,GR\n3,0,20,GR\n3,20,30,GR\n") == 1
  expect Stdout.out == header + """
    ,uncorrected,1,0,GR,10,,,,,outside_blocks
    1,piece,2,0,GR,500,0,500,500,0,
    ,uncorrected,3,0,GR,20,,,,,outside_blocks
    ,uncorrected,3,20,GR,30,,,,,outside_blocks

    """
  expect Log.lines[..2] == [
    "reconcile: not corrected: 1 piece before the first block, from box 1 at 0 mm",
    "reconcile: not corrected: 2 pieces after the last block, from box 3 at 0 mm",
  ]
}

test "a faulty log stops the command before it writes anything" {
  expect reconcile("1,0,0\n1,900,1.5\n", "") == 2 and Stdout.out == ""
  expect Log.lines == ["reconcile: blocks: depth_mm: must be a whole number, on line 3"]
}

test "--out saves the table" {
  expect reconcile("1,0,0\n1,0,70\n", "", "--out table") == 0 and Stdout.out == ""
  expect io.read_text("table") == header + "1,lost,,,,,0,70,70,,\n"
}

test "--out can't be an input" {
  expect reconcile("1,0,0\n", "", "--out {each("blocks", "pieces")}") == 2
  expect Log.lines[0].starts_with("reconcile: --out would overwrite the input")
}
