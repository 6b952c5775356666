// The command's main job, its command line and --out. The tests of each other rule have a file in
// whole_command/.

with main

test "a hole with a short run and an expanded one" {
  expect reconcile("1,0,0\n1,900,1000\n2,900,2000\n", "1,0,800,COAL\n1,900,550,SH\n2,0,550,SH\n")
    == 0
  expect Stdout.out == header + """
    1,lost,,,,,0,100,100,,
    1,piece,1,0,COAL,800,100,900,800,0,
    1,lost,,,,,900,1000,100,,
    2,piece,1,900,SH,550,1000,1500,500,50,
    2,piece,2,0,SH,550,1500,2000,500,50,

    """
  expect Log.lines
    == ["reconcile: corrected 2 of 2 runs, with 200 mm of lost core and 100 mm of expansion"]
}

test "a chip can shrink to nothing, and the table quotes odd rock codes for a spreadsheet" {
  expect reconcile("1,0,1000\n2,0,2000\n", "1,0,1,GR\n1,10,550,=A1\n1,570,549,\"SH, wet\"\n") == 0
  expect Stdout.out.utf8_lossy().lines()[1..] == [
    "1,piece,1,0,GR,1,1000,1000,0,1,",
    `"1","piece","1","10","'=A1","550","1000","1500","500","50",""`,
    `1,piece,1,570,"SH, wet",549,1500,2000,500,49,`,
  ]
}

test "a second file for an option is refused, and doesn't replace the first" {
  Fs.files["more_pieces"] = concat(["box,position_mm,length_mm,rock\n2,0,1000,SST\n"])
  expect reconcile("1,0,0\n2,0,1000\n3,0,2000\n", "1,0,1000,SST\n", "--pieces more_pieces") == 2
  expect Stdout.out == "" and Log.lines == ["reconcile: --pieces was given twice (see --help)"]
}

test "no option may be given twice" {
  option = each("--rules", "--blocks", "--pieces", "--out")
  expect reconcile("1,0,0\n2,0,1000\n", "", "--out table {option} other") == 2
  expect Log.lines == ["reconcile: {option} was given twice (see --help)"]
  expect not Fs.files.has("table") and not Fs.files.has("other")
}

test "a limit of recovery can't be given twice" {
  option = each("--min-recovery", "--max-recovery")
  expect reconcile(example_blocks, example_pieces, "{option} 100 {option} 100") == 2
  expect Log.lines == ["reconcile: {option} was given twice (see --help)"]
}

test "--out saves the table" {
  expect reconcile("1,0,0\n1,70,70\n", "1,0,70,GR\n", "--out table") == 0 and Stdout.out == ""
  expect io.read_text("table") == header + "1,piece,1,0,GR,70,0,70,70,0,\n"
}

test "--out can't be an input" {
  expect reconcile("1,0,0\n", "", "--out {each("blocks", "pieces")}") == 2
  expect Log.lines[0].starts_with("reconcile: --out would overwrite the input")
}

test "--out can't be an input by another name" {
  expect reconcile("1,0,1000\n1,1000,2000\n", "1,0,900,SST\n", "--out ./pieces") == 2
  expect Stdout.out == "" and Log.lines == ["reconcile: --out would overwrite the input pieces"]
}

test "--out has the old table or the whole new one, whatever the disk does" {
  Fs.files["table"] = concat(["the last table"])
  var exit_code: u8 = 0
  simulate(() => {
    exit_code = reconcile("1,0,0\n1,0,70\n1,0,90\n", "", "--out table")
  })

  saved = Fs.files["table"].utf8_lossy()
  is_whole =
    saved == header + "1,lost,,,,,0,70,70,,low_recovery\n2,lost,,,,,70,90,20,,low_recovery\n"
  expect (exit_code == 1 and is_whole)
    or (exit_code == 2 and (is_whole or saved == "the last table"))
}
