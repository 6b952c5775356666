// Runs the whole command on a fake machine. A file of tests gets that machine by `with main`.
import csv
import system { FakeDisk, FakeEnv, FakeLog, FakeStdout }

with Env = FakeEnv.new(),
  Fs, Disk, FileInfo, FileControl = FakeDisk.new(),
  Log = FakeLog.new(),
  Stdout, Console = FakeStdout.new()

// The table's first line.
pub const header =
  "run,kind,box,position_mm,rock,measured_mm,top_mm,bottom_mm,length_mm,expansion_mm,problem\n"

pub const all_marks = "fits,lost_above_mm,lost_below_mm"

// The logs in example/.
pub const example_blocks = "1,0,12000\n1,1350,13500\n2,620,15000\n"

pub const example_pieces =
  "1,40,620,SST\n1,670,250,COAL\n1,930,420,GR\n1,1400,930,SH\n2,0,620,SST\n"

// Runs the command on logs with these rows, and the real library with these rules from testdata/.
// The log of pieces has any `columns` after the four that it needs.
pub fn reconcile(
  blocks: Str,
  pieces: Str,
  options: Str = "",
  columns: Str? = none,
  rules: Str = "site.rules",
) -> u8 {
  write_logs(blocks, pieces, columns)
  reconcile_files(options, rules)
}

// Writes the files `blocks` and `pieces`, each with its header and these rows.
pub fn write_logs(blocks: Str, pieces: Str, columns: Str? = none) {
  more = if columns is some(headings) { ",{headings}" } else { "" }
  Fs.files["blocks"] = concat(["box,position_mm,depth_mm\n", blocks])
  Fs.files["pieces"] = concat(["box,position_mm,length_mm,rock{more}\n", pieces])
}

// Runs the command on the files `blocks` and `pieces`, as they are.
pub fn reconcile_files(options: Str = "", rules: Str = "site.rules") -> u8 {
  Env.arguments = "--rules testdata/{rules} --blocks blocks --pieces pieces {options}".words()
    .map(word => "{word}")
  main()
}

// A row of the table, as it's read back.
pub data Printed {
  run: Int?,
  kind: Text,
  position_mm: Int?,
  measured_mm: Int?,
  top_mm: Int?,
  bottom_mm: Int?,
  length_mm: Int?,
  problem: Text?,
}

pub Printed is csv.Csv
