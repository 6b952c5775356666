// A log that can't be read as it was meant stops the command before it writes anything.
import ../main { example_blocks, example_pieces, header, reconcile, reconcile_files, write_logs }

with main

test "a faulty log stops the command before it writes anything" {
  expect reconcile("1,0,0\n1,900,1.5\n", "") == 2 and Stdout.out == ""
  expect Log.lines == ["reconcile: blocks: depth_mm: must be a whole number, on line 3"]
}

test "a faulty mark stops the command before it writes anything" {
  expect reconcile("1,0,12000\n2,0,13500\n", "1,0,620,SST,\n1,620,700,SST,maybe\n", columns: "fits")
    == 2
  expect Stdout.out == ""
  expect Log.lines == ["reconcile: pieces: fits: must be yes, y, no or n, on line 3"]
}

test "a mark's heading in another case stops the command before it writes anything" {
  expect reconcile("1,0,12000\n2,0,13500\n", "1,0,620,SST,\n1,620,700,SST,yes\n", columns: "Fits")
    == 2
  expect Stdout.out == ""
  expect Log.lines == ["reconcile: pieces: Fits: this heading must be fits, on line 1"]
}

test "a mark's heading that's nearly right stops the command before it writes anything" {
  (heading, right, pieces) = each(
    ("fits\u{a0}", "fits", "1,0,400,SST,\n1,400,400,GR,yes\n"),
    ("Lost Above (mm)", "lost_above_mm", "1,0,400,SST,200\n1,400,400,GR,\n"),
  )

  expect reconcile("1,0,1000\n1,1000,2000\n", pieces, columns: heading) == 2 and Stdout.out == ""
  expect Log.lines == ["reconcile: pieces: {heading}: this heading must be {right}, on line 1"]
}

test "a degree sign from Excel's plain CSV is refused, with its line and what to do" {
  Fs.files["blocks"] = concat(["box,position_mm,depth_mm\n", example_blocks])
  Fs.files["pieces"] = concat([
    "box,position_mm,length_mm,rock,notes\r\n1,40,620,SST,\r\n1,670,250,COAL,dips 30",
    [0xb0],
    "\r\n",
  ])

  expect reconcile_files() == 2 and Stdout.out == ""
  expect Log.lines
    == ["reconcile: pieces: it isn't UTF-8 text on line 3, so save the file as CSV UTF-8"]
}

// A stray byte, a character that's cut short, an overlong one, and half of a UTF-16 pair.
const not_utf8: List<List<u8>> = [[0xb0], [0xe2, 0x82], [0xc0, 0x8a], [0xed, 0xa0, 0x80]]

test "either log is refused at the first line that an editor shows with a bad byte" {
  write_logs(example_blocks, example_pieces)

  // These have good characters of each size, a blank line, and a cell that takes two lines.
  lines = ["\u{feff}box,notes", "1,30° \u{fffd} \u{1faa8}", "", `2,"wet,`, `broken"`, "3,dry"]
  (log, ending, bad) = (each("blocks", "pieces"), each("\n", "\r\n", "\r"), each(not_utf8))
  line = each(1..=lines.size)
  var bytes = concat([lines[..line].join(ending), bad])
  for later in lines[line..] { bytes += concat([ending, bad, later]) }
  Fs.files[log] = bytes

  expect reconcile_files() == 2 and Stdout.out == ""
  expect Log.lines
    == ["reconcile: {log}: it isn't UTF-8 text on line {line}, so save the file as CSV UTF-8"]
}

// The report of a quote mark that may be hiding rows.
fn hidden_rows(log: Str, line: Int) -> Text {
  "reconcile: {log}: a quote mark may be hiding rows, in the row that begins on line {line}"
}

test "ditto marks that hide a piece stop the command before it writes anything" {
  (columns, first, dittos) =
    each(("note", "grey", `"`), ("colour,grain,note", "grey,fine,bedded", `",","`))
  pieces = "1,0,300,SST,{first}\n1,300,300,SST,{dittos}\n1,600,300,GR,{dittos}\n"
  expect reconcile("1,0,1000\n1,1000,2000\n", pieces, each("", "--out table"), columns) == 2
  expect Stdout.out == "" and not Fs.files.has("table")
  expect Log.lines == [hidden_rows("pieces", 3)]
}

test "ditto marks that hide a block stop the command before it writes anything" {
  Fs.files["blocks"] = concat([
    "box,position_mm,depth_mm,driller\r\n1,0,1000,day shift\r\n1,1000,2000,day shift\r\n",
    "1,2000,3000,\"\r\n1,3000,4000,\"\r\n1,4000,5000,night shift\r\n",
  ])

  Fs.files["pieces"] = concat([
    "box,position_mm,length_mm,rock\n1,0,900,SST\n1,1000,1000,SST\n1,2000,600,SST\n1,3000,1000,GR\n",
  ])

  expect reconcile_files() == 2 and Stdout.out == ""
  expect Log.lines == [hidden_rows("blocks", 4)]
}

test "ditto marks beside a true note of two lines stop the command" {
  pieces = "1,0,300,SST,grey,fine\n1,300,300,SST,\"\nwet\",\"\n1,600,300.0,GR,,\"\n"
  expect reconcile("1,0,1000\n1,1000,2000\n", pieces, columns: "note,grain") == 2
  expect Stdout.out == "" and Log.lines == [hidden_rows("pieces", 3)]
}

test "true notes and unknown columns are ignored" {
  pieces = [
    `1,0,300,SST,"grey, fine, 2 joints, dips`,
    `30, 45",,`,
    `1,300,300,SST,"10, 20, 30",yes,20`,
    `1,600,300,GR,"""",yes,`,
  ]

  expect reconcile("1,0,1000\n1,1000,2000\n", pieces.join("\n"), columns: "note,fitness,lost_time")
    == 0
  expect Stdout.out == header + """
    1,piece,1,0,SST,300,1000,1300,300,0,
    1,lost,,,,,1300,1350,50,,
    1,piece,1,300,SST,300,1350,1650,300,0,
    1,lost,,,,,1650,1700,50,,
    1,piece,1,600,GR,300,1700,2000,300,0,

    """
}

test "true headings and notes may have line breaks and inch marks" {
  pieces = [
    "1,0,300,SST,\"\nwet\n\"",
    "1,300,300,COAL,\"\ndull, banded, soft, broken\"",
    `1,600,330,GR,"6"" vein"`,
  ]

  expect reconcile("1,0,1000\n1,1000,2000\n", pieces.join("\n"), columns: "\"note,\nif any\"") == 0
  expect Stdout.out == header + """
    1,piece,1,0,SST,300,1000,1300,300,0,
    1,lost,,,,,1300,1340,40,,
    1,piece,1,300,COAL,300,1340,1640,300,0,
    1,lost,,,,,1640,1670,30,,
    1,piece,1,600,GR,330,1670,2000,330,0,

    """
}
