import random

const header = "box,position_mm,length_mm,rock\n"

fn refusal(text: Str) -> Text {
  _ = read_pieces(text) catch e { return "{e}" }
  "accepted"
}

test "columns are found by name, and others are ignored" {
  expect read_blocks("\u{feff}depth_mm,driller,box,position_mm\r\n12000,Ana,3,450\r\n")
    == [Block { box: 3, position_mm: 450, depth_mm: 12_000 }]
}

test "spaces around a cell are dropped, and any rock code is read" {
  expect read_pieces("{header}1, 0, 250, SST \n1,250,10,\n1,260,5,\"SH, wet\"\n")
      .map(piece => piece.rock)
    == ["SST", "", "SH, wet"]
}

expect refusal(header) == "accepted"
expect refusal("") == "box: there's no column with this name, on line 1"
expect refusal("box,position_mm,rock\n") == "length_mm: there's no column with this name, on line 1"
expect refusal("{header}1,0,0,SST\n") == "length_mm: must be from 1 to 2,147,483,647, on line 2"

expect refusal("{header}1,0,2147483648,SST\n")
  == "length_mm: must be from 1 to 2,147,483,647, on line 2"

expect refusal("{header}1,0,2.5,SST\n") == "length_mm: must be a whole number, on line 2"

expect refusal("{header}1,0,5,SST\n1,-5,5,SST\n")
  == "position_mm: must be from 0 to 2,147,483,647, on line 3"

expect refusal("{header}-1,0,5,SST\n") == "box: can't be negative, on line 2"

expect refusal("{header}1,0,5\n")
  == "a row has a different number of cells than the header, on line 2"

expect refusal("{header}1,70,5,SST\n2,70,5,SST\n1,70,9,SH\n") == "two pieces are in box 1 at 70 mm"

// A log of one piece, with one more column.
fn with_column(heading: Str, cell: Str) -> Text {
  "box,position_mm,length_mm,rock,{heading}\n1,0,5,SST,{cell}\n"
}

test "a fit is yes or no, in either case, and an empty cell is no mark" {
  fits = ["yes", "Y", " yEs ", "no", "N", "No", ""].map(
    cell => read_pieces(with_column("fits", cell))[0].fits
  )
  expect fits == [:yes, :yes, :yes, :no, :no, :no, none]
}

test "a log may have either column of loss without the other" {
  above = read_pieces(with_column("lost_above_mm", "2147483647"))[0]
  expect above.lost_above_mm == 2_147_483_647 and above.lost_below_mm is none
  below = read_pieces(with_column("lost_below_mm", "0"))[0]
  expect below.lost_above_mm is none and below.lost_below_mm == 0
}

expect refusal(with_column("fits", each("maybe", "true", "1", "0", "ye", "x")))
  == "fits: must be yes, y, no or n, on line 2"

test "a loss that isn't a whole number in its range is refused" {
  column = each("lost_above_mm", "lost_below_mm")
  expect refusal(with_column(column, each("-1", "2147483648")))
    == "{column}: must be from 0 to 2,147,483,647, on line 2"
  expect refusal(with_column(column, each("2.5", "5mm", "yes")))
    == "{column}: must be a whole number, on line 2"
}

test "a mark's heading in another case is refused, even with no marks under it" {
  (heading, space) = (each("Fits", "FITS", "Lost_above_mm", "lost_below_MM"), each("", " "))
  refused = "{heading}: this heading must be {heading.lower_ascii()}, on line"
  expect refusal(with_column("{space}{heading}{space}", "")) == "{refused} 1"
  expect refusal("\u{feff}{heading},{heading.lower_ascii()},{header}") == "{refused} 1"
  expect refusal("\n\n{heading},{header}") == "{refused} 3"
}

test "a heading that's nearly right is refused, even beside the right one" {
  (heading, right) = each(("Fit", "fits"), ("Fits?", "fits"), ("lost_above", "lost_above_mm"))
  expect refusal(with_column(each("{right},{heading}", "{heading},{right}"), ","))
    == "{heading}: this heading must be {right}, on line 1"
}

expect refusal(with_column("Rock", "maybe")) == "accepted"

test "the log of blocks has no marks, so it may have such headings" {
  expect read_blocks("box,position_mm,depth_mm,Fit,lost_above\n1,0,5,x,x\n").size == 1
}

// What a hand or a spreadsheet may add to a heading. None of it is an ASCII letter.
const stray_marks = " \t\n\r\u{c}\u{a0}\u{feff}_-?'(2é"

// Returns these letters, with some in capitals and with stray marks among them.
fn garbled(letters: Str, edit rng: random.Rng) -> Text {
  (strays, one_in) = (stray_marks.char_list(), 2 + rng.below(20))
  var heading = ""
  for letter in letters.chars {
    if rng.below(one_in) == 0 { heading.push_char(strays[rng.below(strays.size)]) }
    heading += if rng.below(one_in) == 0 { "{letter}".upper_ascii() } else { "{letter}" }
  }

  if rng.below(2) == 0 { heading.push_char(strays[rng.below(strays.size)]) }
  heading
}

test "a mark under any heading that's near its own is read, or else refused" (seed: u64) {
  (near, right, cell) = each(
    ("fit", "fits", "yes"),
    ("fits", "fits", "yes"),
    ("lostabove", "lost_above_mm", "7"),
    ("lost_above_mm", "lost_above_mm", "7"),
    ("lost below", "lost_below_mm", "7"),
    ("lost_below_mm", "lost_below_mm", "7"),
    ("lost below in cm", "lost_below_mm", "7"),
  )

  var rng = random.new(seed)
  heading = garbled(near, edit rng)
  log = with_column("\"{heading}\"", cell)
  pieces = read_pieces(log) catch e {
    named = heading.trim_chars(ascii_set(" \t"))
    expect "{e}" == "{named}: this heading must be {right}, on line 1"
    return
  }

  expect pieces == read_pieces(with_column(right, cell))
}

test "a column that isn't near a mark's is ignored, however its heading is written" (seed: u64) {
  var rng = random.new(seed)
  other = each("fitness", "fitted", "misfit", "fi", "lost", "lost_time", "core lost above")
  expect read_pieces(with_column("\"{garbled(other, edit rng)}\"", "maybe"))
    == read_pieces("{header}1,0,5,SST\n")
}

const hidden_on_line = "a quote mark may be hiding rows, in the row that begins on line"

test "a cell with a line break is refused if three of its parts are just digits" {
  ending = each("\n", "\r\n", "\r")
  note = each("dips|30, 45 ,\t60", "30|45|60", "1,2,3|", "|1 000,2,x,003", "1,2|3,4,5")
  cell = "\"{note.replace("|", ending)}\""
  expect refusal(with_column("note", cell)) == "{hidden_on_line} 2"
  expect refusal("{header}1,0,5,{cell}\n") == "{hidden_on_line} 2"
  expect refusal("{header}{cell},0,5,SST\n") == "{hidden_on_line} 2"
  expect refusal(with_column(cell, "")) == "{hidden_on_line} 1"
}

test "a note is accepted if it's on one line, or fewer than three parts are just digits" {
  note = each("1,2,3", "30\n45", "1, ,\n\n,2,", "1,2\n3 mm", "1.0,+2\n-3,4.0,5,6,x", "1;2;3\n4;5")
  expect refusal(with_column("note", "\"{note}\"")) == "accepted"
}

test "a note may begin or end with a line break, unless its lines are whole rows" {
  note =
    each("\nwet\n", "\ngrey, fine, wet, soft", "wet\ngrey, fine, wet, soft, bedded", ",,,,\n,,,,")
  expect refusal(with_column("note", "\"{note}\"")) == "accepted"
}

test "ditto marks can't hide a row whose numbers aren't just digits" {
  (length, (upper, lower)) =
    (each("5.0", "+5", "5mm", ""), each((`"`, `"`), (`" `, ` "`), (`"`, `6"`), (`" wet`, `"`)))
  expect refusal(with_column("note", upper) + "1,5,{length},GR,{lower}\n") == "{hidden_on_line} 2"
}

test "ditto marks can't hide a row beside a true note that begins with a line break" {
  expect refusal(with_column("note,grain", "\"\nwet\",\"") + "1,5,5.0,GR,,\"\n")
    == "{hidden_on_line} 2"
}

test "several pairs of ditto marks can't hide a row, and have a dip read as a length" {
  lines = [
    "box,position_mm,colour,length_mm,grain,dip,note,rock",
    `1,0,",400,",60,",SST`,
    `1,400,",400,",30,",GR`,
  ]

  expect refusal(lines.join("\n")) == "{hidden_on_line} 2"
}

test "ditto marks in the header, which change its count of columns, are refused" {
  expect refusal(`",",` + header + "\",45,1,0,5.0,SST\ngrey,\",1,5,5,GR\n") == "{hidden_on_line} 1"
  expect refusal("box,position_mm,rock,length_mm,\",\"\n1,0,\",\",45,grey\n")
    == "{hidden_on_line} 1"
  expect refusal("box,position_mm,length_mm,note,rock,\"\n1,0,5,\",SST,\n") == "{hidden_on_line} 1"
  expect refusal("box,position_mm,note,length_mm,rock,\"\n1,0,\",5,SST,\n") == "{hidden_on_line} 1"
}

test "a true heading may have a line break" {
  expect refusal("\"{each("note\n", "\nnote", "\nnote\n", "dip,\nin degrees")}\",{header}")
    == "accepted"
}

test "numbers in different cells don't add up" {
  expect refusal(with_column("dips,joints", "\"30\n45\",\"1\n2\"")) == "accepted"
}

test "the line of hidden rows counts blank lines, and those of earlier notes" {
  log = with_column("note", "\"wet,\nbroken\"") + "\n1,5,5,SST,\"\n1,10,5,SST,\"\n"
  expect refusal(log + each("", "1,15,5,SST,\"\n")) == "{hidden_on_line} 5"
}

test "a ditto mark that's never closed is refused, unless there's an earlier fault" {
  expect refusal("{header}1,0,5,SST\n1,5,5,\"\n") == "a quote isn't closed, on line 3"
  expect refusal("{header}1,0,x,SST\n1,5,5,\"\n") == "length_mm: must be a whole number, on line 2"
}

// Cells that CSV reads as they were meant, in a column that's ignored.
const true_notes: [Str] = [
  "",
  "grey",
  "45",
  `""`,
  `""""`,
  `"10, 20, 30"`,
  "\"wet,\nbroken\"",
  "\"\r\ndips 30, 45, 60\"",
]

// Makes up a log that has these columns and some others, in any order. Row n has the number n in
// each of these, spelled in any way that's read. A ditto mark takes the place of some other cells
// and headings, and now and then of a number.
fn random_log(columns: [Str], rows: Int, has_dittos: Bool, edit rng: random.Rng) -> Text {
  var headings = columns.map(column => "{column}")
  for other in 0..rng.below(5) { headings.push("note {other}") }
  rng.shuffle(edit headings)

  (ending, is_plain) = (["\n", "\r\n", "\n\n"][rng.below(3)], rng.below(2) == 0)
  var log = "", is_dittoed = headings.map(_ => false)
  for n in 0..=rows {
    // Dittos mostly run down a column.
    if has_dittos and rng.below(3) == 0 {
      is_dittoed = headings.map(heading => rng.below(10) < if columns.has(heading) { 1 } else { 7 })
    }

    numbers = ["{n}", " {n}\t", "0{n}", "{n}.0", "+{n}", "\"{n}\""]
    cells = List.filled_by(headings.size, at => {
      if is_dittoed[at] { return "\"" }
      if n == 0 { return headings[at] }
      if columns.has(headings[at]) {
        return numbers[rng.below(if is_plain { 1 } else { 6 })]
      }

      "{true_notes[rng.below(if is_plain { 3 } else { true_notes.size })]}"
    })

    log += cells.join(",") + ending
  }

  log
}

test "a log gives every row that was logged, unless it has ditto marks and is refused" (seed: u64) {
  var rng = random.new(seed)
  for _ in 0..50 {
    (rows, has_dittos) = (1 + rng.below(5), rng.below(5) > 0)
    logged = List.filled_by(rows, at => [at + 1, at + 1, at + 1])

    blocks = random_log(["box", "position_mm", "depth_mm"], rows, has_dittos, edit rng)
    pieces = random_log(["box", "position_mm", "length_mm", "rock"], rows, has_dittos, edit rng)
    for (log, numbers) in [(blocks, block_numbers(blocks)), (pieces, piece_numbers(pieces))] {
      if has_dittos and numbers is none { continue }
      expect (log, numbers) == (log, logged)  // With the log, so that a failure shows it.
    }
  }
}

// These two return none if the log is refused.
fn block_numbers(log: Str) -> List<[Int; 3]>? {
  blocks = read_blocks(log) catch _ { return none }
  blocks.map(block => [Int(block.box), block.position_mm, block.depth_mm])
}

fn piece_numbers(log: Str) -> List<[Int; 3]>? {
  pieces = read_pieces(log) catch _ { return none }
  pieces.map(piece => [Int(piece.box), piece.position_mm, piece.length_mm])
}
