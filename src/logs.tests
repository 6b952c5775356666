import random

pub const header = "box,position_mm,length_mm,rock\n"

pub fn refusal(text: Str) -> Text {
  _ = read_pieces(text) catch e { return "{e}" }
  "accepted"
}

test "columns are found by name, and others are ignored" {
  expect read_blocks("\u{feff}depth_mm,driller,box,position_mm\r\n12000,Ana,3,450\r\n")
    == [Block { box: 3, position_mm: 450, depth_mm: 12_000 }]
}

test "spaces around a cell are dropped, and any rock code is read" {
  expect read_pieces("{header}1, 0, 250, SST \n1,250,10,\n1,260,5,\"SH, wet\"\n")
      .map(piece => piece.rock)
    == ["SST", "", "SH, wet"]
}

expect refusal(header) == "accepted"
expect refusal("") == "box: there's no column with this name, on line 1"
expect refusal("box,position_mm,rock\n") == "length_mm: there's no column with this name, on line 1"
expect refusal("{header}1,0,0,SST\n") == "length_mm: must be from 1 to 2,147,483,647, on line 2"

expect refusal("{header}1,0,2147483648,SST\n")
  == "length_mm: must be from 1 to 2,147,483,647, on line 2"

expect refusal("{header}1,0,2.5,SST\n") == "length_mm: must be a whole number, on line 2"

expect refusal("{header}1,0,5,SST\n1,-5,5,SST\n")
  == "position_mm: must be from 0 to 2,147,483,647, on line 3"

expect refusal("{header}-1,0,5,SST\n") == "box: can't be negative, on line 2"

expect refusal("{header}1,0,5\n")
  == "a row has a different number of cells than the header, on line 2"

expect refusal("{header}1,70,5,SST\n2,70,5,SST\n1,70,9,SH\n") == "two pieces are in box 1 at 70 mm"

// A log of one piece, with one more column.
pub fn with_column(heading: Str, cell: Str) -> Text {
  "box,position_mm,length_mm,rock,{heading}\n1,0,5,SST,{cell}\n"
}

test "a fit is yes or no, in either case, and an empty cell is no mark" {
  fits = ["yes", "Y", " yEs ", "no", "N", "No", ""].map(
    cell => read_pieces(with_column("fits", cell))[0].fits
  )
  expect fits == [:yes, :yes, :yes, :no, :no, :no, none]
}

test "a log may have either column of loss without the other" {
  above = read_pieces(with_column("lost_above_mm", "2147483647"))[0]
  expect above.lost_above_mm == 2_147_483_647 and above.lost_below_mm is none
  below = read_pieces(with_column("lost_below_mm", "0"))[0]
  expect below.lost_above_mm is none and below.lost_below_mm == 0
}

expect refusal(with_column("fits", each("maybe", "true", "1", "0", "ye", "x")))
  == "fits: must be yes, y, no or n, on line 2"

test "a loss that isn't a whole number in its range is refused" {
  column = each("lost_above_mm", "lost_below_mm")
  expect refusal(with_column(column, each("-1", "2147483648")))
    == "{column}: must be from 0 to 2,147,483,647, on line 2"
  expect refusal(with_column(column, each("2.5", "5mm", "yes")))
    == "{column}: must be a whole number, on line 2"
}

test "a mark's heading in another case is refused, even with no marks under it" {
  (heading, space) = (each("Fits", "FITS", "Lost_above_mm", "lost_below_MM"), each("", " "))
  refused = "{heading}: this heading must be {heading.lower_ascii()}, on line"
  expect refusal(with_column("{space}{heading}{space}", "")) == "{refused} 1"
  expect refusal("\u{feff}{heading},{heading.lower_ascii()},{header}") == "{refused} 1"
  expect refusal("\n\n{heading},{header}") == "{refused} 3"
}

test "a heading that's nearly right is refused, even beside the right one" {
  (heading, right) = each(("Fit", "fits"), ("Fits?", "fits"), ("lost_above", "lost_above_mm"))
  expect refusal(with_column(each("{right},{heading}", "{heading},{right}"), ","))
    == "{heading}: this heading must be {right}, on line 1"
}

expect refusal(with_column("Rock", "maybe")) == "accepted"

test "the log of blocks has no marks, so it may have such headings" {
  expect read_blocks("box,position_mm,depth_mm,Fit,lost_above\n1,0,5,x,x\n").size == 1
}

// What a hand or a spreadsheet may add to a heading. None of it is an ASCII letter.
const stray_marks = " \t\n\r\u{c}\u{a0}\u{feff}_-?'(2é"

// Returns these letters, with some in capitals and with stray marks among them.
fn garbled(letters: Str, edit rng: random.Rng) -> Text {
  (strays, one_in) = (stray_marks.char_list(), 2 + rng.below(20))
  var heading = ""
  for letter in letters.chars {
    if rng.below(one_in) == 0 { heading.push_char(strays[rng.below(strays.size)]) }
    heading += if rng.below(one_in) == 0 { "{letter}".upper_ascii() } else { "{letter}" }
  }

  if rng.below(2) == 0 { heading.push_char(strays[rng.below(strays.size)]) }
  heading
}

test "a mark under any heading that's near its own is read, or else refused" (seed: u64) {
  (near, right, cell) = each(
    ("fit", "fits", "yes"),
    ("fits", "fits", "yes"),
    ("lostabove", "lost_above_mm", "7"),
    ("lost_above_mm", "lost_above_mm", "7"),
    ("lost below", "lost_below_mm", "7"),
    ("lost_below_mm", "lost_below_mm", "7"),
    ("lost below in cm", "lost_below_mm", "7"),
  )

  var rng = random.new(seed)
  heading = garbled(near, edit rng)
  log = with_column("\"{heading}\"", cell)
  pieces = read_pieces(log) catch e {
    named = heading.trim_chars(ascii_set(" \t"))
    expect "{e}" == "{named}: this heading must be {right}, on line 1"
    return
  }

  expect pieces == read_pieces(with_column(right, cell))
}

test "a column that isn't near a mark's is ignored, however its heading is written" (seed: u64) {
  var rng = random.new(seed)
  other = each("fitness", "fitted", "misfit", "fi", "lost", "lost_time", "core lost above")
  expect read_pieces(with_column("\"{garbled(other, edit rng)}\"", "maybe"))
    == read_pieces("{header}1,0,5,SST\n")
}
