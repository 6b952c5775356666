const header = "box,position_mm,length_mm,rock\n"

fn refusal(text: Str) -> Text {
  _ = read_pieces(text) catch e { return "{e}" }
  "accepted"
}

test "columns are found by name, and others are ignored" {
  expect read_blocks("\u{feff}depth_mm,driller,box,position_mm\r\n12000,Ana,3,450\r\n")
    == [Block { box: 3, position_mm: 450, depth_mm: 12_000 }]
}

test "spaces around a cell are dropped, and any rock code is read" {
  expect read_pieces("{header}1, 0, 250, SST \n1,250,10,\n1,260,5,\"SH, wet\"\n")
      .map(piece => piece.rock)
    == ["SST", "", "SH, wet"]
}

expect refusal(header) == "accepted"
expect refusal("") == "box: there's no column with this name, on line 1"
expect refusal("box,position_mm,rock\n") == "length_mm: there's no column with this name, on line 1"
expect refusal("{header}1,0,0,SST\n") == "length_mm: must be from 1 to 2,147,483,647, on line 2"

expect refusal("{header}1,0,2147483648,SST\n")
  == "length_mm: must be from 1 to 2,147,483,647, on line 2"

expect refusal("{header}1,0,2.5,SST\n") == "length_mm: must be a whole number, on line 2"

expect refusal("{header}1,0,5,SST\n1,-5,5,SST\n")
  == "position_mm: must be from 0 to 2,147,483,647, on line 3"

expect refusal("{header}-1,0,5,SST\n") == "box: can't be negative, on line 2"

expect refusal("{header}1,0,5\n")
  == "a row has a different number of cells than the header, on line 2"

expect refusal("{header}1,70,5,SST\n2,70,5,SST\n1,70,9,SH\n") == "two pieces are in box 1 at 70 mm"
