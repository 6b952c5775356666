import random
import ./logs { header, read_blocks, read_pieces, refusal, with_column }

// The sign in the first row that CSV makes of these lines.
fn first_sign(lines: [Str], is_header: Bool = false) -> Sign? {
  text = lines.join("\n")
  var reader = csv.reader(text, ',')
  expect reader.next()
  sign_in(reader.row, is_header)
}

test "each sign's example has that sign" {
  expect first_sign([`box,position_mm,depth_mm,","`], is_header: true) == :dittoed_heading
  expect first_sign([`1,0,1000,"`, `1,900,2000,"`]) == :three_numbers
  expect first_sign([`1,0,1000,"`, `1,900,2000.0,"`]) == :rows_between_dittos
  expect first_sign([`1,0,1000,"`, `1,900,2000.0,vein of 6"`]) == :rows_beside_one_ditto
}

const hidden_on_line = "a quote mark may be hiding rows, in the row that begins on line"

test "a cell with a line break is refused if three of its parts are just digits" {
  ending = each("\n", "\r\n", "\r")
  note = each("dips|30, 45 ,\t60", "30|45|60", "1,2,3|", "|1 000,2,x,003", "1,2|3,4,5")
  cell = "\"{note.replace("|", ending)}\""
  expect refusal(with_column("note", cell)) == "{hidden_on_line} 2"
  expect refusal("{header}1,0,5,{cell}\n") == "{hidden_on_line} 2"
  expect refusal("{header}{cell},0,5,SST\n") == "{hidden_on_line} 2"
  expect refusal(with_column(cell, "")) == "{hidden_on_line} 1"
}

test "a note is accepted if it's on one line, or fewer than three parts are just digits" {
  note = each("1,2,3", "30\n45", "1, ,\n\n,2,", "1,2\n3 mm", "1.0,+2\n-3,4.0,5,6,x", "1;2;3\n4;5")
  expect refusal(with_column("note", "\"{note}\"")) == "accepted"
}

test "a note may begin or end with a line break, unless its lines are whole rows" {
  note =
    each("\nwet\n", "\ngrey, fine, wet, soft", "wet\ngrey, fine, wet, soft, bedded", ",,,,\n,,,,")
  expect refusal(with_column("note", "\"{note}\"")) == "accepted"
}

test "ditto marks can't hide a row whose numbers aren't just digits" {
  (length, (upper, lower)) =
    (each("5.0", "+5", "5mm", ""), each((`"`, `"`), (`" `, ` "`), (`"`, `6"`), (`" wet`, `"`)))
  expect refusal(with_column("note", upper) + "1,5,{length},GR,{lower}\n") == "{hidden_on_line} 2"
}

test "ditto marks can't hide a row beside a true note that begins with a line break" {
  expect refusal(with_column("note,grain", "\"\nwet\",\"") + "1,5,5.0,GR,,\"\n")
    == "{hidden_on_line} 2"
}

test "several pairs of ditto marks can't hide a row, and have a dip read as a length" {
  lines = [
    "box,position_mm,colour,length_mm,grain,dip,note,rock",
    `1,0,",400,",60,",SST`,
    `1,400,",400,",30,",GR`,
  ]

  expect refusal(lines.join("\n")) == "{hidden_on_line} 2"
}

test "ditto marks in the header, which change its count of columns, are refused" {
  expect refusal(`",",` + header + "\",45,1,0,5.0,SST\ngrey,\",1,5,5,GR\n") == "{hidden_on_line} 1"
  expect refusal("box,position_mm,rock,length_mm,\",\"\n1,0,\",\",45,grey\n")
    == "{hidden_on_line} 1"
  expect refusal("box,position_mm,length_mm,note,rock,\"\n1,0,5,\",SST,\n") == "{hidden_on_line} 1"
  expect refusal("box,position_mm,note,length_mm,rock,\"\n1,0,\",5,SST,\n") == "{hidden_on_line} 1"
}

test "a true heading may have a line break" {
  expect refusal("\"{each("note\n", "\nnote", "\nnote\n", "dip,\nin degrees")}\",{header}")
    == "accepted"
}

test "numbers in different cells don't add up" {
  expect refusal(with_column("dips,joints", "\"30\n45\",\"1\n2\"")) == "accepted"
}

test "the line of hidden rows counts blank lines, and those of earlier notes" {
  log = with_column("note", "\"wet,\nbroken\"") + "\n1,5,5,SST,\"\n1,10,5,SST,\"\n"
  expect refusal(log + each("", "1,15,5,SST,\"\n")) == "{hidden_on_line} 5"
}

test "a ditto mark that's never closed is refused, unless there's an earlier fault" {
  expect refusal("{header}1,0,5,SST\n1,5,5,\"\n") == "a quote isn't closed, on line 3"
  expect refusal("{header}1,0,x,SST\n1,5,5,\"\n") == "length_mm: must be a whole number, on line 2"
}

// Cells that CSV reads as they were meant, in a column that's ignored.
const true_notes: [Str] = [
  "",
  "grey",
  "45",
  `""`,
  `""""`,
  `"10, 20, 30"`,
  "\"wet,\nbroken\"",
  "\"\r\ndips 30, 45, 60\"",
]

// Makes up a log that has these columns and some others, in any order. Row n has the number n in
// each of these, spelled in any way that's read. A ditto mark takes the place of some other cells
// and headings, and now and then of a number.
fn random_log(columns: [Str], rows: Int, has_dittos: Bool, edit rng: random.Rng) -> Text {
  var headings = columns.map(column => "{column}")
  for other in 0..rng.below(5) { headings.push("note {other}") }
  rng.shuffle(edit headings)

  (ending, is_plain) = (["\n", "\r\n", "\n\n"][rng.below(3)], rng.below(2) == 0)
  var log = "", is_dittoed = headings.map(_ => false)
  for n in 0..=rows {
    // Dittos mostly run down a column.
    if has_dittos and rng.below(3) == 0 {
      is_dittoed = headings.map(heading => rng.below(10) < if columns.has(heading) { 1 } else { 7 })
    }

    numbers = ["{n}", " {n}\t", "0{n}", "{n}.0", "+{n}", "\"{n}\""]
    cells = List.filled_by(headings.size, at => {
      if is_dittoed[at] { return "\"" }
      if n == 0 { return headings[at] }
      if columns.has(headings[at]) {
        return numbers[rng.below(if is_plain { 1 } else { 6 })]
      }

      "{true_notes[rng.below(if is_plain { 3 } else { true_notes.size })]}"
    })

    log += cells.join(",") + ending
  }

  log
}

test "a log gives every row that was logged, unless it has ditto marks and is refused" (seed: u64) {
  var rng = random.new(seed)
  for _ in 0..50 {
    (rows, has_dittos) = (1 + rng.below(5), rng.below(5) > 0)
    logged = List.filled_by(rows, at => [at + 1, at + 1, at + 1])

    blocks = random_log(["box", "position_mm", "depth_mm"], rows, has_dittos, edit rng)
    pieces = random_log(["box", "position_mm", "length_mm", "rock"], rows, has_dittos, edit rng)
    for (log, numbers) in [(blocks, block_numbers(blocks)), (pieces, piece_numbers(pieces))] {
      if has_dittos and numbers is none { continue }
      expect (log, numbers) == (log, logged)  // With the log, so that a failure shows it.
    }
  }
}

// These two return none if the log is refused.
fn block_numbers(log: Str) -> List<[Int; 3]>? {
  blocks = read_blocks(log) catch _ { return none }
  blocks.map(block => [Int(block.box), block.position_mm, block.depth_mm])
}

fn piece_numbers(log: Str) -> List<[Int; 3]>? {
  pieces = read_pieces(log) catch _ { return none }
  pieces.map(piece => [Int(piece.box), piece.position_mm, piece.length_mm])
}
