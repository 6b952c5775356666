// Refuses a log whose ditto marks may be hiding rows. A geologist writes " for "as above", but CSV
// takes all that's between two such marks for one quoted cell, with any rows in it. A true note may
// have several lines too, so each sign here is only a guess.
import csv

// The row that has the sign begins on `line`.
pub data HiddenRows { line: Int }

pub HiddenRows is Shown {
  fn text(self) -> Text {
    "a quote mark may be hiding rows, in the row that begins on line {@line}"
  }
}

// The signs that a log is refused for. ditto_marks.tests tries each example.
type Sign =
  // Two ditto marks make one heading, so the header no longer says how wide a whole row is.
  //   box,position_mm,depth_mm,","
  | dittoed_heading
  // A cell of several lines has three numbers, as any row of either log does.
  //   1,0,1000,"
  //   1,900,2000,"
  | three_numbers
  // Two ditto marks join whole rows, whose numbers need not be just digits.
  //   1,0,1000,"
  //   1,900,2000.0,"
  | rows_between_dittos
  // A ditto mark and another quote mark, such as an inch mark, join whole rows.
  //   1,0,1000,"
  //   1,900,2000.0,vein of 6"
  | rows_beside_one_ditto

pub fn refuse_hidden_rows(log: Str) {
  if not log.has('"') { return }

  // Faulty CSV is left for `csv.decode` to refuse, since that names the first fault of any kind.
  var reader = csv.reader(log, ','), is_header = true
  while reader.next() catch _ { false } {
    if sign_in(reader.row, is_header) is not none { fail HiddenRows { line: reader.line } }
    is_header = false
  }
}

fn sign_in(row: [Text], is_header: Bool) -> Sign? {
  if is_header and row.any(is_dittoed_heading) { return :dittoed_heading }
  if not row.any(has_line_break) { return none }
  if row.any(cell => has_line_break(cell) and has_three_numbers(cell)) { return :three_numbers }

  // The last test can't stand in for this one. It also suspects a true note that begins with a line
  // break, and that note's lines would break up the whole rows that it's looking for.
  if joins_whole_rows(row, is_between_dittos) { return :rows_between_dittos }
  if joins_whole_rows(row, is_beside_ditto) { return :rows_beside_one_ditto }
  none
}

const line_breaks = ascii_set("\r\n")
const separators = ascii_set(",\r\n")
const blanks = ascii_set(" \t")

// Any words between two ditto marks would have a comma beside them, as no row has just one cell.
fn is_dittoed_heading(cell: Str) -> Bool {
  is_between_dittos(cell) and (cell.has(',') or cell.is_blank())
}

fn has_line_break(cell: Str) -> Bool { cell.find_in(line_breaks) is not none }

fn has_three_numbers(cell: Str) -> Bool { cell.split_in(separators).count(is_just_digits) >= 3 }

fn is_just_digits(part: Str) -> Bool {
  not part.is_blank() and part.char_list().all(c => c.is_digit() or c.is_space())
}

// Whether this row's first line and a later one would each be a whole row, if the commas and line
// breaks in its suspect cells weren't quoted.
fn joins_whole_rows(row: [Text], is_suspect: fn(Str) -> Bool) -> Bool {
  if not row.any(is_suspect) { return false }

  unquoted = row.map(cell => if is_suspect(cell) { cell[..] } else { "" })
  text = unquoted.join(",")
  widths = text.split_in(line_breaks).map(line => line.count(",") + 1)
  widths[0] == row.size and widths[1..].any(width => width >= row.size)
}

fn is_between_dittos(cell: Str) -> Bool { opens_with_ditto(cell) and closes_with_ditto(cell) }
fn is_beside_ditto(cell: Str) -> Bool { opens_with_ditto(cell) or closes_with_ditto(cell) }

// A ditto mark stands alone between separators. CSV has dropped the cell's two quote marks, so one
// that stood alone shows as a separator at that end of the cell.
fn opens_with_ditto(cell: Str) -> Bool { is_separator(cell.trim_chars(blanks).bytes.first()) }
fn closes_with_ditto(cell: Str) -> Bool { is_separator(cell.trim_chars(blanks).bytes.last()) }

fn is_separator(byte: u8?) -> Bool { byte is some(found) and separators.has(found) }
