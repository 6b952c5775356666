// Reads the geologist's two logs, which are CSV files with a header row.
import csv
import ./hole { Block, Piece }

// Both a piece that was logged twice and a mistyped position would move the run's other pieces.
pub data SamePosition { box: Int, position_mm: Int }

pub SamePosition is Shown {
  fn text(self) -> Text { "two pieces are in box {@box} at {@position_mm} mm" }
}

// `line` is that of the first byte that isn't UTF-8. Reading on would mean guessing the encoding.
pub data NotUtf8 { line: Int }

pub NotUtf8 is Shown {
  fn text(self) -> Text {
    "it isn't UTF-8 text on line {@line}, so save the file as CSV UTF-8"
  }
}

// Such a column would be ignored like any other that's unknown, and its marks with it.
pub data MisspeltHeading { heading: Text, right: Text, line: Int }

pub MisspeltHeading is Shown {
  fn text(self) -> Text { "{@heading}: this heading must be {@right}, on line {@line}" }
}

// CSV takes all that's between two ditto marks for one quoted cell. Its row begins on `line`.
pub data HiddenRows { line: Int }

pub HiddenRows is Shown {
  fn text(self) -> Text {
    "a quote mark may be hiding rows, in the row that begins on line {@line}"
  }
}

pub fn as_text(bytes: [u8]) -> Str {
  bytes.utf8() else fail NotUtf8 { line: first_bad_line(bytes) }
}

// A CR alone ends a line too, as it does in an editor, and in the plain CSV of Excel on old Macs.
fn first_bad_line(bytes: [u8]) -> Int {
  var at = 0, line = 1
  while bytes.decode_char(at) is some((found, size)) {
    at += size
    if found == '\n' or (found == '\r' and bytes.get(at) != '\n') { line += 1 }
  }

  line
}

const mark_columns: [Str] = ["fits", "lost_above_mm", "lost_below_mm"]
const options = csv.RecordOptions { trim_cells: true, allow_missing: mark_columns }

// Just what `trim_cells` drops. `trim` would drop line breaks too.
const padding = ascii_set(" \t")

pub fn read_blocks(text: Str) -> List<Block> {
  // Every row that the CSV reader gives is kept as it is.
  claim if succeeds {
    csv.decode<Block>(text, ',', options) returns rows and result == rows
  }

  refuse_hidden_rows(text)
  csv.decode<Block>(text, ',', options)
}

pub fn read_pieces(text: Str) -> List<Piece> {
  claim if succeeds {
    csv.decode<Piece>(text, ',', options) returns rows and result == rows
  }

  // No two pieces have one position, so their order in the boxes doesn't depend on the log's.
  claim if succeeds {
    every j in 0..result.size {
      every i in 0..j {
        result[i].box != result[j].box or result[i].position_mm != result[j].position_mm
      }
    }
  }

  refuse_hidden_rows(text)
  refuse_misspelt_headings(text)
  pieces = csv.decode<Piece>(text, ',', options)
  var taken = Set<(Int, Int)>()
  for piece in pieces {
    if taken.has(piece.spot()) {
      fail SamePosition { box: piece.box, position_mm: piece.position_mm }
    }

    taken.add(piece.spot())
  }

  pieces
}

fn refuse_hidden_rows(text: Str) {
  if not text.has('"') { return }

  // Faulty CSV is left for `csv.decode` to refuse, since that names the first fault of any kind.
  var reader = csv.reader(text, ','), is_header = true
  while reader.next() catch _ { false } {
    if may_hide_rows(reader.row, is_header) { fail HiddenRows { line: reader.line } }
    is_header = false
  }
}

const line_breaks = ascii_set("\r\n")
const separators = ascii_set(",\r\n")

fn may_hide_rows(row: [Text], is_header: Bool) -> Bool {
  // Ditto marks in the header would change how many cells a whole row seems to have.
  if is_header and row.any(is_dittoed_heading) { return true }
  if not row.any(has_line_break) { return false }
  if row.any(cell => has_line_break(cell) and has_three_numbers(cell)) { return true }

  // That misses a row with a number such as 300.0, or whose numbers several pairs of ditto marks
  // share out.
  [1, 2].any(least => joins_whole_rows(row, least))
}

fn has_line_break(cell: Str) -> Bool { cell.find_in(line_breaks) is not none }

// A row of either log has three numbers, and a true note of several lines seldom does.
fn has_three_numbers(cell: Str) -> Bool { cell.split_in(separators).count(is_just_digits) >= 3 }

fn is_just_digits(part: Str) -> Bool {
  not part.is_blank() and part.char_list().all(c => c.is_digit() or c.is_space())
}

// Whether this row's first line and a later one would each be a whole row, if the cells that have
// at least so many ditto marks around them weren't quoted. A cell with just one may be a true note,
// or may end at an inch mark.
fn joins_whole_rows(row: [Text], least: Int) -> Bool {
  unquoted = row.map(cell => if ditto_marks_around(cell) >= least { cell[..] } else { "" })
  text = unquoted.join(",")
  widths = text.split_in(line_breaks).map(line => line.count(",") + 1)
  widths[0] == row.size and widths[1..].any(width => width >= row.size)
}

// Any words between two ditto marks would have a comma beside them, as no row has just one cell.
fn is_dittoed_heading(cell: Str) -> Bool {
  ditto_marks_around(cell) == 2 and (cell.has(',') or cell.is_blank())
}

// Counts those of a cell's two quote marks that stood alone between separators.
fn ditto_marks_around(cell: Str) -> Int {
  inside = cell.trim_chars(padding).bytes
  [inside.first(), inside.last()].count(end => end is some(byte) and separators.has(byte))
}

fn refuse_misspelt_headings(text: Str) {
  reader = csv.named_reader(text, ',')
  for name in reader.names {
    heading = name.trim_chars(padding)
    if mark_column_like(heading) is some(right) and heading != right {
      fail MisspeltHeading { heading, right, line: reader.line }
    }
  }
}

// Returns the column of marks that this heading seems to mean, going by its ASCII letters alone.
fn mark_column_like(heading: Str) -> Text? {
  letters = heading.bytes.filter(byte => byte.is_letter()).lower_ascii()
  if letters == "fit" or letters == "fits" { return "fits" }
  if letters.starts_with("lostabove") { return "lost_above_mm" }
  if letters.starts_with("lostbelow") { return "lost_below_mm" }
  none
}
