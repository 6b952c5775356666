// Reads the geologist's two logs, which are CSV files with a header row.
import csv
import ./ditto_marks
import ./hole { Block, Piece }

// Both a piece that was logged twice and a mistyped position would move the run's other pieces.
pub data SamePosition { box: Int, position_mm: Int }

pub SamePosition is Shown {
  fn text(self) -> Text { "two pieces are in box {@box} at {@position_mm} mm" }
}

// `line` is that of the first byte that isn't UTF-8. Reading on would mean guessing the encoding.
pub data NotUtf8 { line: Int }

pub NotUtf8 is Shown {
  fn text(self) -> Text {
    "it isn't UTF-8 text on line {@line}, so save the file as CSV UTF-8"
  }
}

// Such a column would be ignored like any other that's unknown, and its marks with it.
pub data MisspeltHeading { heading: Text, right: Text, line: Int }

pub MisspeltHeading is Shown {
  fn text(self) -> Text { "{@heading}: this heading must be {@right}, on line {@line}" }
}

pub fn as_text(bytes: [u8]) -> Str {
  bytes.utf8() else fail NotUtf8 { line: first_bad_line(bytes) }
}

// A CR alone ends a line too, as it does in an editor, and in the plain CSV of Excel on old Macs.
fn first_bad_line(bytes: [u8]) -> Int {
  var at = 0, line = 1
  while bytes.decode_char(at) is some((found, size)) {
    at += size
    if found == '\n' or (found == '\r' and bytes.get(at) != '\n') { line += 1 }
  }

  line
}

const mark_columns: [Str] = ["fits", "lost_above_mm", "lost_below_mm"]
const options = csv.RecordOptions { trim_cells: true, allow_missing: mark_columns }

// Just what `trim_cells` drops. `trim` would drop line breaks too.
const padding = ascii_set(" \t")

pub fn read_blocks(text: Str) -> List<Block> {
  // Every row that the CSV reader gives is kept as it is.
  claim if succeeds {
    csv.decode<Block>(text, ',', options) returns rows and result == rows
  }

  ditto_marks.refuse_hidden_rows(text)
  csv.decode<Block>(text, ',', options)
}

pub fn read_pieces(text: Str) -> List<Piece> {
  claim if succeeds {
    csv.decode<Piece>(text, ',', options) returns rows and result == rows
  }

  // No two pieces have one position, so their order in the boxes doesn't depend on the log's.
  claim if succeeds {
    every j in 0..result.size {
      every i in 0..j {
        result[i].box != result[j].box or result[i].position_mm != result[j].position_mm
      }
    }
  }

  ditto_marks.refuse_hidden_rows(text)
  refuse_misspelt_headings(text)
  pieces = csv.decode<Piece>(text, ',', options)
  var taken = Set<(Int, Int)>()
  for piece in pieces {
    if taken.has(piece.spot()) {
      fail SamePosition { box: piece.box, position_mm: piece.position_mm }
    }

    taken.add(piece.spot())
  }

  pieces
}

fn refuse_misspelt_headings(text: Str) {
  reader = csv.named_reader(text, ',')
  for name in reader.names {
    heading = name.trim_chars(padding)
    if mark_column_like(heading) is some(right) and heading != right {
      fail MisspeltHeading { heading, right, line: reader.line }
    }
  }
}

// Returns the column of marks that this heading seems to mean, going by its ASCII letters alone.
fn mark_column_like(heading: Str) -> Text? {
  letters = heading.bytes.filter(byte => byte.is_letter()).lower_ascii()
  if letters == "fit" or letters == "fits" { return "fits" }
  if letters.starts_with("lostabove") { return "lost_above_mm" }
  if letters.starts_with("lostbelow") { return "lost_below_mm" }
  none
}
