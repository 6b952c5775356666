// The table that the command writes, with a row for each piece and each stretch of lost core.
import csv
import ./correction { Outcome, Problem }
import ./hole { Piece, Run }
import ./placement { Placement }

pub type Kind = piece | lost | uncorrected

// A cell that doesn't apply to a row's kind is empty.
pub data Row {
  run: Int?,
  kind: Kind,
  box: Int? = none,
  position_mm: Int? = none,
  rock: Text? = none,
  measured_mm: Int? = none,
  top_mm: Int? = none,
  bottom_mm: Int? = none,
  length_mm: Int? = none,
  expansion_mm: Int? = none,
  problem: Text? = none,
}

Row is csv.Csv

pub fn run_rows(run: Run, outcome: Outcome) -> List<Row> {
  match outcome {
    :corrected(placement) => corrected_rows(run, placement)
    :uncorrected(problem) => uncorrected_rows(run.number, run.pieces, problem_name(problem))
  }
}

pub fn stray_rows(pieces: [Piece]) -> List<Row> { uncorrected_rows(none, pieces, "outside_blocks") }

fn corrected_rows(run: Run, placement: Placement) -> List<Row> {
  require placement.pieces.size == run.pieces.size

  // The rows add up to the run's length, and none crosses a block.
  claim result.sum(row => row.length_mm else 0) == placement.span.length()
  claim every row in result {
    row.top_mm is some(top)
      and row.bottom_mm is some(bottom)
      and row.length_mm == bottom - top
      and placement.span.top <= top <= bottom <= placement.span.bottom
  }

  // Each row begins where the one before it ends.
  claim every i in 1..result.size { result[i].top_mm == result[i - 1].bottom_mm }

  var rows = List<Row>()
  for at, placed in placement.pieces {
    invariant rows.sum(row => row.length_mm else 0)
      == placement.pieces[..at].sum(done => done.bottom - done.top + done.lost_above)

    invariant rows.last()?.bottom_mm == placement.pieces[..at].last()?.bottom

    if placed.lost_above > 0 {
      rows.push(lost_row(run.number, placed.lost_above, placed.top))
    }

    piece = run.pieces[at]
    rows.push(Row {
      ..measured_row(run.number, :piece, piece),
      top_mm: placed.top,
      bottom_mm: placed.bottom,
      length_mm: placed.length(),
      expansion_mm: piece.length_mm - placed.length(),
    })
  }

  if placement.lost_below > 0 {
    rows.push(lost_row(run.number, placement.lost_below, placement.span.bottom))
  }

  rows
}

fn lost_row(run: Int, length: Int, bottom: Int) -> Row {
  Row { run, kind: :lost, top_mm: bottom - length, bottom_mm: bottom, length_mm: length }
}

fn uncorrected_rows(run: Int?, pieces: [Piece], problem: Str) -> List<Row> {
  pieces.map(piece => Row { ..measured_row(run, :uncorrected, piece), problem: "{problem}" })
}

fn measured_row(run: Int?, kind: Kind, piece: Piece) -> Row {
  Row {
    run,
    kind,
    box: piece.box,
    position_mm: piece.position_mm,
    rock: piece.rock,
    measured_mm: piece.length_mm,
  }
}

table problem_name(problem: Problem) -> Str {
  :out_of_order(_) => "blocks_out_of_order"
  :no_rule(_)      => "no_rule"
  :library_failed  => "library_failed"
}

// Turns rows into CSV, a few at a time. The first text that it returns begins with the header.
pub type Encoder { writer: csv.Writer }

pub fn Encoder.new() -> Encoder {
  // Geologists open the table in a spreadsheet, which mustn't run an odd rock code as a formula.
  var writer = csv.Writer.for_people(',', List.filled(csv.column_names<Row>().size, :general), :lf)
  writer.write_header<Row>()
  Encoder { writer }
}

pub fn Encoder.encode(edit self, rows: [Row]) -> Text {
  for row in rows {
    @writer.write_record(row) catch _ { panic("any Row can be written") }
  }

  @writer.take_text()
}
