// The table that the command writes, with a row for each piece and each stretch of lost core.
import csv
import ./correction { Outcome, Problem }
import ./flags { Flag }
import ./hole { Piece, Run }
import ./marks
import ./placement { Placed, Placement, Span }

pub type Kind = piece | lost | uncorrected

// A cell that doesn't apply to a row's kind is empty.
pub data Row {
  run: Int?,
  kind: Kind,
  box: Int? = none,
  position_mm: Int? = none,
  rock: Text? = none,
  measured_mm: Int? = none,
  top_mm: Int? = none,
  bottom_mm: Int? = none,
  length_mm: Int? = none,
  expansion_mm: Int? = none,
  problem: Text? = none,
}

Row is csv.Csv

// Only a corrected run shows its flag.
pub fn run_rows(run: Run, outcome: Outcome, flag: Flag?) -> List<Row> {
  proved require if outcome is :corrected(placement) { placement.pieces.size == run.pieces.size }
  claim are_run_rows(result, run, outcome, flag)

  match outcome {
    :corrected(placement) => corrected_rows(run, placement, flag)
    :uncorrected(problem) => uncorrected_rows(run.number, run.pieces, problem_name(problem))
  }
}

pub fn stray_rows(pieces: [Piece]) -> List<Row> {
  claim are_stray_rows(result, pieces)

  uncorrected_rows(none, pieces, "outside_blocks")
}

// Each piece has one row, in order, with its own measurements and any depths that it was given.
pub spec fn are_run_rows(rows: [Row], run: Run, outcome: Outcome, flag: Flag?) -> Bool {
  shown_measurements(rows) == measurements_of(run.pieces)
    and (every row in rows { row.run == run.number })
    and match outcome {
      :corrected(placement) => fills(rows, placement.span)
        and has_depths(rows, placement)
        and shown_losses(rows) == losses_at(run, placement, placement.pieces.size + 1)
        and have_flag(rows, flag)
      :uncorrected(problem) => are_uncorrected(rows, problem_name(problem))
    }
}

pub spec fn are_stray_rows(rows: [Row], pieces: [Piece]) -> Bool {
  shown_measurements(rows) == measurements_of(pieces)
    and (every row in rows { row.run is none })
    and are_uncorrected(rows, "outside_blocks")
}

// What the geologist wrote down about a piece.
pub spec data Measurement { box: Int?, position_mm: Int?, length_mm: Int?, rock: Text? }

pub spec fn measurements_of(pieces: [Piece]) -> [Measurement] {
  pieces.map(piece => Measurement {
    box: piece.box,
    position_mm: piece.position_mm,
    length_mm: piece.length_mm,
    rock: piece.rock,
  })
}

pub spec fn shown_measurements(rows: [Row]) -> [Measurement] {
  piece_rows(rows).map(row => Measurement {
    box: row.box,
    position_mm: row.position_mm,
    length_mm: row.measured_mm,
    rock: row.rock,
  })
}

spec fn piece_rows(rows: [Row]) -> [Row] { rows.filter(row => row.kind != :lost) }

// What a row of lost core says.
pub spec data Loss { bottom_mm: Int?, length_mm: Int?, logged_mm: Int? }

pub spec fn shown_losses(rows: [Row]) -> [Loss] {
  rows.filter(row => row.kind == :lost).map(row => Loss {
    bottom_mm: row.bottom_mm,
    length_mm: row.length_mm,
    logged_mm: row.measured_mm,
  })
}

// Each of the first `count` places has one row if it has any loss.
pub spec fn losses_at(run: Run, placement: Placement, count: Int) -> [Loss] {
  decreases count

  if count <= 0 { return [] }
  place = count - 1
  (lost, logged_loss) = (placement.lost_at(place), marks.logged_loss(run, place))
  if lost <= 0 { return losses_at(run, placement, place) }
  losses_at(run, placement, place) + [
    Loss {
      bottom_mm: placement.pieces.get(place)?.top else placement.span.bottom,
      length_mm: lost,
      logged_mm: if logged_loss == 0 { none } else { logged_loss },
    },
  ]
}

// The rows add up to the run's length, none crosses a block, and each begins where the one before
// it ends.
pub spec fn fills(rows: [Row], span: Span) -> Bool {
  rows.sum(row => row.length_mm else 0) == span.bottom - span.top
    and (every row in rows { lies_within(row, span) })
    and every i in 1..rows.size { rows[i].top_mm == rows[i - 1].bottom_mm }
}

spec fn lies_within(row: Row, span: Span) -> Bool {
  row.top_mm is some(top)
    and row.bottom_mm is some(bottom)
    and row.length_mm == bottom - top
    and span.top <= top <= bottom <= span.bottom
}

// Each piece's row has the depths where that piece was placed, and what it lost in shrinking.
pub spec fn has_depths(rows: [Row], placement: Placement) -> Bool {
  piece_rows(rows).size == placement.pieces.size
    and every i, row in piece_rows(rows) { is_placed_at(row, placement.pieces[i]) }
}

spec fn is_placed_at(row: Row, placed: Placed) -> Bool {
  row.kind == :piece
    and row.top_mm == placed.top
    and row.bottom_mm == placed.bottom
    and row.measured_mm is some(measured)
    and row.expansion_mm == measured - (placed.bottom - placed.top)
}

pub spec fn have_flag(rows: [Row], flag: Flag?) -> Bool {
  every row in rows {
    match flag {
      none => row.problem is none
      some(:low_recovery) => row.problem == "low_recovery"
      some(:high_recovery) => row.problem == "high_recovery"
      some(:broken_fit) => row.problem == "broken_fit"
    }
  }
}

pub spec fn are_uncorrected(rows: [Row], problem: Str) -> Bool {
  every row in rows {
    row.kind == :uncorrected
      and row.problem == problem
      and row.top_mm is none
      and row.bottom_mm is none
      and row.length_mm is none
      and row.expansion_mm is none
  }
}

fn corrected_rows(run: Run, placement: Placement, flag: Flag?) -> List<Row> {
  require placement.pieces.size == run.pieces.size
  claim shown_measurements(result) == measurements_of(run.pieces)
  claim every row in result { row.run == run.number }
  claim fills(result, placement.span)
  claim has_depths(result, placement)
  claim shown_losses(result) == losses_at(run, placement, placement.pieces.size + 1)
  claim have_flag(result, flag)

  problem: Text? = flag?.name
  var rows = List<Row>()
  for at, placed in placement.pieces {
    invariant rows.sum(row => row.length_mm else 0)
      == placement.pieces[..at].sum(done => done.bottom - done.top + done.lost_above)

    invariant rows.last()?.bottom_mm == placement.pieces[..at].last()?.bottom
    invariant every i in 1..rows.size { rows[i].top_mm == rows[i - 1].bottom_mm }
    invariant every row in rows { lies_within(row, placement.span) }
    invariant shown_measurements(rows) == measurements_of(run.pieces[..at])
    invariant shown_losses(rows) == losses_at(run, placement, at)
    invariant piece_rows(rows).size == at
    invariant every i, row in piece_rows(rows) { is_placed_at(row, placement.pieces[i]) }

    if placed.lost_above > 0 {
      rows.push(lost_row(run, at, placed.lost_above, placed.top, problem))
    }

    piece = run.pieces[at]
    rows.push(Row {
      ..measured_row(run.number, :piece, piece),
      top_mm: placed.top,
      bottom_mm: placed.bottom,
      length_mm: placed.length(),
      expansion_mm: piece.length_mm - placed.length(),
      problem,
    })
  }

  if placement.lost_below > 0 {
    rows.push(lost_row(run, run.pieces.size, placement.lost_below, placement.span.bottom, problem))
  }

  rows
}

fn lost_row(run: Run, place: Int, length: Int, bottom: Int, problem: Text?) -> Row {
  logged_loss = marks.logged_loss_mm(run, place)
  Row {
    run: run.number,
    kind: :lost,
    measured_mm: if logged_loss > 0 { logged_loss } else { none },
    top_mm: bottom - length,
    bottom_mm: bottom,
    length_mm: length,
    problem,
  }
}

fn uncorrected_rows(run: Int?, pieces: [Piece], problem: Str) -> List<Row> {
  pieces.map(piece => Row { ..measured_row(run, :uncorrected, piece), problem: "{problem}" })
}

fn measured_row(run: Int?, kind: Kind, piece: Piece) -> Row {
  Row {
    run,
    kind,
    box: piece.box,
    position_mm: piece.position_mm,
    rock: piece.rock,
    measured_mm: piece.length_mm,
  }
}

table problem_name(problem: Problem) -> Str {
  :out_of_order(_)   => "blocks_out_of_order"
  :marks_conflict(_) => "marks_conflict"
  :no_rule(_)        => "no_rule"
  :library_failed    => "library_failed"
}

// Turns rows into CSV, a few at a time. The first text that it returns begins with the header.
pub type Encoder { writer: csv.Writer }

pub fn Encoder.new() -> Encoder {
  // Geologists open the table in a spreadsheet, which mustn't run an odd rock code as a formula.
  var writer = csv.Writer.for_people(',', List.filled(csv.column_names<Row>().size, :general), :lf)
  writer.write_header<Row>()
  Encoder { writer }
}

pub fn Encoder.encode(edit self, rows: [Row]) -> Text {
  for row in rows {
    @writer.write_record(row) catch _ { panic("any Row can be written") }
  }

  @writer.take_text()
}
