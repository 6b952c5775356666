// Words what the batch has to say about a hole, which goes to standard error.
import system
import ./correction { Problem }
import ./flags { Flag, Limits }
import ./hole { Piece, Run }
import ./totals { Totals }

pub fn report_strays(pieces: [Piece], place: LogLine) {
  claim Log.line.calls.size == if pieces.is_empty() { 0 } else { 1 }

  first = pieces.first() else return
  count = system.unquoted_line(pieces.size.with_noun("piece", "pieces"))
  Log.line(
    "reconcile: not corrected: {count} {place}, from box {first.box} at {first.position_mm} mm"
  )
}

pub fn report_run(run: Run, problem: Problem) {
  claim Log.line.calls.size == 1

  Log.line("reconcile: not corrected: {describe(run)}: {explain(run, problem)}")
}

pub fn report_flag(run: Run, flag: Flag, limits: Limits) {
  claim Log.line.calls.size == 1

  measured = run.measured_mm()
  why: LogLine = match flag {
    :low_recovery => "its pieces measure {measured} mm, so recovery is under {limits.min}%"
    :high_recovery => "its pieces measure {measured} mm, so recovery is over {limits.max}%"
    :broken_fit =>
      "it has no open place, so {run.shortfall_mm()} mm of lost core breaks the fit at its bottom"
  }

  Log.line("reconcile: flagged: {describe(run)}: {why}")
}

pub fn summary(totals: Totals) -> LogLine {
  runs = totals.corrected_runs + totals.uncorrected_runs
  amounts: LogLine = "{totals.lost_mm} mm of lost core and {totals.expansion_mm} mm of expansion"
  corrected: LogLine = "corrected {totals.corrected_runs} of {runs} runs, with {amounts}"
  if totals.flagged_runs == 0 { return corrected }
  "{corrected}, and flagged {system.unquoted_line(totals.flagged_runs.with_noun("run", "runs"))}"
}

fn describe(run: Run) -> LogLine {
  "run {run.number} (box {run.top.box}, {run.top.depth_mm} to {run.bottom.depth_mm} mm)"
}

fn explain(run: Run, problem: Problem) -> LogLine {
  match problem {
    :out_of_order(:doubtful(depth)) =>
      "blocks out of order: there's core between two blocks at {depth} mm"
    :out_of_order(:not_deeper) => "blocks out of order: the bottom one is no deeper than the top"
    :out_of_order(:crosses(depth)) => "blocks out of order: it would cross the one at {depth} mm"
    :out_of_order(:repeated) => "blocks out of order: another run has the same depths"
    :out_of_order(:shallower_than(number)) =>
      "blocks out of order: run {number} is earlier in the boxes, but deeper"
    :out_of_order(:deeper_than(number)) =>
      "blocks out of order: run {number} is later in the boxes, but shallower"
    :marks_conflict(:at_closed_place(piece)) =>
      "marks conflict: the piece in box {piece.box} at {piece.position_mm} mm logs loss at a fit"
    :marks_conflict(:too_much(logged, shortfall)) =>
      "marks conflict: {logged} mm of loss is logged, but the shortfall is {shortfall} mm"
    :no_rule(rock) => "there's no rule for the rock code {quoted_line(rock)}"
    :library_failed => "the rules library failed on the rock codes {rock_codes(run)}"
  }
}

fn rock_codes(run: Run) -> LogLine {
  codes = Set.of(run.pieces.map(piece => piece.rock)).keys()
  system.unquoted_line(codes.map(code => "\"{code}\"").join(", "))
}
