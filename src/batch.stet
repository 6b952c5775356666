// Works through a whole hole, a run at a time, and reports whatever it flags or leaves uncorrected.
import io
import ./correction
import ./depth_table { Encoder, Row, are_run_rows, are_stray_rows }
import ./flags { Limits, flag_due, is_over, is_under }
import ./hole { Hole, Run }
import ./marks
import ./reports { report_flag, report_run, report_strays }
import ./rulebook { Rulebook }
import ./small_gaps { MinGap }
import ./totals { Totals, expansion_in, lost_in }

// Passes the depth table to `add`, a run at a time.
pub fn reconcile(
  hole: Hole,
  rulebook: Rulebook,
  limits: Limits,
  min_gap: MinGap,
  add: fn([u8]) fails io.Error,
) -> Totals {
  // The table has the pieces before the blocks, each run in turn, and the pieces after the blocks.
  claim if succeeds { write.calls.size == hole.runs.size + 2 }
  claim before write(_, rows, _) { is_part(rows, hole, write.calls.size) }
  claim never uses Encoder.encode except [write]

  // The depths never go back up the hole, either within a part or from one part to a later one.
  claim before write(_, rows, _) {
    goes_down(rows) and every write(_, earlier, _) returned _ { are_above(earlier, rows) }
  }

  // A run whose blocks are out of order is reported, and so are pieces outside the blocks.
  claim if succeeds {
    every run in hole.runs {
      if run.order is :out_of_order(why) { report_run(run, :out_of_order(why)) called }
    }
  }

  claim if succeeds {
    report_strays(hole.before_blocks, _) called and report_strays(hole.after_blocks, _) called
  }

  // Every run is judged by these limits, and one that's outside them never passes unnoticed.
  claim before reconcile_run(_, _, given, _, _) { given == limits }
  claim if succeeds and result.flagged_runs == 0 and result.uncorrected_runs == 0 {
    every run in hole.runs {
      not is_under(run, limits.min) and not is_over(run, limits.max)
    }
  }

  // Every run's gaps are closed up to the same minimum.
  claim before correction.correct(_, _, given) { given == min_gap }

  // It stops early just if the table can't be written, or the rules are no longer the same.
  claim fails == (write failed _ or Rulebook.advise failed _)

  // The totals count each run and each stray piece once.
  claim if succeeds {
    result.corrected_runs + result.uncorrected_runs == hole.runs.size
      and result.uncorrected_runs == report_run.calls.size
      and result.flagged_runs == report_flag.calls.size
      and result.stray_pieces == hole.before_blocks.size + hole.after_blocks.size
  }

  // Their lost core and expansion are those of the table.
  claim if succeeds { has_sums_so_far(result) }

  var totals = Totals { stray_pieces: hole.before_blocks.size + hole.after_blocks.size }
  var encoder = Encoder.new()

  report_strays(hole.before_blocks, "before the first block")
  write(edit encoder, depth_table.stray_rows(hole.before_blocks), add)

  for at, run in hole.runs {
    invariant write.calls.size == at + 1
    invariant has_sums_so_far(totals)
    invariant every write(_, earlier, _) returned _ { are_above_runs(earlier, hole, at) }

    write(edit encoder, reconcile_run(run, rulebook, limits, min_gap, edit totals), add)
  }

  report_strays(hole.after_blocks, "after the last block")
  write(edit encoder, depth_table.stray_rows(hole.after_blocks), add)
  totals
}

// Corrects, flags or reports one run, adds it to the totals, and returns its rows.
fn reconcile_run(
  run: Run,
  rulebook: Rulebook,
  limits: Limits,
  min_gap: MinGap,
  edit totals: Totals,
) -> List<Row> {
  // The rows show this run's own outcome, which the limits have no part in, and its own flag.
  claim if succeeds {
    last correction.correct(run, _, _) returned outcome
      and are_run_rows(result, run, outcome, flag_due(run, outcome, limits))
  }

  // Lost core is never at a closed place, except at the bottom of a run whose rows are all flagged.
  claim if succeeds and last correction.correct(run, _, _) returned :corrected(placement) {
    every place in 0..=run.pieces.size {
      if placement.lost_at(place) > 0 and not marks.is_open(run, place) {
        place == run.pieces.size and every row in result { row.problem is not none }
      }
    }
  }

  // The run is reported once if it's left uncorrected, and only for the problem that it had.
  claim after correction.correct(_, _, _) returned :uncorrected(problem) {
    report_run(run, problem) called
  }

  claim if succeeds and run.order is :out_of_order(why) {
    report_run(run, :out_of_order(why)) called
  }

  claim report_run.calls.size <= 1
  claim before report_run(reported, problem) {
    reported == run
      and last correction.correct(run, _, _) returned outcome
      and outcome == :uncorrected(problem)
  }

  // It's reported as flagged once if it has a flag, and otherwise never.
  claim if succeeds {
    last correction.correct(run, _, _) returned outcome
      and report_flag.calls.size == if flag_due(run, outcome, limits) is none { 0 } else { 1 }
  }

  claim before report_flag(reported, flag, _) {
    reported == run
      and last correction.correct(run, _, _) returned outcome
      and flag_due(run, outcome, limits) == flag
  }

  // It's counted as uncorrected or flagged just if it was reported so.
  claim if succeeds {
    totals.corrected_runs == old totals.corrected_runs + 1 - report_run.calls.size
      and totals.uncorrected_runs == old totals.uncorrected_runs + report_run.calls.size
      and totals.flagged_runs == old totals.flagged_runs + report_flag.calls.size
      and totals.lost_mm == old totals.lost_mm + lost_in(result)
      and totals.expansion_mm == old totals.expansion_mm + expansion_in(result)
  }

  outcome = correction.correct(run, rulebook, min_gap)
  flag = flags.flag_of(run, outcome, limits)
  rows = depth_table.run_rows(run, outcome, flag)
  match outcome {
    :corrected(_) => totals.count_corrected(rows)
    :uncorrected(problem) => {
      totals.count_uncorrected()
      report_run(run, problem)
    }
  }

  if flag is some(found) {
    totals.count_flagged()
    report_flag(run, found, limits)
  }

  rows
}

// Whether these are the right rows for this part of the table, counting from 0.
spec fn is_part(rows: [Row], hole: Hole, part: Int) -> Bool {
  if part == 0 {
    are_stray_rows(rows, hole.before_blocks)
  } else if part <= hole.runs.size {
    last reconcile_run(run, _, _, _, _) returned made
      and run == hole.runs[part - 1]
      and made == rows
  } else {
    are_stray_rows(rows, hole.after_blocks)
  }
}

spec fn goes_down(rows: [Row]) -> Bool {
  (every row in rows { is_no_deeper(row.top_mm, row.bottom_mm) })
    and every i in 1..rows.size { rows[i - 1].bottom_mm == rows[i].top_mm }
}

spec fn are_above(earlier: [Row], later: [Row]) -> Bool {
  every a in earlier {
    every b in later { is_no_deeper(a.bottom_mm, b.top_mm) }
  }
}

// Whether these rows are above each run from index `first` on that will be corrected.
spec fn are_above_runs(rows: [Row], hole: Hole, first: Int) -> Bool {
  every i, run in hole.runs {
    if i >= first and run.order is :in_order(span) {
      every row in rows { is_no_deeper(row.bottom_mm, span.top) }
    }
  }
}

spec fn is_no_deeper(first: Int?, second: Int?) -> Bool {
  if first is some(a) and second is some(b) { a <= b }
}

// Whether these totals have the lost core and expansion of all the runs' rows so far.
spec fn has_sums_so_far(totals: Totals) -> Bool {
  totals.lost_mm == reconcile_run.calls.sum(call => lost_in(call.result else []))
    and totals.expansion_mm == reconcile_run.calls.sum(call => expansion_in(call.result else []))
}

// All rows go through here, since a claim can't name the calls of `add`.
fn write(edit encoder: Encoder, rows: [Row], add: fn([u8]) fails io.Error) {
  add(encoder.encode(rows))
}
