// Keeps count of what a batch has done, for its summary and its exit code.
import ./depth_table { Row }

// Lost core and expansion are counted only in the runs that were corrected.
pub data Totals {
  corrected_runs: Int = 0,
  flagged_runs: Int = 0,  // These are among the corrected ones.
  uncorrected_runs: Int = 0,
  stray_pieces: Int = 0,
  lost_mm: Int = 0,
  expansion_mm: Int = 0,
}

pub fn Totals.is_clean(self) -> Bool {
  @flagged_runs == 0 and @uncorrected_runs == 0 and @stray_pieces == 0
}

// Counts a run that was corrected, and has these rows.
pub fn Totals.count_corrected(edit self, rows: [Row]) {
  claim @corrected_runs == old @corrected_runs + 1 and @flagged_runs == old @flagged_runs
  claim @lost_mm == old @lost_mm + lost_in(rows)
  claim @expansion_mm == old @expansion_mm + expansion_in(rows)

  @corrected_runs += 1
  for row in rows {
    if row.kind == :lost and row.length_mm is some(lost) { @lost_mm += lost }
    if row.expansion_mm is some(expansion) { @expansion_mm += expansion }
  }
}

pub fn Totals.count_flagged(edit self) { @flagged_runs += 1 }
pub fn Totals.count_uncorrected(edit self) { @uncorrected_runs += 1 }

pub spec fn lost_in(rows: [Row]) -> Int {
  rows.sum(row => if row.kind == :lost { row.length_mm else 0 } else { 0 })
}

pub spec fn expansion_in(rows: [Row]) -> Int { rows.sum(row => row.expansion_mm else 0) }
