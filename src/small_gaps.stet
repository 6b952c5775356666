// Closes up a run's small gaps, so that they don't clutter the table. A gap is a place with any
// lost core, and places are numbered as in marks.stet.
import ./hole { Run }
import ./marks
import ./placement { Millimetres }

pub type MinGap = Int where 0 <= it <= 10_000, "must be from 0 to 10000"

// `lost` is the lost core at each place. A gap that's shorter than `min_gap` is added to the next,
// unless it holds logged loss, which has to stay where it was logged.
pub fn close_up(run: Run, edit lost: [Millimetres], min_gap: MinGap) {
  var carried = 0, last_gap = 0, last_kept: Int? = none
  for place in 0..lost.size {
    if lost[place] == 0 { continue }

    last_gap = place
    length = lost[place] + carried
    if length < min_gap and marks.logged_at(run, place) == 0 {
      lost[place] = 0
      carried = length
    } else {
      lost[place] = length
      carried = 0
      last_kept = place
    }
  }

  // The last gap has no next one, so it goes back up, or stays if there's no other left.
  if carried > 0 { lost[last_kept else last_gap] += carried }
}
