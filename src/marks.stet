// Applies the geologist's marks to a run's lost core. A run of n pieces has n + 1 places for loss:
// place i is above piece i, and place n is at the bottom.
import ./hole { Run }
import ./placement { Millimetres }

// Why a run's marks can't be true.
pub type Conflict = too_much(logged: Int, shortfall: Int)

pub fn logged_at(run: Run, place: Int) -> Int {
  (run.pieces.get(place - 1)?.lost_below_mm else 0) + (run.pieces.get(place)?.lost_above_mm else 0)
}

pub fn logged_mm(run: Run) -> Int {
  run.pieces.sum(piece => (piece.lost_above_mm else 0) + (piece.lost_below_mm else 0))
}

// `shortfall` is 0 unless the run is short.
pub fn conflict(run: Run, shortfall: Int) -> Conflict? {
  logged = logged_mm(run)
  if logged > shortfall { :too_much(logged, shortfall) } else { none }
}

// Returns the lost core at each place. `gaps` is how the rules share out `rest`, which is the part
// of the shortfall that wasn't logged.
pub fn losses(run: Run, gaps: [Millimetres], rest: Millimetres) -> List<Millimetres> {
  // The last gap needn't be read, since all that's left over goes to the bottom.
  var lost = copy gaps[..run.pieces.size]
  lost.push(rest - lost.sum())
  for place in 0..lost.size { lost[place] += logged_at(run, place) }
  lost
}
