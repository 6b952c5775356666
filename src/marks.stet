// Applies the geologist's marks to a run's lost core. A run of n pieces has n + 1 places for loss:
// place i is above piece i, and place n is at the bottom.
import ./hole { Piece, Run }
import ./placement { Millimetres }

// Why a run's marks can't be true.
pub type Conflict =
  | at_closed_place(Piece)  // This is the first piece that logs loss at one.
  | too_much(logged: Int, shortfall: Int)

fn is_closed(run: Run, place: Int) -> Bool {
  if place < run.pieces.size { run.pieces[place].fits == :yes } else { run.next_fits }
}

// Whether the run is short and has no open place, so that its loss has to go where the core fits.
pub fn breaks_a_fit(run: Run) -> Bool {
  run.next_fits
    and run.pieces.all(piece => piece.fits == :yes)
    and run.measured_mm() < run.bottom.depth_mm - run.top.depth_mm
}

pub fn logged_at(run: Run, place: Int) -> Int {
  (run.pieces.get(place - 1)?.lost_below_mm else 0) + (run.pieces.get(place)?.lost_above_mm else 0)
}

pub fn logged_mm(run: Run) -> Int {
  run.pieces.sum(piece => (piece.lost_above_mm else 0) + (piece.lost_below_mm else 0))
}

// `shortfall` is 0 unless the run is short.
pub fn conflict(run: Run, shortfall: Int) -> Conflict? {
  for at, piece in run.pieces {
    if ((piece.lost_above_mm else 0) > 0 and is_closed(run, at))
        or ((piece.lost_below_mm else 0) > 0 and is_closed(run, at + 1)) {
      return :at_closed_place(piece)
    }
  }

  logged = logged_mm(run)
  if logged > shortfall { :too_much(logged, shortfall) } else { none }
}

// To the rules, neighbours that fit and have the same rock code are one piece, which is called a
// stick here. Returns the index of each stick's first piece.
pub fn sticks(run: Run) -> List<Int> {
  List
    .filled_by(run.pieces.size, at => at)
    .filter(at => { at == 0 or not continues(run.pieces[at], run.pieces[at - 1]) })
}

fn continues(piece: Piece, before: Piece) -> Bool {
  piece.fits == :yes and piece.rock.equals_no_case_ascii(before.rock)
}

// Returns the lost core at each place. `rest` is the part of the shortfall that wasn't logged, and
// the rules put `gaps[i]` of it above stick i. All that's left over goes to the bottom.
pub fn losses(run: Run, gaps: [Millimetres], rest: Millimetres) -> List<Millimetres> {
  destination = destinations(run)
  var lost: List<Millimetres> = List.filled_by(destination.size, place => logged_at(run, place))
  for stick, place in sticks(run) { lost[destination[place]] += gaps[stick] }
  lost[destination[run.pieces.size]] += rest - gaps.sum()
  lost
}

// Returns the nearest open place to each place, or the bottom if none is open.
fn destinations(run: Run) -> List<Int> {
  var core_above: List<Int> = [0]
  for at, piece in run.pieces { core_above.push(core_above[at] + piece.length_mm) }

  places = List.filled_by(core_above.size, place => place)
  open = places.filter(place => not is_closed(run, place))
  places.map(place => nearest(open, place, core_above) else run.pieces.size)
}

// `open` is in order. A tie goes to the deeper place.
fn nearest(open: [Int], place: Int, core_above: [Int]) -> Int? {
  at = open.partition_point(other => other < place)
  above = open.get(at - 1) else return open.get(at)
  below = open.get(at) else return above
  (up, down) = (core_above[place] - core_above[above], core_above[below] - core_above[place])
  if up < down { above } else { below }
}
