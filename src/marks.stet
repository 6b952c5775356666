// Applies the geologist's marks to a run's lost core. A run of n pieces has n + 1 places for loss:
// place i is above piece i, and place n is at the bottom.
import ./hole { Piece, Run, shortfall_of }
import ./units { Millimetres }

// Why a run's marks can't be true.
pub type Conflict =
  | at_closed_place(Piece)  // This is the first piece that logs loss at one.
  | too_much(logged: Int, shortfall: Int)

fn is_closed(run: Run, place: Int) -> Bool {
  if place < run.pieces.size { run.pieces[place].fits == :yes } else { run.next_fits }
}

pub fn logged_loss_mm(run: Run, place: Int) -> Int {
  claim result == logged_loss(run, place)

  (run.pieces.get(place - 1)?.lost_below_mm else 0) + (run.pieces.get(place)?.lost_above_mm else 0)
}

// Returns the logged loss at each place.
pub fn find_logged_losses(run: Run) -> List<Millimetres> {
  claim result.size == run.pieces.size + 1 and result.sum() == all_logged_loss(run)
  claim every place, lost in result { lost == logged_loss(run, place) }

  List.filled_by(run.pieces.size + 1, place => logged_loss_mm(run, place))
}

pub fn all_logged_loss_mm(run: Run) -> Int {
  claim result == all_logged_loss(run)

  proof logged_loss_adds_up(run, run.pieces.size)
  run.pieces.sum(piece => (piece.lost_above_mm else 0) + (piece.lost_below_mm else 0))
}

pub fn conflict(run: Run, shortfall: Int) -> Conflict? {
  proved require shortfall == shortfall_of(run)
  claim (result is none) == can_be_true(run)
  claim if result is some(found) { has_conflict(run, found) }

  for at, piece in run.pieces {
    if ((piece.lost_above_mm else 0) > 0 and is_closed(run, at))
        or ((piece.lost_below_mm else 0) > 0 and is_closed(run, at + 1)) {
      return :at_closed_place(piece)
    }
  }

  logged = all_logged_loss_mm(run)
  if logged > shortfall { :too_much(logged, shortfall) } else { none }
}

// To the rules, neighbours that fit and have the same rock code are one piece, which is called a
// stick here. Returns the place above each stick, which is the index of its first piece.
pub fn find_stick_tops(run: Run) -> List<Int> {
  claim result == stick_tops(run)

  List
    .filled_by(run.pieces.size, at => at)
    .filter(at => { at == 0 or not continues(run.pieces[at], run.pieces[at - 1]) })
}

fn continues(piece: Piece, before: Piece) -> Bool {
  piece.fits == :yes and piece.rock.equals_no_case_ascii(before.rock)
}

// Returns the lost core at each place. `rest` is the part of the shortfall that wasn't logged, and
// the rules put `gaps[i]` of it above stick i. All that's left over goes to the bottom.
pub fn losses(run: Run, gaps: [Millimetres], rest: Millimetres) -> List<Millimetres> {
  proved require gaps.size == stick_tops(run).size and gaps.sum() <= rest
  claim result.size == run.pieces.size + 1 and result.sum() == all_logged_loss(run) + rest
  claim every place, lost in result { lost == loss_due(run, gaps, rest, place) }

  // No place has less than was logged there, and a closed one has more only if none is open.
  claim every place, lost in result {
    lost == logged_loss(run, place)
      or (lost > logged_loss(run, place) and rest > 0 and takes_loss(run, place))
  }

  destination = destinations(run)
  var lost = find_logged_losses(run)
  for stick, place in find_stick_tops(run) {
    invariant lost.size == destination.size
    invariant lost.sum() == all_logged_loss(run) + gaps[..stick].sum()
    invariant every to, so_far in lost {
      so_far == logged_loss(run, to) + moved_to(run, gaps[..stick], to)
    }

    invariant every to, so_far in lost {
      so_far == logged_loss(run, to)
        or (so_far > logged_loss(run, to) and rest > 0 and takes_loss(run, to))
    }

    lost[destination[place]] += gaps[stick]
  }

  lost[destination[run.pieces.size]] += rest - gaps.sum()
  lost
}

// Returns the nearest open place to each place, or the bottom if none is open.
fn destinations(run: Run) -> List<Int> {
  claim result.size == run.pieces.size + 1
  claim every from, to in result { 0 <= to <= run.pieces.size and moves(run, from, to) }

  var core_above: List<Int> = [0]
  for at, piece in run.pieces {
    invariant core_above.size == at + 1
    invariant every place, core in core_above { core == measured_above(run, place) }
    invariant every j in 0..=at {
      every i in 0..j { core_above[i] < core_above[j] }
    }

    core_above.push(core_above[at] + piece.length_mm)
  }

  places = List.filled_by(core_above.size, place => place)
  open = places.filter(place => not is_closed(run, place))
  places.map(place => nearest(open, place, core_above) else run.pieces.size)
}

// A tie goes to the deeper place.
fn nearest(open: [Int], place: Int, core_above: [Int]) -> Int? {
  proved require rises(open) and rises(core_above) and 0 <= place < core_above.size
  proved require every other in open { 0 <= other < core_above.size }
  claim (result is none) == open.is_empty()
  claim if result is some(found) {
    open.has(found) and every other in open {
      other == found or is_nearer(core_above[found], core_above[other], core_above[place])
    }
  }

  at = open.partition_point(other => other < place)
  above = open.get(at - 1) else return open.get(at)
  below = open.get(at) else return above
  (up, down) = (core_above[place] - core_above[above], core_above[below] - core_above[place])
  if up < down { above } else { below }
}

// The rest of this file says what the marks mean, for claims. The code never calls these. Where it
// works out the same thing it has a like name, as `logged_loss_mm` has for `logged_loss`.

pub spec fn is_open(run: Run, place: Int) -> Bool {
  if 0 <= place < run.pieces.size {
    run.pieces[place].fits != :yes
  } else {
    place == run.pieces.size and not run.next_fits
  }
}

pub spec fn has_open_place(run: Run) -> Bool {
  any place in 0..=run.pieces.size { is_open(run, place) }
}

pub spec fn logged_above(run: Run, piece: Int) -> Int {
  if 0 <= piece < run.pieces.size and run.pieces[piece].lost_above_mm is some(lost) {
    lost
  } else {
    0
  }
}

pub spec fn logged_below(run: Run, piece: Int) -> Int {
  if 0 <= piece < run.pieces.size and run.pieces[piece].lost_below_mm is some(lost) {
    lost
  } else {
    0
  }
}

pub spec fn logged_loss(run: Run, place: Int) -> Int {
  logged_below(run, place - 1) + logged_above(run, place)
}

pub spec fn all_logged_loss(run: Run) -> Int {
  range_list(0, run.pieces.size + 1).sum(place => logged_loss(run, place))
}

pub spec fn can_be_true(run: Run) -> Bool {
  all_logged_loss(run) <= shortfall_of(run)
    and every place in 0..=run.pieces.size { is_open(run, place) or logged_loss(run, place) == 0 }
}

pub spec fn logs_at_closed_place(run: Run, piece: Int) -> Bool {
  (logged_above(run, piece) > 0 and not is_open(run, piece))
    or (logged_below(run, piece) > 0 and not is_open(run, piece + 1))
}

pub spec fn has_conflict(run: Run, conflict: Conflict) -> Bool {
  match conflict {
    :at_closed_place(piece) => any first in 0..run.pieces.size {
      run.pieces[first] == piece
        and logs_at_closed_place(run, first)
        and every i in 0..first { not logs_at_closed_place(run, i) }
    }
    :too_much(logged, shortfall) => logged == all_logged_loss(run)
      and shortfall == shortfall_of(run)
      and logged > shortfall
      and every i in 0..run.pieces.size { not logs_at_closed_place(run, i) }
  }
}

// The place above each stick.
pub spec fn stick_tops(run: Run) -> [Int] {
  range_list(0, run.pieces.size).filter(place => not is_inside_stick(run, place))
}

pub spec fn is_inside_stick(run: Run, place: Int) -> Bool {
  0 < place < run.pieces.size
    and not is_open(run, place)
    and run.pieces[place].rock.equals_no_case_ascii(run.pieces[place - 1].rock)
}

pub spec fn measured_above(run: Run, place: Int) -> Int {
  run.pieces[..place.clamp(0, run.pieces.size)].sum(piece => piece.length_mm)
}

// Whether `a` is nearer to `from` than `b` is, or as near and deeper.
pub spec fn is_nearer(a: Int, b: Int, from: Int) -> Bool {
  (to_a, to_b) = (max(a - from, from - a), max(b - from, from - b))
  to_a < to_b or (to_a == to_b and a > b)
}

pub spec fn takes_loss(run: Run, place: Int) -> Bool {
  is_open(run, place) or (place == run.pieces.size and not has_open_place(run))
}

// Whether loss that the rules put at `from` ends up at `to`.
pub spec fn moves(run: Run, from: Int, to: Int) -> Bool {
  if not has_open_place(run) { return to == run.pieces.size }
  is_open(run, to) and every other in 0..=run.pieces.size {
    if is_open(run, other) and other != to {
      is_nearer(measured_above(run, to), measured_above(run, other), measured_above(run, from))
    }
  }
}

// How much of the gaps above the first sticks ends up at this place.
pub spec fn moved_to(run: Run, gaps: [Millimetres], to: Int) -> Int {
  range_list(0, gaps.size).sum(stick => {
    if stick_tops(run).get(stick) is some(from) and moves(run, from, to) { gaps[stick] } else { 0 }
  })
}

// A place has its logged loss, and whatever moves to it from above a stick or from the bottom.
pub spec fn loss_due(run: Run, gaps: [Millimetres], rest: Int, place: Int) -> Int {
  logged_loss(run, place)
    + moved_to(run, gaps, place)
    + if moves(run, run.pieces.size, place) { rest - gaps.sum() } else { 0 }
}

pub spec fn losses_due(run: Run, gaps: [Millimetres], rest: Int) -> [Int] {
  range_list(0, run.pieces.size + 1).map(place => loss_due(run, gaps, rest, place))
}

// With no marks, the rules see every piece, and each gap stays where they put it.
pub proof fn unmarked_run_follows_the_rules(run: Run, gaps: [Millimetres], rest: Int) {
  require gaps.size == run.pieces.size and not run.next_fits
  require every piece in run.pieces {
    piece.fits is none and piece.lost_above_mm is none and piece.lost_below_mm is none
  }

  claim can_be_true(run) and has_open_place(run) and all_logged_loss(run) == 0
  claim stick_tops(run) == range_list(0, run.pieces.size)
  claim every place, gap in gaps { loss_due(run, gaps, rest, place) == gap }

  prove every place in 0..=run.pieces.size { is_open(run, place) and logged_loss(run, place) == 0 }
  prove is_open(run, 0)
  prove stick_tops(run) == range_list(0, run.pieces.size)
  prove every j in 0..=run.pieces.size {
    every i in 0..j { measured_above(run, i) < measured_above(run, j) }
  }

  prove every from in 0..=run.pieces.size {
    every to in 0..=run.pieces.size { moves(run, from, to) == (from == to) }
  }

  prove every place, gap in gaps { moved_to(run, gaps, place) == gap }
}

spec fn rises(numbers: [Int]) -> Bool {
  every j in 0..numbers.size {
    every i in 0..j { numbers[i] < numbers[j] }
  }
}

// What the first pieces log is what's logged at the places above them and just below the last.
proof fn logged_loss_adds_up(run: Run, count: Int) {
  require 0 <= count <= run.pieces.size
  decreases count
  claim run.pieces[..count].sum(
    piece => (piece.lost_above_mm else 0) + (piece.lost_below_mm else 0)
  ) == range_list(0, count).sum(place => logged_loss(run, place)) + logged_below(run, count - 1)

  if count > 0 { logged_loss_adds_up(run, count - 1) }
}
