// Closes up a run's small gaps, so that they don't clutter the table. A gap is a place with any
// lost core, and places are numbered as in marks.stet.
import ./hole { Run }
import ./marks { logged_loss }
import ./units { Millimetres }

pub type MinGap = Int where 0 <= it <= 10_000, "must be from 0 to 10000"

// `lost` is the lost core at each place. A gap that's shorter than `min_gap` is added to the next,
// unless it holds logged loss, which has to stay where it was logged.
pub fn close_up(run: Run, edit lost: [Millimetres], min_gap: MinGap) {
  claim every place, length in lost { length == gap_due(run, old lost, min_gap, place) }

  // The total is the same, and the loss above any piece changes by no more than `min_gap`.
  claim lost.sum() == (old lost).sum()
  claim every count in 0..=lost.size {
    -min_gap <= lost[..count].sum() - (old lost)[..count].sum() <= min_gap
  }

  // No gap is opened, and none with logged loss gets shorter.
  claim every place, length in lost {
    (if (old lost)[place] == 0 { length == 0 })
      and if logged_loss(run, place) > 0 { length >= (old lost)[place] }
  }

  // A short gap that's left holds logged loss, or is the only one.
  claim every place, length in lost {
    if 0 < length < min_gap { logged_loss(run, place) > 0 or length == lost.sum() }
  }

  // Nothing changes unless there's a short gap with no logged loss.
  claim if has_none_to_close(run, old lost, min_gap) { lost == old lost }

  var carried = 0, last_gap = 0, last_kept: Int? = none
  for place in 0..lost.size {
    invariant lost[place..] == (old lost)[place..]
    invariant carried == carried_to(run, old lost, min_gap, place)
    invariant every i in 0..place { lost[i] == kept_length(run, old lost, min_gap, i) }
    invariant every count in 0..=place {
      lost[..count].sum() + carried_to(run, old lost, min_gap, count) == (old lost)[..count].sum()
    }

    invariant if last_kept is some(kept) {
      0 <= kept < place and is_kept(run, old lost, min_gap, kept)
    }

    invariant every i in 0..place {
      if is_kept(run, old lost, min_gap, i) { last_kept is some(kept) and i <= kept }
    }

    invariant 0 <= last_gap <= place
      and if carried > 0 { last_gap < place and (old lost)[last_gap] > 0 }
    invariant every i in last_gap + 1..place { (old lost)[i] == 0 }
    invariant if last_kept is none { lost[..place].sum() == 0 }

    if lost[place] == 0 { continue }

    last_gap = place
    length = lost[place] + carried
    if length < min_gap and marks.logged_loss_mm(run, place) == 0 {
      lost[place] = 0
      carried = length
    } else {
      lost[place] = length
      carried = 0
      last_kept = place
    }
  }

  // The last gap has no next one, so it goes back up, or stays if there's no other left.
  if carried > 0 { lost[last_kept else last_gap] += carried }
}

// The rest of this file says what closing up means, for claims. `lost` is the loss before it.

pub spec fn gap_due(run: Run, lost: [Int], min_gap: Int, place: Int) -> Int {
  kept_length(run, lost, min_gap, place)
    + if takes_last_gap(run, lost, min_gap, place) {
      carried_to(run, lost, min_gap, lost.size)
    } else {
      0
    }
}

// The length of the gaps above this place that were closed up since the last one that was kept.
pub spec fn carried_to(run: Run, lost: [Int], min_gap: Int, place: Int) -> Int {
  decreases place
  claim if every length in lost { length >= 0 } { result == 0 or 0 < result < min_gap }

  if not 0 < place <= lost.size { return 0 }
  above = place - 1
  length = carried_to(run, lost, min_gap, above) + lost[above]
  if lost[above] > 0 and may_stay(run, above, length, min_gap) { 0 } else { length }
}

pub spec fn may_stay(run: Run, place: Int, length: Int, min_gap: Int) -> Bool {
  length >= min_gap or logged_loss(run, place) > 0
}

// Whether there's a gap here that isn't closed up on the way down.
pub spec fn is_kept(run: Run, lost: [Int], min_gap: Int, place: Int) -> Bool {
  0 <= place < lost.size
    and lost[place] > 0
    and may_stay(run, place, carried_to(run, lost, min_gap, place) + lost[place], min_gap)
}

pub spec fn kept_length(run: Run, lost: [Int], min_gap: Int, place: Int) -> Int {
  if is_kept(run, lost, min_gap, place) {
    carried_to(run, lost, min_gap, place) + lost[place]
  } else {
    0
  }
}

// Whether this is the deepest gap that's kept, or the last gap of a run in which none is.
pub spec fn takes_last_gap(run: Run, lost: [Int], min_gap: Int, place: Int) -> Bool {
  if is_kept(run, lost, min_gap, place) {
    every other in place + 1..lost.size { not is_kept(run, lost, min_gap, other) }
  } else {
    0 <= place < lost.size and lost[place] > 0 and every other, length in lost {
      not is_kept(run, lost, min_gap, other) and (other <= place or length == 0)
    }
  }
}

pub spec fn has_none_to_close(run: Run, lost: [Int], min_gap: Int) -> Bool {
  every place, length in lost { length == 0 or may_stay(run, place, length, min_gap) }
}
