// Proves that it doesn't matter whether a piece is logged whole, or as two that fit.
import ./correction { is_laid_out }
import ./hole { Run, measured_of }
import ./marks {
  all_logged_loss, can_be_true, has_open_place, is_inside_stick, is_open, logged_loss, loss_due,
  losses_due, measured_above, moved_to, moves, stick_tops,
}
import ./placement { Placement }
import ./small_gaps { carried_to, gap_due, is_kept, takes_last_gap }
import ./units { Millimetres }

// Whether `split` is `whole` with piece `at` logged as two that fit.
pub spec fn is_split(whole: Run, split: Run, at: Int) -> Bool {
  if not 0 <= at < whole.pieces.size or split.pieces.size != whole.pieces.size + 1 { return false }

  (piece, upper, lower) = (whole.pieces[at], split.pieces[at], split.pieces[at + 1])
  (split.top, split.bottom, split.next_fits) == (whole.top, whole.bottom, whole.next_fits)
    and split.pieces[..at] == whole.pieces[..at]
    and split.pieces[at + 2..] == whole.pieces[at + 1..]
    and upper.rock == piece.rock
    and lower.rock == piece.rock
    and upper.length_mm + lower.length_mm == piece.length_mm
    and upper.fits == piece.fits
    and upper.lost_above_mm == piece.lost_above_mm
    and lower.lost_below_mm == piece.lost_below_mm
    and lower.fits == :yes
    and (upper.lost_below_mm else 0) == 0
    and (lower.lost_above_mm else 0) == 0
}

// A place's number once piece `at` is split. The place between its halves is `at + 1`.
pub spec fn shifted(place: Int, at: Int) -> Int {
  if place <= at { place } else { place + 1 }
}

// The run is refused or flagged just as before, and the library is asked the same question.
pub proof fn splitting_keeps_the_question(whole: Run, split: Run, at: Int) {
  require is_split(whole, split, at)
  claim measured_of(split) == measured_of(whole)
  claim all_logged_loss(split) == all_logged_loss(whole)
  claim can_be_true(split) == can_be_true(whole)
  claim has_open_place(split) == has_open_place(whole)
  claim stick_tops(split).map(first => split.pieces[first].rock)
    == stick_tops(whole).map(first => whole.pieces[first].rock)

  places_are_kept(whole, split, at)
  sticks_are_kept(whole, split, at, whole.pieces.size)
  logged_loss_is_kept(whole, split, at, whole.pieces.size + 1)
  prove measured_above(split, whole.pieces.size + 1) == measured_above(whole, whole.pieces.size)
}

// Given the same answer, each place gets the same loss, and there's none between the halves.
pub proof fn splitting_keeps_the_losses(
  whole: Run,
  split: Run,
  at: Int,
  gaps: [Millimetres],
  rest: Int,
) {
  require is_split(whole, split, at)
  claim loss_due(split, gaps, rest, at + 1) == 0
  claim every place in 0..=whole.pieces.size {
    loss_due(split, gaps, rest, shifted(place, at)) == loss_due(whole, gaps, rest, place)
  }

  prove every place in 0..=whole.pieces.size {
    loss_due(split, gaps, rest, shifted(place, at)) == loss_due(whole, gaps, rest, place)
  } by {
    moved_loss_is_kept(whole, split, at, gaps, place)
    moves_are_kept(whole, split, at, whole.pieces.size, place)
  }
}

// That's still so once the small gaps are closed up.
pub proof fn splitting_keeps_the_gaps(
  whole: Run,
  split: Run,
  at: Int,
  gaps: [Millimetres],
  rest: Int,
  min_gap: Int,
) {
  require is_split(whole, split, at)
  claim gap_due(split, losses_due(split, gaps, rest), min_gap, at + 1) == 0
  claim every place in 0..=whole.pieces.size {
    gap_due(split, losses_due(split, gaps, rest), min_gap, shifted(place, at))
      == gap_due(whole, losses_due(whole, gaps, rest), min_gap, place)
  }

  splitting_keeps_the_losses(whole, split, at, gaps, rest)
  gaps_are_kept(
    whole,
    split,
    at,
    losses_due(whole, gaps, rest),
    losses_due(split, gaps, rest),
    min_gap,
  )
}

// Given the same losses, every other piece has the same depths, whether or not the run is short.
pub proof fn splitting_keeps_the_depths(
  whole: Run,
  split: Run,
  at: Int,
  before: Placement,
  after: Placement,
) {
  require is_split(whole, split, at) and have_same_losses(whole, split, at, before, after)
  claim after.pieces[..at] == before.pieces[..at]
    and after.pieces[at + 2..] == before.pieces[at + 1..]
  claim after.pieces[at].top == before.pieces[at].top
    and after.pieces[at + 1].bottom == before.pieces[at].bottom

  prove every i in 0..whole.pieces.size {
    after.pieces[shifted(i, at)].top == before.pieces[i].top
      and after.pieces[shifted(i + 1, at) - 1].bottom == before.pieces[i].bottom
      and after.lost_at(shifted(i, at)) == before.lost_at(i)
  } by {
    depths_are_kept(whole, split, at, before, after, i)
  }
}

pub spec fn have_same_losses(
  whole: Run,
  split: Run,
  at: Int,
  before: Placement,
  after: Placement,
) -> Bool {
  is_laid_out(whole, before)
    and is_laid_out(split, after)
    and after.lost_at(at + 1) == 0
    and every place in 0..=whole.pieces.size {
      after.lost_at(shifted(place, at)) == before.lost_at(place)
    }
}

proof fn depths_are_kept(
  whole: Run,
  split: Run,
  at: Int,
  before: Placement,
  after: Placement,
  i: Int,
) {
  require is_split(whole, split, at) and have_same_losses(whole, split, at, before, after)
  require 0 <= i < whole.pieces.size
  decreases i
  claim after.pieces[shifted(i, at)].top == before.pieces[i].top
  claim after.pieces[shifted(i + 1, at) - 1].bottom == before.pieces[i].bottom

  if i > 0 { depths_are_kept(whole, split, at, before, after, i - 1) }
  splitting_keeps_the_question(whole, split, at)
  place_is_kept(whole, split, at, i + 1)
}

spec fn is_same_place(whole: Run, place: Int, split: Run, other: Int) -> Bool {
  is_open(split, other) == is_open(whole, place)
    and is_inside_stick(split, other) == is_inside_stick(whole, place)
    and logged_loss(split, other) == logged_loss(whole, place)
    and measured_above(split, other) == measured_above(whole, place)
}

proof fn place_is_kept(whole: Run, split: Run, at: Int, place: Int) {
  require is_split(whole, split, at) and 0 <= place <= whole.pieces.size
  decreases place
  claim is_same_place(whole, place, split, shifted(place, at))

  if place > 0 { place_is_kept(whole, split, at, place - 1) }
}

proof fn places_are_kept(whole: Run, split: Run, at: Int) {
  require is_split(whole, split, at)
  claim every place in 0..=whole.pieces.size {
    is_same_place(whole, place, split, shifted(place, at))
  }

  claim every place in 0..=split.pieces.size {
    place == at + 1
      or is_same_place(whole, if place <= at { place } else { place - 1 }, split, place)
  }

  claim is_inside_stick(split, at + 1) and logged_loss(split, at + 1) == 0
  claim has_open_place(split) == has_open_place(whole)

  prove every place in 0..=whole.pieces.size {
    is_same_place(whole, place, split, shifted(place, at))
  } by {
    place_is_kept(whole, split, at, place)
  }
}

proof fn logged_loss_is_kept(whole: Run, split: Run, at: Int, count: Int) {
  require is_split(whole, split, at) and 0 <= count <= whole.pieces.size + 1
  decreases count
  claim range_list(0, shifted(count, at)).sum(place => logged_loss(split, place))
    == range_list(0, count).sum(place => logged_loss(whole, place))

  if count > 0 {
    logged_loss_is_kept(whole, split, at, count - 1)
    place_is_kept(whole, split, at, count - 1)
  }
}

proof fn sticks_are_kept(whole: Run, split: Run, at: Int, count: Int) {
  require is_split(whole, split, at) and 0 <= count <= whole.pieces.size
  decreases count
  claim range_list(0, shifted(count, at)).filter(place => not is_inside_stick(split, place))
    == range_list(0, count)
      .filter(place => not is_inside_stick(whole, place))
      .map(place => shifted(place, at))

  if count > 0 {
    sticks_are_kept(whole, split, at, count - 1)
    place_is_kept(whole, split, at, count - 1)
    prove is_inside_stick(split, at + 1)
  }
}

proof fn moves_are_kept(whole: Run, split: Run, at: Int, from: Int, to: Int) {
  require is_split(whole, split, at)
    and 0 <= from <= whole.pieces.size
    and 0 <= to <= whole.pieces.size
  claim moves(split, shifted(from, at), shifted(to, at)) == moves(whole, from, to)

  places_are_kept(whole, split, at)
}

proof fn moved_loss_is_kept(whole: Run, split: Run, at: Int, gaps: [Millimetres], to: Int) {
  require is_split(whole, split, at) and 0 <= to <= whole.pieces.size
  claim moved_to(split, gaps, shifted(to, at)) == moved_to(whole, gaps, to)

  sticks_are_kept(whole, split, at, whole.pieces.size)
  prove every from in stick_tops(whole) {
    moves(split, shifted(from, at), shifted(to, at)) == moves(whole, from, to)
  } by {
    moves_are_kept(whole, split, at, from, to)
  }
}

// `before` is the loss at each place of `whole`, and `after` that at each place of `split`.
spec fn have_same_gaps(whole: Run, split: Run, at: Int, before: [Int], after: [Int]) -> Bool {
  0 <= at < before.size - 1
    and after.size == before.size + 1
    and after[at + 1] == 0
    and every place, lost in before {
      after[shifted(place, at)] == lost
        and logged_loss(split, shifted(place, at)) == logged_loss(whole, place)
    }
}

proof fn gaps_are_kept(whole: Run, split: Run, at: Int, before: [Int], after: [Int], min_gap: Int) {
  require have_same_gaps(whole, split, at, before, after)
  claim gap_due(split, after, min_gap, at + 1) == 0
  claim every place in 0..before.size {
    gap_due(split, after, min_gap, shifted(place, at)) == gap_due(whole, before, min_gap, place)
  }

  prove every place in 0..=before.size {
    carried_to(split, after, min_gap, shifted(place, at))
      == carried_to(whole, before, min_gap, place)
  }

  prove every place in 0..after.size {
    was = if place <= at { place } else { place - 1 }
    place == at + 1
      or (after[place] == before[was]
        and is_kept(split, after, min_gap, place) == is_kept(whole, before, min_gap, was))
  }
}
