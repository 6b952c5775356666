// Corrects one run, or says why it can't be corrected.
import ./block_order { Disorder }
import ./hole { Run, length_of, measured_of, shortfall_of }
import ./marks { Conflict, all_logged_loss, can_be_true, is_open, logged_loss, stick_tops }
import ./placement { Placement, Span, is_fair_share }
import ./rulebook { Advice, Rulebook }
import ./small_gaps { MinGap, gap_due }
import ./units { Millimetres }

pub type Problem =
  | out_of_order(Disorder)
  | marks_conflict(Conflict)
  | no_rule(Text)
  | library_failed

pub type Outcome = corrected(Placement) | uncorrected(Problem)

pub fn correct(run: Run, rulebook: Rulebook, min_gap: MinGap) -> Outcome {
  // A run whose blocks are out of order is left uncorrected.
  claim if run.order is :out_of_order(why) {
    succeeds and result == :uncorrected(:out_of_order(why))
  }

  // A corrected run lies between its own blocks, and keeps each of these rules.
  claim if succeeds and result is :corrected(placement) {
    run.order == :in_order(placement.span)
      and is_laid_out(run, placement)
      and keeps_lengths(run, placement)
      and honours_marks(run, placement)
      and has_no_needless_gap(run, placement, min_gap)
  }

  // A run in order is refused for its marks just if they can't be true, and for the right reason.
  claim if run.order is :in_order(_) {
    (succeeds and result is :uncorrected(:marks_conflict(_))) == not can_be_true(run)
  }

  claim if succeeds and result is :uncorrected(:marks_conflict(why)) {
    marks.has_conflict(run, why)
  }

  // If it isn't short and logs no loss, it's always corrected, by shrinking its pieces.
  claim if run.order is :in_order(_) and shortfall_of(run) == 0 and all_logged_loss(run) == 0 {
    succeeds and result is :corrected(placement) and is_shrunk(run, placement)
  }

  // If all of its shortfall was logged, it's corrected, with just that loss.
  claim if is_short(run) and can_be_true(run) and unlogged(run) == 0 {
    succeeds
      and result is :corrected(placement)
      and every place in 0..=run.pieces.size { placement.lost_at(place) == logged_loss(run, place) }
  }

  // The library is asked once about any other short run whose marks can be true, and about no
  // other.
  claim Rulebook.advise.calls.size
    == if is_short(run) and can_be_true(run) and unlogged(run) > 0 { 1 } else { 0 }

  claim before Rulebook.advise(_, rocks, rest) {
    rocks == stick_tops(run).map(first => run.pieces[first].rock) and rest == unlogged(run)
  }

  // Whatever it advises is done, and a change of the rules is never passed over.
  claim every Rulebook.advise returned advice { succeeds and follows(run, result, advice, min_gap) }
  claim fails == Rulebook.advise failed _

  span = match run.order {
    :in_order(span) => span
    :out_of_order(why) => return :uncorrected(:out_of_order(why))
  }

  shortfall = run.shortfall_mm()
  if marks.conflict(run, shortfall) is some(conflict) {
    return :uncorrected(:marks_conflict(conflict))
  }

  if shortfall == 0 { return :corrected(shrink_to_fit(run, span)) }

  // The library only shares out loss that wasn't logged, so if there's none it isn't asked.
  rest = shortfall - marks.all_logged_loss_mm(run)
  if rest == 0 {
    return :corrected(stack(run, span, marks.find_logged_losses(run)))
  }

  match rulebook.advise(stick_rocks(run), rest) {
    :gaps(gaps) => :corrected(place_as_advised(run, span, gaps, rest, min_gap))
    :no_rule(rock) => :uncorrected(:no_rule(rock))
    :library_failed => :uncorrected(:library_failed)
  }
}

// Places a run that's full or overfull.
fn shrink_to_fit(run: Run, span: Span) -> Placement {
  proved require run.order == :in_order(span) and shortfall_of(run) == 0 and can_be_true(run)
  claim result.span == span and is_laid_out(run, result) and is_shrunk(run, result)
  claim keeps_lengths(run, result) and honours_marks(run, result)

  prove every place in 0..=run.pieces.size { logged_loss(run, place) == 0 }
  Placement.squeeze(span, measured_lengths(run))
}

// Places a short run. `gaps` is how the library shared out `rest`, the loss that wasn't logged.
fn place_as_advised(
  run: Run,
  span: Span,
  gaps: [Millimetres],
  rest: Millimetres,
  min_gap: MinGap,
) -> Placement {
  proved require run.order == :in_order(span) and can_be_true(run)
  proved require rest == unlogged(run) and rest > 0
  proved require gaps.size == stick_tops(run).size + 1 and gaps.sum() <= rest
  claim result.span == span and is_laid_out(run, result) and honours_marks(run, result)
  claim has_advised_gaps(run, result, gaps, min_gap) and stays_near(run, result, gaps, min_gap)
  claim has_no_needless_gap(run, result, min_gap)

  // The last gap needn't be passed, since all that's left over goes to the bottom.
  var lost = marks.losses(run, gaps[..gaps.size - 1], rest)
  spec advised = lost
  prove advised == advised_losses(run, gaps)
  small_gaps.close_up(run, edit lost, min_gap)
  placement = stack(run, span, lost)
  prove is_near(run, placement, advised, min_gap)
  placement
}

// Places a short run that has this lost core at each place.
fn stack(run: Run, span: Span, lost: [Millimetres]) -> Placement {
  proved require run.order == :in_order(span) and shortfall_of(run) > 0
  proved require lost.size == run.pieces.size + 1 and lost.sum() == shortfall_of(run)
  claim result.span == span and is_laid_out(run, result)
  claim every place in 0..=run.pieces.size { result.lost_at(place) == lost[place] }
  claim every i, placed in result.pieces {
    placed.bottom == span.top + marks.measured_above(run, i + 1) + lost[..i + 1].sum()
  }

  Placement.stack(span, measured_lengths(run), lost[..run.pieces.size])
}

fn measured_lengths(run: Run) -> List<Millimetres> { run.pieces.map(piece => piece.length_mm) }

// The library sees each stick as one piece.
fn stick_rocks(run: Run) -> List<Text> {
  marks.find_stick_tops(run).map(first => run.pieces[first].rock)
}

// The rest of this file says what a corrected run has to be like, for claims.

// Its depths follow from its measured lengths and the loss at each place.
pub spec fn is_laid_out(run: Run, placement: Placement) -> Bool {
  (top, length) = (run.top.depth_mm, length_of(run))
  placement.span.top == top
    and placement.pieces.size == run.pieces.size
    and every i, placed in placement.pieces {
      if shortfall_of(run) > 0 {
        placed.bottom - placed.top == run.pieces[i].length_mm
      } else {
        measured_of(run) > 0
          and placed.lost_above == 0
          and placed.bottom - top == marks.measured_above(run, i + 1) * length / measured_of(run)
      }
    }
}

// If the run isn't overfull, every piece keeps its measured length.
spec fn keeps_lengths(run: Run, placement: Placement) -> Bool {
  placement.pieces.size == run.pieces.size
    and if measured_of(run) <= length_of(run) {
      every i, placed in placement.pieces { placed.length() == run.pieces[i].length_mm }
    }
}

// Every place has at least the loss that was logged there. No loss is at a closed place, unless
// that's the bottom of a short run with no open one.
spec fn honours_marks(run: Run, placement: Placement) -> Bool {
  every place in 0..=run.pieces.size {
    placement.lost_at(place) >= logged_loss(run, place)
      and if placement.lost_at(place) > 0 and not is_open(run, place) {
        place == run.pieces.size and is_short(run) and not marks.has_open_place(run)
      }
  }
}

// A gap that's shorter than `min_gap` holds logged loss, or is all that the run lost.
spec fn has_no_needless_gap(run: Run, placement: Placement, min_gap: Int) -> Bool {
  every place in 0..=run.pieces.size {
    if 0 < placement.lost_at(place) < min_gap {
      logged_loss(run, place) > 0 or placement.lost_at(place) == shortfall_of(run)
    }
  }
}

// There's no lost core, and each piece is shrunk in proportion.
spec fn is_shrunk(run: Run, placement: Placement) -> Bool {
  placement.pieces.size == run.pieces.size
    and placement.lost_below == 0
    and every i, placed in placement.pieces {
      placed.lost_above == 0
        and placed.length() <= run.pieces[i].length_mm
        and is_fair_share(
          placed.length(),
          run.pieces[i].length_mm,
          measured_of(run),
          length_of(run),
        )
    }
}

spec fn is_short(run: Run) -> Bool { run.order is :in_order(_) and shortfall_of(run) > 0 }

spec fn unlogged(run: Run) -> Int { shortfall_of(run) - all_logged_loss(run) }

spec fn follows(run: Run, outcome: Outcome, advice: Advice, min_gap: Int) -> Bool {
  match advice {
    :gaps(gaps) => outcome is :corrected(placement)
      and gaps.size == stick_tops(run).size + 1
      and gaps.sum() <= unlogged(run)
      and has_advised_gaps(run, placement, gaps, min_gap)
      and stays_near(run, placement, gaps, min_gap)
    :no_rule(rock) => outcome == :uncorrected(:no_rule(rock))
    :library_failed => outcome == :uncorrected(:library_failed)
  }
}

// Each place has the loss that the marks and then `min_gap` make of the library's gaps.
spec fn has_advised_gaps(
  run: Run,
  placement: Placement,
  gaps: [Millimetres],
  min_gap: Int,
) -> Bool {
  every place in 0..=run.pieces.size {
    placement.lost_at(place) == gap_due(run, advised_losses(run, gaps), min_gap, place)
  }
}

// Closing up gaps moves no piece by more than `min_gap`, and with 0 it changes nothing.
spec fn stays_near(run: Run, placement: Placement, gaps: [Millimetres], min_gap: Int) -> Bool {
  is_near(run, placement, advised_losses(run, gaps), min_gap)
    and if min_gap == 0 {
      every place, lost in advised_losses(run, gaps) { placement.lost_at(place) == lost }
    }
}

// The loss at each place before any gap is closed up. The last of `gaps` is only a lower limit,
// since loss that the library leaves unassigned joins it.
spec fn advised_losses(run: Run, gaps: [Millimetres]) -> [Int] {
  marks.losses_due(run, gaps[..max(gaps.size - 1, 0)], unlogged(run))
}

// Whether each piece is within `distance` of where these losses would put it.
spec fn is_near(run: Run, placement: Placement, lost: [Int], distance: Int) -> Bool {
  lost.size == run.pieces.size + 1
    and placement.pieces.size == run.pieces.size
    and every i, placed in placement.pieces {
      bottom = run.top.depth_mm + marks.measured_above(run, i + 1) + lost[..i + 1].sum()
      -distance <= placed.bottom - bottom <= distance
    }
}
