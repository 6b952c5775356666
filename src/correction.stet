// Corrects one run, or says why it can't be corrected.
import ./block_order { Disorder }
import ./hole { Run }
import ./marks { Conflict }
import ./placement { Millimetres, Placement, is_fair_share }
import ./rulebook { Advice, Rulebook }

pub type Problem =
  | out_of_order(Disorder)
  | marks_conflict(Conflict)
  | no_rule(Text)
  | library_failed

pub type Outcome = corrected(Placement) | uncorrected(Problem)

pub fn correct(run: Run, rulebook: Rulebook) -> Outcome {
  // A run whose blocks are out of order is left uncorrected.
  claim if run.order is :out_of_order(why) {
    succeeds and result == :uncorrected(:out_of_order(why))
  }

  // A corrected run lies between its own blocks, and has a place for each of its pieces.
  claim if succeeds and result is :corrected(placement) {
    run.order == :in_order(placement.span) and placement.pieces.size == run.pieces.size
  }

  // If the run isn't overfull, every piece keeps its measured length.
  claim if succeeds
      and result is :corrected(placement)
      and measured(run) <= placement.span.length() {
    every i, placed in placement.pieces { placed.length() == run.pieces[i].length_mm }
  }

  // If it isn't short, it's always corrected, with no lost core and each piece shrunk in
  // proportion.
  claim if run.order is :in_order(span) and measured(run) >= span.length() {
    succeeds
      and result is :corrected(placement)
      and placement.lost_below == 0
      and every i, placed in placement.pieces {
        placed.lost_above == 0
          and placed.length() <= run.pieces[i].length_mm
          and is_fair_share(placed.length(), run.pieces[i].length_mm, measured(run), span.length())
      }
  }

  // The library is asked once about a run that's short, and about no other.
  claim Rulebook.advise.calls.size == if is_short(run) { 1 } else { 0 }
  claim before Rulebook.advise(_, rocks, shortfall) {
    rocks == run.pieces.map(piece => piece.rock)
      and measured(run) + shortfall == run.bottom.depth_mm - run.top.depth_mm
  }

  // Whatever it advises is done, and a change of the rules is never passed over.
  claim every Rulebook.advise returned advice { succeeds and follows(result, advice) }
  claim fails == Rulebook.advise failed _

  span = match run.order {
    :in_order(span) => span
    :out_of_order(why) => return :uncorrected(:out_of_order(why))
  }

  lengths: List<Millimetres> = run.pieces.map(piece => piece.length_mm)
  shortfall = span.length() - lengths.sum()
  if marks.conflict(run, max(shortfall, 0)) is some(conflict) {
    return :uncorrected(:marks_conflict(conflict))
  }

  if shortfall <= 0 { return :corrected(Placement.squeeze(span, lengths)) }

  rocks = marks.sticks(run).map(first => run.pieces[first].rock)
  rest = shortfall - marks.logged_mm(run)
  advice: Advice = if rest > 0 {
    rulebook.advise(rocks, rest)
  } else {
    :gaps(List.filled(rocks.size + 1, 0))
  }

  match advice {
    :gaps(gaps) => {
      // The last gap needn't be passed, since all that's left over goes to the bottom.
      lost = marks.losses(run, gaps[..rocks.size], rest)
      :corrected(Placement.stack(span, lengths, lost[..lengths.size]))
    }
    :no_rule(rock) => :uncorrected(:no_rule(rock))
    :library_failed => :uncorrected(:library_failed)
  }
}

spec fn measured(run: Run) -> Int { run.pieces.sum(piece => piece.length_mm) }

spec fn is_short(run: Run) -> Bool {
  run.order is :in_order(_) and measured(run) < run.bottom.depth_mm - run.top.depth_mm
}

// The last gap is only a lower limit, since loss that the library leaves unassigned joins it.
spec fn follows(outcome: Outcome, advice: Advice) -> Bool {
  match advice {
    :gaps(gaps) => outcome is :corrected(placement)
      and gaps.size == placement.pieces.size + 1
      and (every i, placed in placement.pieces { placed.lost_above == gaps[i] })
      and placement.lost_below >= gaps[placement.pieces.size]
    :no_rule(rock) => outcome == :uncorrected(:no_rule(rock))
    :library_failed => outcome == :uncorrected(:library_failed)
  }
}
