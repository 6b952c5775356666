import grants
import sim
import ./hole { Piece, run_between }
import ./lost_core { LostCore }
import ./rulebook { site_rulebook }
import ./units { Length }

// A run from 10,000 mm down to `bottom`, with pieces of these rocks and lengths.
fn run_to(bottom: Millimetres, pieces: [(Str, Length)]) -> Run {
  boxed = pieces.map(((rock, length_mm)) => Piece { box: 1, position_mm: 0, length_mm, rock })
  run_between(10_000, bottom, boxed)
}

fn depths(outcome: Outcome) -> List<(Int, Int)> {
  :corrected(placement) = outcome else panic("the run wasn't corrected")
  placement.pieces.map(piece => (piece.top, piece.bottom))
}

test "lost core goes where the library says" {
  run = run_to(11_000, [("GR", 300), ("COAL", 200), ("GR", 400)])
  expect depths(correct(run, site_rulebook(), min_gap: 0))
    == [(10_000, 10_300), (10_350, 10_550), (10_600, 11_000)]
}

test "lost core that the library doesn't assign goes to the bottom" {
  run = run_to(11_000, [("SH", 300), ("GR", 200)])
  expect depths(correct(run, site_rulebook(), min_gap: 0)) == [(10_000, 10_300), (10_450, 10_650)]
}

test "a run that's full or overfull doesn't need the library" {
  run = run_to(11_000, [("??", each(500, 550)), ("??", 500)])
  expect correct(run, site_rulebook(), min_gap: 0) is :corrected(_)
  expect LostCore.place never called
}

test "a run whose blocks are out of order is left uncorrected" {
  (bottom, why) = each((9000, Disorder.not_deeper), (10_000, Disorder.doubtful(10_000)))
  expect correct(run_to(bottom, [("GR", 300)]), site_rulebook(), min_gap: 0)
    == :uncorrected(:out_of_order(why))
}

test "a run is left uncorrected if the library has no good answer" {
  sim.allow_panics(1)
  rulebook = Rulebook.open(grants.readable("testdata/no_default.rules"))
  expect correct(run_to(11_000, [("LST", 300)]), rulebook, min_gap: 0)
    == :uncorrected(:no_rule("LST"))
  LostCore.place.answer_next([701, 0])
  expect correct(run_to(11_000, [("SST", 300)]), rulebook, min_gap: 0)
    == :uncorrected(:library_failed)
}
