import ./hole { Piece, run_between }
import ./units { Length, Millimetres }

// The recovery flag for a run of this length, with pieces of these lengths.
fn flag_for(limits: Limits, length: Millimetres, lengths: [Length]) -> Flag? {
  pieces = lengths.map(length_mm => Piece { box: 1, position_mm: 0, length_mm, rock: "SST" })
  recovery_flag(run_between(0, length, pieces), limits)
}

test "recovery isn't rounded" {
  limits = Limits { min: 50, max: 120 }
  expect flag_for(limits, 2_000_001, [1_000_000]) == :low_recovery
  expect flag_for(limits, 2_000_000, [400_000, 600_000]) is none
  expect flag_for(limits, 1_000_000, [600_000, 600_000]) is none
  expect flag_for(limits, 1_000_000, [600_000, 600_001]) == :high_recovery
}

test "the widest limits pass an empty run, and one with a hundred times its length" {
  limits = Limits { min: 0, max: 10_000 }
  longest: Length = 2_147_483_647
  expect flag_for(limits, longest, List.filled(each(0, 100), longest)) is none
  expect flag_for(limits, longest, List.filled(100, longest) + [1]) == :high_recovery
}
