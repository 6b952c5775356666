import ./hole { Piece, run_between }

// Returns these losses once they're closed up, in a run that logs 1 mm at each place in `logged`.
fn closed_up(
  take lost: List<Millimetres>,
  min_gap: MinGap,
  logged: [Int] = [],
) -> List<Millimetres> {
  pieces = List.filled_by(lost.size - 1, at => Piece {
    box: 1,
    position_mm: at,
    length_mm: 1,
    rock: "SST",
    lost_above_mm: if at == 0 and logged.has(0) { 1 } else { 0 },
    lost_below_mm: if logged.has(at + 1) { 1 } else { 0 },
  })

  close_up(run_between(0, lost.sum() + pieces.size, pieces), edit lost, min_gap)
  lost
}

test "a short gap is added to the next, which is judged at its new length" {
  expect closed_up([4, 4, 4, 4, 4, 4], 10) == [0, 0, 12, 0, 0, 12]
  expect closed_up([9, 0, 0, 50, 0], 10) == [0, 0, 0, 59, 0]
}

test "a gap of exactly the minimum stays" {
  expect closed_up([10, 9, 1, 10], 10) == [10, 0, 10, 10]
}

test "a short last gap goes to the nearest one that's left above it" {
  expect closed_up([5, 5, 5, 5, 5], 10) == [0, 10, 0, 15, 0]
  expect closed_up([20, 30, 0, 4, 0, 5, 0], 10) == [20, 39, 0, 0, 0, 0, 0]
}

test "the last gap stays if no other is left, even if it isn't at the bottom" {
  expect closed_up([3, 0, 3, 0], 10) == [0, 0, 6, 0]
  expect closed_up([1, 0], 10_000) == [1, 0]
  expect closed_up([7], 10) == [7]
}

test "nothing changes if there's no gap to close" {
  expect closed_up([1, 0, 2, 1], each(0, 1)) == [1, 0, 2, 1]
  expect closed_up([0, 0], 10) == [0, 0]
}

test "a gap that holds logged loss stays whole, wherever it is" {
  expect closed_up([4, 20, 20], 10, logged: [0]) == [4, 20, 20]
  expect closed_up([20, 4, 20], 10, logged: [1]) == [20, 4, 20]
  expect closed_up([20, 20, 4], 10, logged: [2]) == [20, 20, 4]
}

test "a gap that holds logged loss takes closed gaps from above and below" {
  expect closed_up([20, 2, 3, 4], 10, logged: [2]) == [20, 0, 9, 0]
}

test "the longest run's loss can all end up in one gap" {
  expect closed_up([9999, 2_147_463_647, 9999], 10_000) == [0, 2_147_483_645, 0]
}
