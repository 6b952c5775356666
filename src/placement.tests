const metre = Span { top: 10_000, bottom: 11_000 }

test "pieces are stacked from the top block, and what's left is lost at the bottom" {
  placement = Placement.stack(metre, [300, 400], [0, 100])
  expect placement.pieces == [
    Placed { lost_above: 0, top: 10_000, bottom: 10_300 },
    Placed { lost_above: 100, top: 10_400, bottom: 10_800 },
  ]
  expect placement.lost_below == 200
}

test "a run with no pieces is all lost core" {
  placement = Placement.stack(metre, [], [])
  expect placement.pieces.is_empty() and placement.lost_below == 1000
}
