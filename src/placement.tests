const metre = Span { top: 10_000, bottom: 11_000 }

test "pieces are stacked from the top block, and what's left is lost at the bottom" {
  placement = Placement.stack(metre, [300, 400], [0, 100])
  expect placement.pieces == [
    Placed { lost_above: 0, top: 10_000, bottom: 10_300 },
    Placed { lost_above: 100, top: 10_400, bottom: 10_800 },
  ]
  expect placement.lost_below == 200
}

test "a run with no pieces is all lost core" {
  placement = Placement.stack(metre, [], [])
  expect placement.pieces.is_empty() and placement.lost_below == 1000
}

fn lengths_of(placement: Placement) -> List<Int> { placement.pieces.map(piece => piece.length()) }

expect lengths_of(Placement.squeeze(metre, [250, 750])) == [250, 750]
expect lengths_of(Placement.squeeze(metre, [275, 825])) == [250, 750]
expect lengths_of(Placement.squeeze(metre, [400, 400, 400])) == [333, 333, 334]

test "a chip can shrink to nothing, and keeps its place" {
  expect lengths_of(Placement.squeeze(metre, [1, 1100])) == [0, 1000]
}

test "the longest pieces fit the longest run" {
  longest = 2_147_483_647
  placement = Placement.squeeze(Span { top: 0, bottom: longest }, [longest, longest, longest])
  expect lengths_of(placement) == [715_827_882, 715_827_882, 715_827_883]
}
