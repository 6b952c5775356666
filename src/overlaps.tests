import ./hole { BoxNumber }
import ./units { Length, Millimetres }

fn block(box: BoxNumber, position_mm: Millimetres) -> Block {
  Block { box, position_mm, depth_mm: 0 }
}

fn piece(box: BoxNumber, position_mm: Millimetres, length_mm: Length) -> Piece {
  Piece { box, position_mm, length_mm, rock: "SST" }
}

test "exactly half of a piece may lie past the next piece or block, but no more" {
  (blocks, others): (List<Block>, List<Piece>) = if each(true, false) {
    ([block(1, 300)], [])
  } else {
    ([], [piece(1, 300, 10)])
  }

  expect find(blocks, others + [piece(1, 100, 400)]) == []
  expect find(blocks, others + [piece(1, 100, 401)])
    == [Overlap { box: 1, position_mm: 100, next_mm: 300 }]
}

test "a block at a piece's own position isn't the next, and nor is anything in another box" {
  expect find([block(1, 100), block(2, 0), block(2, 101)], [piece(1, 100, 400)]) == []
}

test "a piece is reported once, for the nearest position, and in the order of the boxes" {
  pieces = [piece(2, 0, 900), piece(1, 20, 900), piece(2, 5, 1), piece(1, 0, 900)]
  expect find([block(1, 30), block(1, 30), block(2, 9)], pieces) == [
    Overlap { box: 1, position_mm: 0, next_mm: 20 },
    Overlap { box: 1, position_mm: 20, next_mm: 30 },
    Overlap { box: 2, position_mm: 0, next_mm: 5 },
  ]
}

test "the largest numbers don't overflow" {
  most = 2_147_483_647
  expect find([block(Int.max_value(), most)], [piece(Int.max_value(), most - 1, most)]).size == 1
}
