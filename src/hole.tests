fn block(box: BoxNumber, position_mm: Millimetres, depth_mm: Millimetres) -> Block {
  Block { box, position_mm, depth_mm }
}

fn piece(box: BoxNumber, position_mm: Millimetres, rock: Str) -> Piece {
  Piece { box, position_mm, length_mm: 100, rock }
}

// Returns a run between blocks at these depths, for other modules' tests. Any runs that come before
// it in its hole are empty.
pub fn run_between(
  top: Millimetres,
  bottom: Millimetres,
  pieces: [Piece],
  number: Size = 1,
) -> Run {
  blocks = List.filled(number, block(0, 0, top)) + [block(Int.max_value(), 0, bottom)]
  Hole.new(blocks, pieces).runs[number - 1]
}

fn rocks(pieces: [Piece]) -> Text { pieces.map(each_piece => each_piece.rock).join(" ") }

test "pieces go to the run that they lie in, whatever order they were logged in" {
  hole = Hole.new(
    [block(10, 500, 16_000), block(2, 200, 10_000), block(9, 900, 13_000)],
    [
      piece(10, 0, "E"),
      piece(9, 850, "C"),
      piece(10, 500, "F"),
      piece(2, 200, "B"),
      piece(9, 950, "D"),
      piece(2, 0, "A"),
    ],
  )

  expect rocks(hole.before_blocks) == "A" and rocks(hole.after_blocks) == "F"
  expect hole.runs.map(run => (run.number, run.top.depth_mm, rocks(run.pieces)))
    == [(1, 10_000, "B C"), (2, 13_000, "D E")]
}

test "a run is short of whatever its pieces don't fill, and never of less than nothing" {
  (bottom, shortfall) = each((1201, 1), (1200, 0), (1199, 0))
  expect run_between(1000, bottom, [piece(1, 0, "A"), piece(1, 100, "B")]).shortfall_mm()
    == shortfall
}

test "blocks at one position stay in the order of their log" {
  hole = Hole.new([block(1, 0, 0), block(1, 0, 3000), block(1, 500, 4000)], [piece(1, 0, "A")])
  expect hole.runs.map(run => (run.bottom.depth_mm, rocks(run.pieces))) == [(3000, ""), (4000, "A")]
}

test "with fewer than two blocks there's no run" {
  pieces = [piece(1, 0, "A"), piece(1, 200, "B")]
  expect Hole.new([], pieces) == Hole { before_blocks: pieces, runs: [], after_blocks: [] }
  expect Hole.new([block(1, 150, 0)], pieces)
    == Hole { before_blocks: [pieces[0]], runs: [], after_blocks: [pieces[1]] }
}
