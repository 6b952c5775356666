// Sorts a hole's blocks and pieces by where they lie in the boxes, and divides them into runs.
import csv
import ./block_order { Order, has_disorder, is_repeated, is_rising, is_sound }
import ./units { Length, Millimetres }

pub type BoxNumber = Int where it >= 0, "can't be negative"

// Whether a piece's upper end fits the piece before it in the boxes. A Bool would also be read from
// such words as "true" and "1".
pub type Fit = yes | no

pub Fit is Shown {
  fn text(self) -> Text { "{@name}" }
}

pub Fit is FromText {
  misfit = "must be yes, y, no or n"

  fn read(text: Str) -> Fit? {
    match text.lower_ascii() {
      "yes" | "y" => :yes
      "no" | "n" => :no
      else => none
    }
  }
}

// `position_mm` is the distance from the start of the box, along its rows. A piece's is that of its
// upper end.
pub data Block { box: BoxNumber, position_mm: Millimetres, depth_mm: Millimetres }

pub data Piece {
  box: BoxNumber,
  position_mm: Millimetres,
  length_mm: Length,
  rock: Text,
  fits: Fit? = none,
  lost_above_mm: Millimetres? = none,
  lost_below_mm: Millimetres? = none,
}

pub Block is csv.Csv
pub Piece is csv.Csv

pub fn Block.spot(self) -> (Int, Int) { (@box, @position_mm) }
pub fn Piece.spot(self) -> (Int, Int) { (@box, @position_mm) }

// Runs are numbered from 1.
pub type Run {
  pub readonly number: Int,
  pub readonly top: Block,
  pub readonly bottom: Block,
  pub readonly order: Order,
  pub readonly pieces: List<Piece>,
  pub readonly next_fits: Bool,  // Whether the next piece in the boxes is marked as fitting.
}
  // A run that will be corrected has its own blocks' depths.
  claim if @order is :in_order(span) {
    span.top == @top.depth_mm and span.bottom == @bottom.depth_mm
  }

// The distance from the top block down to the bottom one.
pub fn Run.length_mm(self) -> Int {
  claim result == length_of(self)

  @bottom.depth_mm - @top.depth_mm
}

pub fn Run.measured_mm(self) -> Int {
  claim result == measured_of(self)

  @pieces.sum(piece => piece.length_mm)
}

// How much of the run's length its pieces don't fill. It's 0 for a run that's full or overfull.
pub fn Run.shortfall_mm(self) -> Int {
  claim result == shortfall_of(self)

  max(@length_mm() - @measured_mm(), 0)
}

// Claims use these three in place of the methods above, so that one slip can't change both sides.
pub spec fn length_of(run: Run) -> Int { run.bottom.depth_mm - run.top.depth_mm }
pub spec fn measured_of(run: Run) -> Int { run.pieces.sum(piece => piece.length_mm) }
pub spec fn shortfall_of(run: Run) -> Int { max(length_of(run) - measured_of(run), 0) }

// Pieces before the first block or after the last belong to no run.
pub type Hole {
  pub readonly before_blocks: List<Piece>,
  pub readonly runs: List<Run>,
  pub readonly after_blocks: List<Piece>,
}
  // The runs that will be corrected go down the hole, so no depth belongs to two of them.
  claim every j in 0..@runs.size {
    every i in 0..j {
      if @runs[i].order is :in_order(a) and @runs[j].order is :in_order(b) { a.bottom <= b.top }
    }
  }

pub fn Hole.new(blocks: [Block], take pieces: List<Piece>) -> Hole {
  // Every piece is kept once, in the order of the boxes.
  claim is_permutation(result.all_pieces(), old pieces)
  claim in_box_order(result.all_pieces())

  // Each pair of blocks that are neighbours in the boxes makes a run.
  claim result.has_runs_between(as_boxed(blocks))

  // Each piece of a run lies between that run's blocks, and any other is outside all the blocks.
  claim every run in result.runs { run.holds_its_pieces() }
  claim result.has_strays_outside(blocks)

  // Each run knows whether the first piece after it fits, wherever that piece is.
  claim every run in result.runs { run.knows_next_of(result.all_pieces()) }

  // No block's depth is inside a run that will be corrected.
  claim every run in result.runs {
    if run.order is :in_order(span) {
      every block in blocks { not span.top < block.depth_mm < span.bottom }
    }
  }

  // Any other run really has the fault that it's refused for, so rising blocks spoil none.
  spec depths = as_boxed(blocks).map(block => block.depth_mm)
  claim every i, run in result.runs {
    if run.order is :out_of_order(why) { has_disorder(depths, result.has_core(), i, why) }
  }

  claim if is_rising(depths) {
    every run in result.runs { run.order is :in_order(_) }
  }

  // If two runs have the same depths, neither is corrected.
  claim every i, run in result.runs {
    if run.order is :in_order(_) { not is_repeated(depths, i) }
  }

  // Nor is either of two runs that pass the other tests, if the later one is shallower.
  claim every i, run in result.runs {
    if run.order is :in_order(_) { is_sound(depths, result.has_core(), i) }
  }

  // If core lies between two blocks at one depth, every run with a block at that depth is refused.
  claim every flat in result.runs {
    if flat.pieces.size > 0 and flat.top.depth_mm == flat.bottom.depth_mm {
      every run in result.runs {
        if flat.top.depth_mm == run.top.depth_mm or flat.top.depth_mm == run.bottom.depth_mm {
          run.order is :out_of_order(_)
        }
      }
    }
  }

  pieces.sort_by(piece => piece.spot())
  divide(as_boxed(blocks), pieces)
}

// Returns the blocks as they lie in the boxes.
fn as_boxed(blocks: [Block]) -> List<Block> {
  claim is_permutation(result, blocks)
  claim every j in 0..result.size {
    every i in 0..j { not comes_first(result[j], result[i]) }
  }

  // Blocks at one position keep the order of their log.
  claim keeps_ties(result, blocks, (a, b) => comes_first(a, b))

  blocks.sorted_by(block => block.spot())
}

spec fn Hole.all_pieces(self) -> [Piece] {
  @before_blocks + @runs.flat_map(run => run.pieces) + @after_blocks
}

spec fn Hole.has_core(self) -> [Bool] { @runs.map(run => run.pieces.size > 0) }

spec fn Hole.has_runs_between(self, blocks: [Block]) -> Bool {
  @runs.size == max(blocks.size - 1, 0) and every i, run in @runs {
    run.number == i + 1 and run.top == blocks[i] and run.bottom == blocks[i + 1]
  }
}

spec fn Hole.has_strays_outside(self, blocks: [Block]) -> Bool {
  every block in blocks {
    (every piece in @before_blocks { lies_before(piece, block) })
      and every piece in @after_blocks { not lies_before(piece, block) }
  }
}

spec fn Run.holds_its_pieces(self) -> Bool {
  every piece in @pieces { not lies_before(piece, @top) and lies_before(piece, @bottom) }
}

spec fn Run.knows_next_of(self, pieces: [Piece]) -> Bool {
  @next_fits == (pieces.first_where(piece => not lies_before(piece, @bottom))?.fits == :yes)
}

// The claims spell out the order of the boxes, so that a slip in `spot` can't change them too.
spec fn lies_before(piece: Piece, block: Block) -> Bool {
  (piece.box, piece.position_mm) < (block.box, block.position_mm)
}

spec fn comes_first(a: Block, b: Block) -> Bool { (a.box, a.position_mm) < (b.box, b.position_mm) }

spec fn in_box_order(pieces: [Piece]) -> Bool {
  every j in 0..pieces.size {
    every i in 0..j {
      (pieces[i].box, pieces[i].position_mm) <= (pieces[j].box, pieces[j].position_mm)
    }
  }
}

// Both lists are in the order of the boxes.
fn divide(blocks: [Block], pieces: [Piece]) -> Hole {
  proved require in_box_order(pieces)
  claim identical(result.all_pieces(), pieces)
  claim result.has_runs_between(blocks)
  claim result.runs.map(run => run.order)
    == block_order.judge_runs(blocks.map(block => block.depth_mm), result.has_core())
  claim every run in result.runs { run.holds_its_pieces() }
  claim every run in result.runs { run.knows_next_of(pieces) }
  claim if blocks.size > 0 {
    (every piece in result.before_blocks { lies_before(piece, blocks[0]) })
      and every piece in result.after_blocks { not lies_before(piece, blocks[blocks.size - 1]) }
  }

  if blocks.is_empty() {
    return Hole { before_blocks: pieces, runs: [], after_blocks: [] }
  }

  // Run i has the pieces from `cuts[i]` up to `cuts[i + 1]`.
  cuts = blocks.map(block => count_before(pieces, block))
  has_core = List.filled_by(blocks.size - 1, at => cuts[at] < cuts[at + 1])
  orders = block_order.judge_runs(blocks.map(block => block.depth_mm), has_core)
  var runs = List<Run>()
  for at, order in orders {
    invariant runs.size == at and every i, run in runs { run.order == orders[i] }

    (top, bottom) = (blocks[at], blocks[at + 1])
    runs.push(Run {
      number: at + 1,
      top,
      bottom,
      order,
      pieces: copy pieces[cuts[at]..cuts[at + 1]],
      next_fits: pieces.get(cuts[at + 1])?.fits == :yes,
    })
  }

  Hole { before_blocks: copy pieces[..cuts[0]], runs, after_blocks: copy pieces[cuts[runs.size]..] }
}

// A piece that starts exactly at a block's position comes after it.
fn count_before(sorted: [Piece], block: Block) -> Size {
  proved require in_box_order(sorted)
  claim result <= sorted.size
  claim every i, piece in sorted { (i < result) == lies_before(piece, block) }

  sorted.partition_point(piece => piece.spot() < block.spot())
}
