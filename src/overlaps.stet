// Reports each piece that lies mostly on top of the next piece or block in its box. The logs can't
// tell which number is wrong, so nothing else changes.
import ./hole { Block, Piece }

// `next_mm` is the nearest greater position in the box that has a piece or a block.
data Overlap { box: Int, position_mm: Int, next_mm: Int }

pub fn report(blocks: [Block], pieces: [Piece]) {
  // Each piece that overlaps gets one line, and there's no other.
  claim Log.line.calls.size == pieces.count(piece => is_overlapping(piece, blocks, pieces))
  claim before report_one(overlap) { find(blocks, pieces).get(report_one.calls.size) == overlap }

  for overlap in find(blocks, pieces) { report_one(overlap) }
}

fn report_one(overlap: Overlap) {
  claim Log.line.calls.size == 1

  piece: LogLine = "the piece in box {overlap.box} at {overlap.position_mm} mm"
  Log.line("reconcile: {piece} overlaps the piece or block at {overlap.next_mm} mm")
}

// Returns the overlaps in the order of the boxes.
fn find(blocks: [Block], pieces: [Piece]) -> List<Overlap> {
  claim result.size == pieces.count(piece => is_overlapping(piece, blocks, pieces))

  // No overlap is missed.
  claim every piece in pieces {
    if is_overlapping(piece, blocks, pieces) {
      any overlap in result {
        overlap.box == piece.box and overlap.position_mm == piece.position_mm
      }
    }
  }

  // Each one is real, and names the nearest position.
  claim every overlap in result {
    any piece in pieces { is_overlap_of(overlap, piece, blocks, pieces) }
  }

  spots = taken_spots(blocks, pieces)
  prove every piece in pieces {
    (overlap_of(piece, spots) is not none) == is_overlapping(piece, blocks, pieces)
  }

  var found = pieces.filter_map(piece => overlap_of(piece, spots))
  found.sort_by(overlap => (overlap.box, overlap.position_mm))
  found
}

fn taken_spots(blocks: [Block], pieces: [Piece]) -> List<(Int, Int)> {
  claim is_in_order(result)
  claim every spot in result { is_taken(spot.0, spot.1, blocks, pieces) }
  claim every block in blocks { result.has((block.box, block.position_mm)) }
  claim every piece in pieces { result.has((piece.box, piece.position_mm)) }

  var spots = blocks.map(block => block.spot()) + pieces.map(piece => piece.spot())
  spots.sort()
  spots
}

spec fn is_in_order(spots: [(Int, Int)]) -> Bool {
  every j in 0..spots.size {
    every i in 0..j { spots[i] <= spots[j] }
  }
}

fn overlap_of(piece: Piece, sorted: [(Int, Int)]) -> Overlap? {
  proved require is_in_order(sorted)
  claim if result is none {
    every spot in sorted { spot.0 != piece.box or not is_mostly_past(piece, spot.1) }
  }

  claim if result is some(overlap) {
    overlap.box == piece.box
      and overlap.position_mm == piece.position_mm
      and is_mostly_past(piece, overlap.next_mm)
      and sorted.has((piece.box, overlap.next_mm))
      and every spot in sorted {
        spot.0 != piece.box or not piece.position_mm < spot.1 < overlap.next_mm
      }
  }

  (box, next_mm) = try sorted.get(sorted.partition_point(spot => spot <= piece.spot()))
  if box != piece.box or 2 * (next_mm - piece.position_mm) >= piece.length_mm { return none }
  Overlap { box, position_mm: piece.position_mm, next_mm }
}

spec fn is_overlapping(piece: Piece, blocks: [Block], pieces: [Piece]) -> Bool {
  (any block in blocks {
    block.box == piece.box and is_mostly_past(piece, block.position_mm)
  })
    or any other in pieces {
      other.box == piece.box and is_mostly_past(piece, other.position_mm)
    }
}

// Whether this position is greater than the piece's, and more than half of the piece lies past it.
spec fn is_mostly_past(piece: Piece, position_mm: Int) -> Bool {
  position_mm > piece.position_mm
    and 2 * (piece.position_mm + piece.length_mm - position_mm) > piece.length_mm
}

spec fn is_overlap_of(overlap: Overlap, piece: Piece, blocks: [Block], pieces: [Piece]) -> Bool {
  overlap.box == piece.box
    and overlap.position_mm == piece.position_mm
    and is_mostly_past(piece, overlap.next_mm)
    and is_taken(piece.box, overlap.next_mm, blocks, pieces)
    and every between in piece.position_mm + 1..overlap.next_mm {
      not is_taken(piece.box, between, blocks, pieces)
    }
}

spec fn is_taken(box: Int, position_mm: Int, blocks: [Block], pieces: [Piece]) -> Bool {
  (any block in blocks { block.box == box and block.position_mm == position_mm })
    or any piece in pieces { piece.box == box and piece.position_mm == position_mm }
}
