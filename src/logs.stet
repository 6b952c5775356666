// Reads the geologist's two logs, which are CSV files with a header row.
import csv
import ./hole { Block, Piece }

// Both a piece that was logged twice and a mistyped position would move the run's other pieces.
pub data SamePosition { box: Int, position_mm: Int }

pub SamePosition is Shown {
  fn text(self) -> Text { "two pieces are in box {@box} at {@position_mm} mm" }
}

const options = csv.RecordOptions { trim_cells: true }

pub fn read_blocks(text: Str) -> List<Block> { csv.decode<Block>(text, ',', options) }

pub fn read_pieces(text: Str) -> List<Piece> {
  pieces = csv.decode<Piece>(text, ',', options)
  var taken = Set<(Int, Int)>()
  for piece in pieces {
    if taken.has(piece.spot()) {
      fail SamePosition { box: piece.box, position_mm: piece.position_mm }
    }

    taken.add(piece.spot())
  }

  pieces
}
