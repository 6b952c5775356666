// Makes up holes for the tests, and checks that they have every kind of case.
import csv
import random
import ../main { Printed, all_marks, header, reconcile }
import ../model { BoxedBlock, BoxedPiece, Boxes }

with main

// Makes up a hole. Most of its runs are sound, so that a fault has neighbours to spoil.
pub fn random_boxes(edit rng: random.Rng) -> Boxes {
  // A piece that follows a block straight away has that block's position, and so does a block.
  var boxes = Boxes {}, box = 8, position = 0, depth = 5000
  for _ in 0..rng.below(40) {
    match rng.below(10) {
      0 => {
        box += 1
        position = 0
      }
      1 => position += 1
      2..=4 => {
        earlier = rng.choice(boxes.blocks)?.depth else depth
        depth = match rng.below(13) {
          0 => earlier
          1 => max(depth - 200, 0)
          2 => depth / 2
          else => depth + 200 * (1 + rng.below(4))
        }

        boxes.blocks.push(BoxedBlock { box, position, depth })
      }
      else => {
        length = if rng.below(2) == 0 { 200 } else { 1 + rng.below(400) }
        rocks = if rng.below(2) == 0 { model.Rock.all[..2] } else { model.Rock.all[..] }
        rock = rocks[rng.below(rocks.size)]
        blocks_before = boxes.blocks.size
        boxes.pieces.push(BoxedPiece { box, position, length, rock, blocks_before })

        // Now and then the next thing lies on this piece, often at about its middle.
        on_top = [1 + rng.below(length), max(length / 2 - 1, 1), max(length / 2, 1), length / 2 + 1]
        position += if rng.below(4) == 0 { on_top[rng.below(4)] } else { length }
      }
    }
  }

  boxes
}

// Makes up a hole with marks. Its blocks are in order, and its lengths are round, so that distances
// often tie, and logged loss is often all of the shortfall.
pub fn random_marked_boxes(edit rng: random.Rng) -> Boxes {
  var boxes = Boxes {}, depth = 5000
  for box in 0..2 + rng.below(6) {
    // The first box lies before the first block, and the last one after the last.
    if box > 0 { boxes.blocks.push(BoxedBlock { box, position: 0, depth }) }

    rocks = model.Rock.all[..if rng.below(4) == 0 { model.Rock.all.size } else { 2 + rng.below(5) }]
    var measured = 0
    for _ in 0..rng.below(7) {
      length = 100 * (1 + rng.below(3))
      rock = rocks[rng.below(rocks.size)]
      boxes.pieces.push(BoxedPiece { box, position: measured, length, rock, blocks_before: box })
      measured += length
    }

    depth += max(measured + [-37, 0, 50, 100, 100, 337, 700][rng.below(7)], 100)
  }

  mark_at_random(edit boxes, edit rng)
  boxes
}

pub fn mark_at_random(edit boxes: Boxes, edit rng: random.Rng) {
  (fits_in_five, one_loss_in) = (rng.below(6), 4 + rng.below(40))
  for edit piece in boxes.pieces {
    piece.fits = rng.below(5) < fits_in_five
    if rng.below(one_loss_in) == 0 { piece.lost_above = 50 * (1 + rng.below(2)) }
    if rng.below(one_loss_in) == 0 { piece.lost_below = 50 * (1 + rng.below(2)) }
  }
}

// Most gaps of the made-up holes are under 400 mm, and many are round.
pub fn random_min_gap(edit rng: random.Rng) -> Int {
  if rng.below(2) == 0 { rng.below(400) } else { [1, 25, 50, 51, 100, 101, 10_000][rng.below(7)] }
}

// Returns the rows of the two logs, in any order that keeps blocks at one position in theirs.
pub fn shuffled_logs(boxes: Boxes, edit rng: random.Rng, has_marks: Bool = false) -> (Text, Text) {
  var blocks = boxes.blocks.chunks_by(block => (block.box, block.position)).map(together => {
    together.map(block => "{block.box},{block.position},{block.depth}\n").join("")
  })

  var pieces = boxes.pieces.map(piece => {
    marks = if has_marks { ",{mark_cells(piece, edit rng)}" } else { "" }
    "{piece.box},{piece.position},{piece.length},{piece.rock.code}{marks}\n"
  })

  rng.shuffle(edit blocks)
  rng.shuffle(edit pieces)
  (blocks.join(""), pieces.join(""))
}

// Returns a piece's cells for `all_marks`, spelled in any way that means the same.
fn mark_cells(piece: BoxedPiece, edit rng: random.Rng) -> Text {
  fits = if piece.fits { ["yes", "Y", "y"] } else { ["No", "n", ""] }
  var cells = "{fits[rng.below(3)]}"
  for lost in [piece.lost_above, piece.lost_below] {
    cells += if lost == 0 and rng.below(2) == 0 { "," } else { ",{lost}" }
  }

  cells
}

// Returns the table for these boxes, with the real library.
pub fn printed_rows(boxes: Boxes, min_gap: Int, edit rng: random.Rng) -> List<Printed> {
  (blocks, pieces) = shuffled_logs(boxes, edit rng, has_marks: true)
  printed_before = Stdout.out.size
  expect reconcile(blocks, pieces, "--min-gap {min_gap}", columns: all_marks) < 2
  csv.decode<Printed>(Stdout.out[printed_before..].utf8_lossy(), ',')
}

test "the made-up holes have every kind of case" {
  var rng = random.new(1), printed = "", has_shared_position = false, has_piece_at_block = false
  for i in 0..200 {
    boxes = random_boxes(edit rng)
    expected = model.expected(boxes, i % 2 == 0, 50, 120)
    printed += expected.rows + expected.log.join("\n")
    spots = Set.of(boxes.blocks.map(block => (block.box, block.position)))
    if spots.size < boxes.blocks.size { has_shared_position = true }
    if boxes.pieces.any(piece => spots.has((piece.box, piece.position))) {
      has_piece_at_block = true
    }
  }

  expect has_shared_position and has_piece_at_block
  for words in [
    "library_failed",
    "no_rule",
    "low_recovery",
    "high_recovery",
    "overlaps",
    "core between two blocks",
    "no deeper",
    "would cross",
    "same depths",
    "but shallower",
    "but deeper",
    "before the first block",
    "after the last block",
    ",piece,10,",
  ] {
    expect printed.contains(words)
  }
}

test "the made-up marked holes have every kind of case" {
  var rng = random.new(1), printed = ""
  for i in 0..400 {
    expected = model.expected(random_marked_boxes(edit rng), i % 2 == 0, 50, 120)
    printed += expected.rows + expected.log.join("\n")
  }

  for words in [
    "broken_fit",
    "logs loss at a fit",
    "but the shortfall is 0 mm",
    "but the shortfall is 100 mm",
    ",lost,,,,50,",
    "library_failed",
    "no_rule",
    "low_recovery",
    "outside_blocks",
  ] {
    expect printed.contains(words)
  }
}

test "the made-up marked holes often have gaps to close, and short ones with logged loss" {
  var rng = random.new(1), changed = 0, with_logged_loss = 0
  for _ in 0..200 {
    boxes = random_marked_boxes(edit rng)
    min_gap = random_min_gap(edit rng)
    rows = model.expected(boxes, true, 50, 120, min_gap).rows
    if rows != model.expected(boxes, true, 50, 120).rows { changed += 1 }
    if csv.decode<Printed>(header + rows, ',').any(row => {
      row.kind == "lost" and row.measured_mm is not none and (row.length_mm else 0) < min_gap
    }) {
      with_logged_loss += 1
    }
  }

  expect changed >= 40 and with_logged_loss >= 10
}
