// Where the geologist's marks put lost core. The worked cases come first, and then made-up holes.
import random
import sim
import ../lost_core { LostCore }
import ../main { all_marks, example_blocks, header, reconcile }
import ../model { BoxedPiece }
import ../test_support/fake_libraries { PanicsOnOddCodes }
import ../test_support/made_up_holes { printed_rows, random_marked_boxes, random_min_gap }

with main

test "the marked log in README.md gives its table" {
  pieces = """
    1,40,300,SST,,,
    1,340,320,SST,yes,,
    1,670,250,COAL,yes,,70
    1,930,420,GR,no,,
    1,1400,930,SH,,,
    2,0,620,SST,yes,,
    """
  expect reconcile(example_blocks, pieces, columns: all_marks) == 0
  expect Stdout.out == header + """
    1,piece,1,40,SST,300,12000,12300,300,0,
    1,piece,1,340,SST,320,12300,12620,320,0,
    1,piece,1,670,COAL,250,12620,12870,250,0,
    1,lost,,,,70,12870,13080,210,,
    1,piece,1,930,GR,420,13080,13500,420,0,
    2,piece,1,1400,SH,930,13500,14400,900,30,
    2,piece,2,0,SST,620,14400,15000,600,20,

    """
}

test "logged loss goes where it was logged, and the rules share out any that's left" {
  pieces = """
    1,0,600,SST,,50,30
    1,600,250,COAL,,40,
    1,850,390,GR,,0,
    2,0,700,SST?,,,
    2,700,600,SH,,,200
    """
  expect reconcile("1,0,20000\n2,0,21500\n3,0,23000\n", pieces, columns: all_marks) == 0
  expect Stdout.out == header + """
    1,lost,,,,50,20000,20050,50,,
    1,piece,1,0,SST,600,20050,20650,600,0,
    1,lost,,,,70,20650,20800,150,,
    1,piece,1,600,COAL,250,20800,21050,250,0,
    1,lost,,,,,21050,21110,60,,
    1,piece,1,850,GR,390,21110,21500,390,0,
    2,piece,2,0,SST?,700,21500,22200,700,0,
    2,piece,2,700,SH,600,22200,22800,600,0,
    2,lost,,,,200,22800,23000,200,,

    """
  expect LostCore.place.calls.size == 1
}

test "loss at a closed place moves to the nearest open one" {
  pieces = """
    1,0,300,SST,
    1,300,900,COAL,yes
    1,1200,120,SH,
    2,0,600,SST,
    2,600,600,CLAY,yes
    2,1200,100,GR,
    """
  expect reconcile("1,0,10000\n2,0,11500\n3,0,13000\n", pieces, columns: "fits") == 0
  expect Stdout.out == header + """
    1,lost,,,,,10000,10080,80,,
    1,piece,1,0,SST,300,10080,10380,300,0,
    1,piece,1,300,COAL,900,10380,11280,900,0,
    1,lost,,,,,11280,11340,60,,
    1,piece,1,1200,SH,120,11340,11460,120,0,
    1,lost,,,,,11460,11500,40,,
    2,piece,2,0,SST,600,11500,12100,600,0,
    2,piece,2,600,CLAY,600,12100,12700,600,0,
    2,lost,,,,,12700,12900,200,,
    2,piece,2,1200,GR,100,12900,13000,100,0,

    """
}

test "a fit across a block closes the place on each side of it" {
  pieces = "1,0,500,GR,\n1,500,900,SST,\n2,0,400,CLAY,yes\n2,400,1020,GR,\n"
  expect reconcile("1,0,30000\n2,0,31500\n3,0,33000\n", pieces, columns: "fits") == 0
  expect Stdout.out == header + """
    1,piece,1,0,GR,500,30000,30500,500,0,
    1,lost,,,,,30500,30600,100,,
    1,piece,1,500,SST,900,30600,31500,900,0,
    2,piece,2,0,CLAY,400,31500,31900,400,0,
    2,lost,,,,,31900,31980,80,,
    2,piece,2,400,GR,1020,31980,33000,1020,0,

    """
}

test "the piece that closes a run's bottom may be outside the blocks, uncorrected or runs away" {
  blocks = "1,0,0\n2,0,1000\n" + each("", "4,0,5000\n5,0,3000\n", "2,5,2000\n2,9,3000\n4,0,3100\n")
  expect reconcile(blocks, "1,0,900,SST,\n3,0,100,SST,y\n", columns: "fits") == 1
  expect Stdout.out.starts_with(header + "1,lost,,,,,0,100,100,,\n1,piece,1,0,SST,900,100,1000,")
}

test "pieces of one rock that fit take one share" {
  pieces = """
    1,0,400,SST,
    1,400,400,SST,yes
    1,800,400,sst,Y
    1,1200,400,SST,YES
    1,1600,400,SST,y
    1,2000,400,COAL,no
    1,2400,300,SH,N
    """
  expect reconcile("1,0,100000\n2,0,103000\n", pieces, columns: "fits") == 0
  expect Stdout.out == header + """
    1,piece,1,0,SST,400,100000,100400,400,0,
    1,piece,1,400,SST,400,100400,100800,400,0,
    1,piece,1,800,sst,400,100800,101200,400,0,
    1,piece,1,1200,SST,400,101200,101600,400,0,
    1,piece,1,1600,SST,400,101600,102000,400,0,
    1,lost,,,,,102000,102133,133,,
    1,piece,1,2000,COAL,400,102133,102533,400,0,
    1,lost,,,,,102533,102633,100,,
    1,piece,1,2400,SH,300,102633,102933,300,0,
    1,lost,,,,,102933,103000,67,,

    """
}

test "pieces of one rock that fit have one maximum" {
  pieces = "1,0,200,SH,\n1,200,200,SH,y\n1,400,200,GR,\n"
  expect reconcile("1,0,0\n2,0,1000\n", pieces, columns: "fits") == 0
  expect Stdout.out == header + """
    1,piece,1,0,SH,200,0,200,200,0,
    1,piece,1,200,SH,200,200,400,200,0,
    1,lost,,,,,400,550,150,,
    1,piece,1,400,GR,200,550,750,200,0,
    1,lost,,,,,750,1000,250,,

    """
}

test "the printed table never opens a fit unflagged, or drops logged loss" (seed: u64)
    with LostCore = PanicsOnOddCodes {} {
  var rng = random.new(seed)
  boxes = random_marked_boxes(edit rng)
  sim.allow_panics(boxes.pieces.count(piece => piece.rock.is_odd))
  min_gap = each(0, random_min_gap(edit rng))
  rows = printed_rows(boxes, min_gap, edit rng)

  var next = 0  // The index of the next piece in the boxes.
  for i, row in rows {
    if row.kind == "lost" {
      if boxes.pieces.get(next) is some(piece) and piece.fits {
        expect row.problem is not none and rows.get(i + 1)?.run != row.run
      }

      continue
    }

    piece = boxes.pieces[next]
    next += 1
    for (beside, logged) in [(i - 1, piece.lost_above), (i + 1, piece.lost_below)] {
      if row.kind == "piece" and logged > 0 {
        lost = rows[beside]
        expect lost.kind == "lost" and lost.run == row.run
        expect logged <= (lost.measured_mm else 0) <= (lost.length_mm else 0)
      }
    }
  }
}

test "logging a piece as two that fit changes no other row" (seed: u64)
    with LostCore = PanicsOnOddCodes {} {
  var rng = random.new(seed)
  var boxes = random_marked_boxes(edit rng)
  if boxes.pieces.is_empty() { return }

  sim.allow_panics(2 * boxes.pieces.count(piece => piece.rock.is_odd))
  min_gap = each(0, random_min_gap(edit rng))
  before = printed_rows(boxes, min_gap, edit rng)

  at = rng.below(boxes.pieces.size)
  whole = boxes.pieces[at]
  upper = 1 + rng.below(whole.length - 1)
  boxes.pieces[at] = BoxedPiece { ..whole, length: upper, lost_below: 0 }
  boxes.pieces.insert(at + 1, BoxedPiece {
    ..whole,
    position: whole.position + upper,
    length: whole.length - upper,
    fits: true,
    lost_above: 0,
  })

  after = printed_rows(boxes, min_gap, edit rng)
  row = List.filled_by(before.size, i => i).filter(i => before[i].kind != "lost")[at]
  expect after[..row] == before[..row] and after[row + 2..] == before[row + 1..]
  expect after[row].top_mm == before[row].top_mm
    and after[row + 1].bottom_mm == before[row].bottom_mm
}
