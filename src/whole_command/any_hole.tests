// Reads back the table of a generated hole, and checks the spec's rules on it with no model.
import csv
import ../main { Printed, reconcile }

with main

// What a geologist finds next in the boxes. A block's depth is a step from the one before.
type Found = block(Step) | piece(ShortLength, Rock)
type Step = Int where -10 <= it <= 60
type ShortLength = Int where 1 <= it <= 30
type Rock = coal | clay | sh | gr | sst

test "the printed table keeps the spec's rules for any hole" (boxes: List<Found>) {
  // The pieces are logged last to first. `runs[i]` is the run that piece i lies in.
  var blocks = "", pieces = "", depths = List<Int>(), runs = List<Int>()
  var measured = List<(Int?, Int?)>()
  for position, found in boxes {
    match found {
      :block(step) => {
        depth = max((depths.last() else 100) + step, 0)
        depths.push(depth)
        blocks += "1,{position},{depth}\n"
      }
      :piece(length, rock) => {
        runs.push(depths.size)
        measured.push((position, length))
        pieces = "1,{position},{length},{rock.name}\n{pieces}"
      }
    }
  }

  exit_code = reconcile(blocks, pieces)
  rows = csv.decode<Printed>(Stdout.out.utf8_lossy(), ',')

  // Every piece is there once, in order, and in its own run.
  piece_rows = rows.filter(row => row.kind != "lost")
  expect piece_rows.map(row => (row.position_mm, row.measured_mm)) == measured
  for i, row in piece_rows {
    if 1 <= runs[i] < depths.size { expect row.run == runs[i] } else { expect row.run is none }
  }

  // The depths never go back up the hole.
  expect rows.filter_map(row => row.top_mm).is_sorted()
  expect rows.filter_map(row => row.bottom_mm).is_sorted()

  var is_clean = rows.all(row => row.run is not none)
  for number in 1..depths.size {
    run_rows = rows.filter(row => row.run == number)
    if Log.lines.any(line => line.contains("not corrected: run {number} (")) {
      is_clean = false
      expect not every i in 1..depths.size { depths[i - 1] < depths[i] }
      expect run_rows.all(row => row.kind == "uncorrected" and row.top_mm is none)
      continue
    }

    // A corrected run's rows go from its top block to its bottom one, and cross no block.
    var reached = depths[number - 1]
    for row in run_rows {
      (some(top), some(bottom)) = (row.top_mm, row.bottom_mm) else panic("a row has no depths")
      expect top == reached and top <= bottom and row.length_mm == bottom - top
      expect not depths.any(depth => top < depth < bottom)
      reached = bottom
    }

    expect depths[number - 1] < reached and reached == depths[number]

    // All its rows are flagged if it has far too little or too much core, and otherwise none is.
    (length, recovered) =
      (reached - depths[number - 1], run_rows.sum(row => row.measured_mm else 0))
    is_within_limits = length <= 2 * recovered and 5 * recovered <= 6 * length
    expect run_rows.all(row => (row.problem is none) == is_within_limits)
    if not is_within_limits { is_clean = false }
  }

  expect exit_code == if is_clean { 0 } else { 1 }
}
