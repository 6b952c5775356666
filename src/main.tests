import csv
import random
import sim
import ./lost_core { LostCore }
import ./model { Boxes }
import ./test_support/fake_libraries { PanicsOnOddCodes }
import ./test_support/made_up_holes {
  mark_at_random, random_boxes, random_marked_boxes, random_min_gap, shuffled_logs,
}

with main

test "a hole with a short run and an expanded one" {
  expect reconcile("1,0,0\n1,900,1000\n2,900,2000\n", "1,0,800,COAL\n1,900,550,SH\n2,0,550,SH\n")
    == 0
  expect Stdout.out == header + """
    1,lost,,,,,0,100,100,,
    1,piece,1,0,COAL,800,100,900,800,0,
    1,lost,,,,,900,1000,100,,
    2,piece,1,900,SH,550,1000,1500,500,50,
    2,piece,2,0,SH,550,1500,2000,500,50,

    """
  expect Log.lines
    == ["reconcile: corrected 2 of 2 runs, with 200 mm of lost core and 100 mm of expansion"]
}

test "a second file for an option is refused, and doesn't replace the first" {
  Fs.files["more_pieces"] = concat(["box,position_mm,length_mm,rock\n2,0,1000,SST\n"])
  expect reconcile("1,0,0\n2,0,1000\n3,0,2000\n", "1,0,1000,SST\n", "--pieces more_pieces") == 2
  expect Stdout.out == "" and Log.lines == ["reconcile: --pieces was given twice (see --help)"]
}

test "no option may be given twice" {
  option = each("--rules", "--blocks", "--pieces", "--out")
  expect reconcile("1,0,0\n2,0,1000\n", "", "--out table {option} other") == 2
  expect Log.lines == ["reconcile: {option} was given twice (see --help)"]
  expect not Fs.files.has("table") and not Fs.files.has("other")
}

test "a limit of recovery can't be given twice" {
  option = each("--min-recovery", "--max-recovery")
  expect reconcile(example_blocks, example_pieces, "{option} 100 {option} 100") == 2
  expect Log.lines == ["reconcile: {option} was given twice (see --help)"]
}

test "--out saves the table" {
  expect reconcile("1,0,0\n1,70,70\n", "1,0,70,GR\n", "--out table") == 0 and Stdout.out == ""
  expect io.read_text("table") == header + "1,piece,1,0,GR,70,0,70,70,0,\n"
}

test "--out can't be an input" {
  expect reconcile("1,0,0\n", "", "--out {each("blocks", "pieces")}") == 2
  expect Log.lines[0].starts_with("reconcile: --out would overwrite the input")
}

test "--out has the old table or the whole new one, whatever the disk does" {
  Fs.files["table"] = concat(["the last table"])
  var exit_code: u8 = 0
  simulate(() => {
    exit_code = reconcile("1,0,0\n1,0,70\n1,0,90\n", "", "--out table")
  })

  saved = Fs.files["table"].utf8_lossy()
  is_whole =
    saved == header + "1,lost,,,,,0,70,70,,low_recovery\n2,lost,,,,,70,90,20,,low_recovery\n"
  expect (exit_code == 1 and is_whole)
    or (exit_code == 2 and (is_whole or saved == "the last table"))
}

// What a geologist finds next in the boxes. A block's depth is a step from the one before.
type Found = block(Step) | piece(ShortLength, Rock)
type Step = Int where -10 <= it <= 60
type ShortLength = Int where 1 <= it <= 30
type Rock = coal | clay | sh | gr | sst

test "the printed table keeps the spec's rules for any hole" (boxes: List<Found>) {
  // The pieces are logged last to first. `runs[i]` is the run that piece i lies in.
  var blocks = "", pieces = "", depths = List<Int>(), runs = List<Int>()
  var measured = List<(Int?, Int?)>()
  for position, found in boxes {
    match found {
      :block(step) => {
        depth = max((depths.last() else 100) + step, 0)
        depths.push(depth)
        blocks += "1,{position},{depth}\n"
      }
      :piece(length, rock) => {
        runs.push(depths.size)
        measured.push((position, length))
        pieces = "1,{position},{length},{rock.name}\n{pieces}"
      }
    }
  }

  exit_code = reconcile(blocks, pieces)
  rows = csv.decode<Printed>(Stdout.out.utf8_lossy(), ',')

  // Every piece is there once, in order, and in its own run.
  piece_rows = rows.filter(row => row.kind != "lost")
  expect piece_rows.map(row => (row.position_mm, row.measured_mm)) == measured
  for i, row in piece_rows {
    if 1 <= runs[i] < depths.size { expect row.run == runs[i] } else { expect row.run is none }
  }

  // The depths never go back up the hole.
  expect rows.filter_map(row => row.top_mm).is_sorted()
  expect rows.filter_map(row => row.bottom_mm).is_sorted()

  var is_clean = rows.all(row => row.run is not none)
  for number in 1..depths.size {
    run_rows = rows.filter(row => row.run == number)
    if Log.lines.any(line => line.contains("not corrected: run {number} (")) {
      is_clean = false
      expect not every i in 1..depths.size { depths[i - 1] < depths[i] }
      expect run_rows.all(row => row.kind == "uncorrected" and row.top_mm is none)
      continue
    }

    // A corrected run's rows go from its top block to its bottom one, and cross no block.
    var reached = depths[number - 1]
    for row in run_rows {
      (some(top), some(bottom)) = (row.top_mm, row.bottom_mm) else panic("a row has no depths")
      expect top == reached and top <= bottom and row.length_mm == bottom - top
      expect not depths.any(depth => top < depth < bottom)
      reached = bottom
    }

    expect depths[number - 1] < reached and reached == depths[number]

    // All its rows are flagged if it has far too little or too much core, and otherwise none is.
    (length, recovered) =
      (reached - depths[number - 1], run_rows.sum(row => row.measured_mm else 0))
    is_within_limits = length <= 2 * recovered and 5 * recovered <= 6 * length
    expect run_rows.all(row => (row.problem is none) == is_within_limits)
    if not is_within_limits { is_clean = false }
  }

  expect exit_code == if is_clean { 0 } else { 1 }
}

// An option that's none is left off the command line.
data Choices { has_default_rule: Bool, least: Int? = none, most: Int? = none, min_gap: Int? = none }

fn Choices.options(self) -> Text {
  var options = ""
  if @least is some(percent) { options += " --min-recovery {percent}" }
  if @most is some(percent) { options += " --max-recovery {percent}" }
  if @min_gap is some(length) { options += " --min-gap {length}" }
  options
}

// Expects the command to give this hole just the table, reports and exit code that the model does.
fn expect_as_model(boxes: Boxes, choices: Choices, edit rng: random.Rng, has_marks: Bool = false) {
  expected = model.expected(
    boxes,
    choices.has_default_rule,
    choices.least else 50,
    choices.most else 120,
    choices.min_gap else 0,
  )

  sim.allow_panics(expected.log.count(line => line.contains("the rules library failed")))
  (blocks, pieces) = shuffled_logs(boxes, edit rng, has_marks)
  columns: Str? = if has_marks { all_marks } else { none }
  rules = if choices.has_default_rule { "site.rules" } else { "no_default.rules" }

  exit_code = reconcile(blocks, pieces, choices.options(), columns, rules)
  expect Stdout.out.utf8_lossy() == header + expected.rows
  expect Log.lines == expected.log
  expect exit_code == expected.exit_code
}

test "a hole with no marks gets the plain model's table, reports and exit code" (
  seed: u64,
  has_default_rule: Bool,
  least: MinPercent?,
  most: MaxPercent?,
) with LostCore = PanicsOnOddCodes {} {
  var rng = random.new(seed)
  boxes = random_boxes(edit rng)
  expect_as_model(boxes, Choices { has_default_rule, least, most }, edit rng)
}

test "a marked hole gets the plain model's table, reports and exit code" (
  seed: u64,
  has_sound_blocks: Bool,
  has_default_rule: Bool,
  least: MinPercent,
) with LostCore = PanicsOnOddCodes {} {
  var rng = random.new(seed)
  var boxes = if has_sound_blocks { random_marked_boxes(edit rng) } else { random_boxes(edit rng) }
  if not has_sound_blocks { mark_at_random(edit boxes, edit rng) }

  min_gap = each(0, random_min_gap(edit rng))
  expect_as_model(boxes, Choices { has_default_rule, least, min_gap }, edit rng, has_marks: true)
}
