// Compares the command with the plain model in src/model.tests, on made-up holes.
import random
import sim
import ../flags { MaxPercent, MinPercent }
import ../lost_core { LostCore }
import ../main { all_marks, header, reconcile }
import ../model { Boxes }
import ../test_support/fake_libraries { PanicsOnOddCodes }
import ../test_support/made_up_holes {
  mark_at_random, random_boxes, random_marked_boxes, random_min_gap, shuffled_logs,
}

with main

// An option that's none is left off the command line.
data Choices { has_default_rule: Bool, least: Int? = none, most: Int? = none, min_gap: Int? = none }

fn Choices.options(self) -> Text {
  var options = ""
  if @least is some(percent) { options += " --min-recovery {percent}" }
  if @most is some(percent) { options += " --max-recovery {percent}" }
  if @min_gap is some(length) { options += " --min-gap {length}" }
  options
}

// Expects the command to give this hole just the table, reports and exit code that the model does.
fn expect_as_model(boxes: Boxes, choices: Choices, edit rng: random.Rng, has_marks: Bool = false) {
  expected = model.expected(
    boxes,
    choices.has_default_rule,
    choices.least else 50,
    choices.most else 120,
    choices.min_gap else 0,
  )

  sim.allow_panics(expected.log.count(line => line.contains("the rules library failed")))
  (blocks, pieces) = shuffled_logs(boxes, edit rng, has_marks)
  columns: Str? = if has_marks { all_marks } else { none }
  rules = if choices.has_default_rule { "site.rules" } else { "no_default.rules" }

  exit_code = reconcile(blocks, pieces, choices.options(), columns, rules)
  expect Stdout.out.utf8_lossy() == header + expected.rows
  expect Log.lines == expected.log
  expect exit_code == expected.exit_code
}

test "a hole with no marks gets the plain model's table, reports and exit code" (
  seed: u64,
  has_default_rule: Bool,
  least: MinPercent?,
  most: MaxPercent?,
) with LostCore = PanicsOnOddCodes {} {
  var rng = random.new(seed)
  boxes = random_boxes(edit rng)
  expect_as_model(boxes, Choices { has_default_rule, least, most }, edit rng)
}

test "a marked hole gets the plain model's table, reports and exit code" (
  seed: u64,
  has_sound_blocks: Bool,
  has_default_rule: Bool,
  least: MinPercent,
) with LostCore = PanicsOnOddCodes {} {
  var rng = random.new(seed)
  var boxes = if has_sound_blocks { random_marked_boxes(edit rng) } else { random_boxes(edit rng) }
  if not has_sound_blocks { mark_at_random(edit boxes, edit rng) }

  min_gap = each(0, random_min_gap(edit rng))
  expect_as_model(boxes, Choices { has_default_rule, least, min_gap }, edit rng, has_marks: true)
}
