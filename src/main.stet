// reconcile --rules FILE --blocks FILE --pieces FILE [--out FILE] [--min-recovery P]
//   [--max-recovery P] [--min-gap MM]
//
// Exits with 0 if everything was corrected and nothing flagged, with 1 if the table is complete but
// some of the hole is uncorrected or flagged, and with 2 if there's no complete table.
import cli
import grants
import io
import system
import ./batch
import ./flags { Limits, MaxPercent, MinPercent }
import ./hole { Hole }
import ./logs
import ./overlaps
import ./reports
import ./rulebook { Rulebook, RulesChanged }
import ./small_gaps { MinGap }
import ./totals { Totals }

// Corrects the depths of a hole's core pieces, so that each run fits between its depth blocks.
data Options {
  rules: cli.File,                 // the lost-core rules for each rock type
  blocks: cli.File,                // a CSV log of the blocks: box, position_mm, depth_mm
  pieces: cli.File,                // a CSV log of the pieces: box, position_mm, length_mm, rock
  out: cli.File?,                  // save the depth table here, and don't print it
  min_recovery: MinPercent = 50,   // flag a run whose pieces measure under P% of its length
  max_recovery: MaxPercent = 120,  // flag a run whose pieces measure over P% of its length
  min_gap: MinGap = 0,             // merge a gap under MM into another, unless it has logged loss
}

Options is cli.Cli {
  min_recovery as "--min-recovery P", max_recovery as "--max-recovery P", min_gap as "--min-gap MM"
}

type Failure { message: LogLine }

fn read_log<T: Owned, E: Shown>(file: cli.File, parse: fn(Str) -> T fails E) -> T {
  bytes = io.read(file.path())
  parse(logs.as_text(bytes)) catch e {
    fail Failure { message: "{file}: {system.unquoted_line("{e}")}" }
  }
}

fn refuse_overwriting_input(options: Options) {
  out = options.out else return
  for input in [options.rules, options.blocks, options.pieces] {
    if io.is_same_file(out.path(), input.path()) {
      fail Failure { message: "--out would overwrite the input {input}" }
    }
  }
}

// The library is given the path as text, in which any other bytes are escaped, so it would call the
// file missing. Its sandbox denies it a path with a line feed.
fn refuse_unusable_rules_path(rules: cli.File) {
  given = rules.setting()
  if given.exact_bytes() != given.bytes or given.has('\n') {
    fail Failure { message: "{rules}: its path has to be UTF-8 text, on one line" }
  }
}

// The rules are loaded again after each crash, and a pipe would be empty by then. If they're
// missing, the library says so.
fn refuse_unrepeatable_rules(rules: cli.File) {
  if io.stat(rules.path()) is some(found) and found.kind != :file {
    fail Failure { message: "{rules}: the rules must be in an ordinary file" }
  }
}

fn run(options: Options) -> Totals {
  // The batch works through the hole that the two logs make.
  claim before batch.reconcile(given, _, _, _, _) {
    any Hole.new(blocks, pieces) returned made {
      made == given
        and (any logs.read_blocks returned read { read == blocks })
        and any logs.read_pieces returned read { read == pieces }
    }
  }

  // The overlaps in those logs are reported first, and only once.
  claim overlaps.report.calls.size <= 1
  claim before Hole.new(blocks, pieces) { overlaps.report(blocks, pieces) called }

  // It flags runs by the limits that were asked for.
  claim before batch.reconcile(_, _, given, _, _) {
    given.min == options.min_recovery and given.max == options.max_recovery
  }

  // It closes up gaps to the minimum that was asked for.
  claim before batch.reconcile(_, _, _, given, _) { given == options.min_gap }

  // Unless the rules are missing, they're in an ordinary file, which can be read again.
  claim before Rulebook.open(_) {
    any io.stat(path) returned found {
      path.display() == options.rules.path().display() and (found is none or found?.kind == :file)
    }
  }

  // It succeeds only if the batch did, and returns the batch's totals.
  claim if succeeds {
    batch.reconcile.calls.size == 1 and any batch.reconcile returned totals { totals == result }
  }

  refuse_overwriting_input(options)
  refuse_unusable_rules_path(options.rules)
  refuse_unrepeatable_rules(options.rules)
  rulebook = Rulebook.open(grants.readable(options.rules.path())) catch e {
    fail Failure { message: "{options.rules}: {system.unquoted_line(e.message)}" }
  }

  blocks = read_log(options.blocks, logs.read_blocks)
  pieces = read_log(options.pieces, logs.read_pieces)
  overlaps.report(blocks, pieces)
  whole_hole = Hole.new(blocks, pieces)
  limits = Limits { min: options.min_recovery, max: options.max_recovery }

  var totals = Totals {}
  io.save_or_print(options.out?.path(), add => {
    totals = batch.reconcile(whole_hole, rulebook, limits, options.min_gap, add)
  })

  totals
}

fn main() -> u8 {
  // Given a valid command line, it exits with 0 just if nothing was left uncorrected or flagged.
  claim cli.read<Options> failed _ or run called
  claim every run returned totals {
    faults = [totals.uncorrected_runs, totals.stray_pieces, totals.flagged_runs]
    result == if faults == [0, 0, 0] { 0 } else { 1 }
  }

  claim if run failed _ { result == 2 }

  options = cli.read<Options>("reconcile", reject_repeats: true) catch e { return cli.report(e) }
  totals = run(options) catch e {
    return match e {
      Failure(failure) => io.report(2, "reconcile: {failure.message}")
      io.Error(error) => io.report(2, "reconcile: {error}")
      RulesChanged(_) => io.report(
        2,
        "reconcile: stopped, as {options.rules} changed during the batch or can't be loaded again",
      )
    }
  }

  io.report(if totals.is_clean() { 0 } else { 1 }, "reconcile: {reports.summary(totals)}")
}
