// Keeps one set of lost-core rules in use through a whole hole, however often the library crashes.
import grants
import reopen
import tasks
import ./lost_core { NoRule, Rules }
import ./placement { Length, Millimetres }

pub type Rulebook { rules: Rules, checksum: u32 }

// `gaps` is the lost core above each piece, and then that below the last.
pub type Advice = gaps(List<Millimetres>) | no_rule(Text) | library_failed

// After a crash, the rules file couldn't be loaded again, or had changed.
pub data RulesChanged {}

// Only main's own task may call this.
pub fn Rulebook.open(file: grants.Readable) -> Rulebook {
  rules = reopen.after_crash(() => Rules.load(file))
  Rulebook { checksum: rules.checksum(), rules }
}

pub fn Rulebook.advise(self, rocks: [Text], shortfall: Length) -> Advice {
  claim if succeeds and result is :gaps(gaps) {
    gaps.size == rocks.size + 1 and gaps.sum() <= shortfall
  }

  // A crash is a panic here, and so is an answer that breaks the guarded claim of `place`.
  advice = Advice.gaps(tasks.isolated(() => @rules.place(rocks, shortfall))) catch e {
    match e {
      NoRule(unknown) => Advice.no_rule(rocks[unknown.piece])
      tasks.StopReport(_) => Advice.library_failed
    }
  }

  // After a crash, this call loads the file again. Carrying on with another file would mix two sets
  // of rules in one hole, and carrying on with none would blame every later run on its rock codes.
  checksum = tasks.isolated(() => @rules.checksum()) catch tasks.StopReport(_) {
    fail RulesChanged {}
  }

  if checksum != @checksum { fail RulesChanged {} }
  advice
}
