// Keeps one set of lost-core rules in use through a whole hole, however often the library crashes.
import grants
import reopen
import tasks
import ./lost_core { LostCore, NoRule, Rules }
import ./units { Length, Millimetres }

pub type Rulebook { rules: Rules, checksum: u32 }

// `gaps` is the lost core above each piece, and then that below the last.
pub type Advice = gaps(List<Millimetres>) | no_rule(Text) | library_failed

// After a crash, the rules file couldn't be loaded again, or had changed.
pub data RulesChanged {}

// Only main's own task may call this.
pub fn Rulebook.open(file: grants.Readable) -> Rulebook {
  rules = reopen.after_crash(() => Rules.load(file))
  Rulebook { checksum: rules.checksum(), rules }
}

pub fn Rulebook.advise(self, rocks: [Text], shortfall: Length) -> Advice {
  claim if succeeds and result is :gaps(gaps) {
    gaps.size == rocks.size + 1 and gaps.sum() <= shortfall
  }

  // The library is asked once, about just these rocks and this shortfall.
  claim LostCore.place.calls.size <= 1
  claim before LostCore.place(_, asked_rocks, asked_shortfall) {
    asked_rocks == rocks and asked_shortfall == shortfall
  }

  // No answer is made up.
  claim if succeeds and result is :gaps(gaps) {
    any LostCore.place returned answer { answer == gaps }
  }

  claim if succeeds and result is :no_rule(rock) {
    any LostCore.place failed unknown { rocks.get(unknown.piece) == rock }
  }

  // A good answer is passed on as it is.
  claim if succeeds {
    Rulebook.ask called and every Rulebook.ask returned answer { result == :gaps(answer) }
  }

  // It succeeds just when the rules, asked afterward, still have their first checksum.
  claim before Rulebook.current_checksum { Rulebook.ask called }
  claim Rulebook.current_checksum.calls.size == 1
  claim succeeds == any Rulebook.current_checksum returned found { found == @checksum }

  advice = Advice.gaps(@ask(rocks, shortfall)) catch e {
    match e {
      NoRule(unknown) => Advice.no_rule(rocks[unknown.piece])
      tasks.StopReport(_) => Advice.library_failed
    }
  }

  // After a crash, this call loads the file again. Carrying on with another file would mix two sets
  // of rules in one hole, and carrying on with none would blame every later run on its rock codes.
  checksum = @current_checksum() catch tasks.StopReport(_) { fail RulesChanged {} }
  if checksum != @checksum { fail RulesChanged {} }
  advice
}

// A crash is a panic here, and so is an answer that breaks the guarded claim of `place`. Either
// makes this fail with a StopReport.
fn Rulebook.ask(self, rocks: [Text], shortfall: Length) -> List<Millimetres> {
  tasks.isolated(() => @rules.place(rocks, shortfall))
}

// A crash during this very call says nothing about the rules, so the next process is asked too.
fn Rulebook.current_checksum(self) -> u32 {
  claim if succeeds {
    any Rulebook.ask_checksum returned found { found == result }
  }

  claim if fails {
    Rulebook.ask_checksum.calls.size == 2 and Rulebook.ask_checksum never returned _
  }

  @ask_checksum() catch tasks.StopReport(_) { @ask_checksum() }
}

fn Rulebook.ask_checksum(self) -> u32 {
  claim if succeeds {
    any LostCore.checksum returned found { found == result }
  }

  tasks.isolated(() => @rules.checksum())
}
