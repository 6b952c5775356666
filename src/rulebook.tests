// A real crash of the library ends a test here, so those are left to test/crash.sh.
import sim
import ./lost_core { LostCore }

pub fn site_rulebook() -> Rulebook { Rulebook.open(grants.readable("testdata/site.rules")) }

test "the library's answer is passed on" {
  expect site_rulebook().advise(["COAL"], 100) == :gaps([50, 50])
}

test "a rock with no rule is named" {
  rulebook = Rulebook.open(grants.readable("testdata/no_default.rules"))
  expect rulebook.advise(["COAL", "LST"], 100) == :no_rule("LST")
}

test "an answer with too much lost core, or the wrong number of gaps, isn't passed on" {
  sim.allow_panics(1)
  rulebook = site_rulebook()
  wrong: List<List<Millimetres>> = [[50, 51], [100], [0, 0, 100]]
  LostCore.place.answer_next(wrong[each(0..3)])
  expect rulebook.advise(["COAL"], 100) == :library_failed
  expect rulebook.advise(["COAL"], 100) == :gaps([50, 50])
}

test "rules that come back different are refused" {
  rulebook = site_rulebook()
  LostCore.checksum.answer_next(rulebook.checksum ^ 1)
  expect rulebook.advise(["COAL"], 100) fails RulesChanged {}
}
