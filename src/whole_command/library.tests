// What the command does when the rules are faulty, or the library misbehaves or crashes.
import sim
import ../lost_core { LostCore }
import ../main { header, reconcile }
import ../test_support/fake_libraries { Killable, Killer, PanicsOnOddCodes, StrikesOnce }

with main

test "a faulty rule stops the command before it writes anything" {
  expect reconcile("1,0,0\n2,0,900\n", "", rules: "bad_rules/twice") == 2 and Stdout.out == ""
  expect Log.lines == ["reconcile: testdata/bad_rules/twice: line 3: this code already has a rule"]
}

test "a second rule for a code is refused in either case, on a line that counts the comments" {
  rules = "bad_rules/twice_with_comments"
  expect reconcile("1,0,1000\n1,1000,2000\n", "1,0,900,SST\n", rules: rules) == 2
  expect Stdout.out == ""
  expect Log.lines == ["reconcile: testdata/{rules}: line 5: this code already has a rule"]
}

test "the first rock that's odd or has no rule decides a short run's problem, and a full run has none"
    with LostCore = PanicsOnOddCodes {} {
  sim.allow_panics(1)
  blocks = "1,0,1000\n2,0,2000\n3,0,3000\n4,0,4000\n5,0,5000\n"
  pieces = """
    1,0,400,LST
    1,400,400,SST?
    2,0,400,SST?
    2,400,400,LST
    3,0,500,LST
    3,500,500,SST?
    4,0,899,coal
    """
  expect reconcile(blocks, pieces, rules: "no_default.rules") == 1
  expect Stdout.out == header + """
    1,uncorrected,1,0,LST,400,,,,,no_rule
    1,uncorrected,1,400,SST?,400,,,,,no_rule
    2,uncorrected,2,0,SST?,400,,,,,library_failed
    2,uncorrected,2,400,LST,400,,,,,library_failed
    3,piece,3,0,LST,500,3000,3500,500,0,
    3,piece,3,500,SST?,500,3500,4000,500,0,
    4,lost,,,,,4000,4050,50,,
    4,piece,4,0,coal,899,4050,4949,899,0,
    4,lost,,,,,4949,5000,51,,

    """
  expect Log.lines[0].ends_with(`there's no rule for the rock code "LST"`)
}

test "a run is reported and left uncorrected if the library gives it too much lost core" {
  sim.allow_panics(1)
  LostCore.place.answer_next([100, 101])
  expect reconcile("1,0,0\n2,0,1000\n3,0,2000\n", "1,0,800,SST\n2,0,800,SST\n") == 1
  expect Stdout.out == header + """
    1,uncorrected,1,0,SST,800,,,,,library_failed
    2,piece,2,0,SST,800,1000,1800,800,0,
    2,lost,,,,,1800,2000,200,,

    """
  expect Log.lines == [
    `reconcile: not corrected: run 1 (box 1, 0 to 1000 mm): the rules library failed on the rock codes "SST"`,
    "reconcile: corrected 1 of 2 runs, with 200 mm of lost core and 0 mm of expansion",
  ]
}

test "a rock code can't forge a line of the report" with LostCore = PanicsOnOddCodes {} {
  sim.allow_panics(1)
  expect reconcile("1,0,0\n2,0,1000\n", "1,0,10,SST?\n1,10,10,\"X\nreconcile: corrected\"\n") == 1
  expect Log.lines.size == 2 and Log.lines[0].ends_with(`"SST?", "X\x0areconcile: corrected"`)
}

test "a crash just after the library has answered doesn't stop the batch"
    with Killer = StrikesOnce { at_call: 2 }, LostCore = Killable {} {
  sim.allow_panics(1)
  expect reconcile("1,0,0\n2,0,1000\n3,0,2000\n", "1,0,800,SST\n2,0,900,SST\n") == 0
  expect Log.lines
    == ["reconcile: corrected 2 of 2 runs, with 300 mm of lost core and 0 mm of expansion"]
}

test "one crash costs at most one run, whichever call of the batch it comes in"
    with Killer = StrikesOnce { at_call: each(1..=10) }, LostCore = Killable {} {
  sim.allow_panics(1)
  exit_code =
    reconcile("1,0,1000\n2,0,2000\n3,0,3000\n4,0,4000\n", "1,0,800,SST\n2,0,800,SST\n3,0,800,SST\n")

  expect Killer.calls <= 10  // So every call gets its turn.
  reported = [1, 2, 3].filter(run => Log.lines.any(line => line.contains("run {run} (")))
  expect reported.size <= 1 and exit_code == reported.size
  expect Stdout.out
    == header
      + [1, 2, 3]
        .map(run => {
          if reported.has(run) {
            "{run},uncorrected,{run},0,SST,800,,,,,library_failed\n"
          } else {
            "{run},piece,{run},0,SST,800,{run}000,{run}800,800,0,\n"
              + "{run},lost,,,,,{run}800,{run + 1}000,200,,\n"
          }
        })
        .join("")
}

test "rules that come back different after the library is killed stop the batch"
    with Killer = StrikesOnce { at_call: 1 }, LostCore = Killable {} {
  sim.allow_panics(1)
  LostCore.checksum.answer_next(7)  // The first checksum, which the real rules don't have.
  expect reconcile("1,0,0\n2,0,1000\n", "1,0,800,SST\n", "--out table") == 2
  expect Killer.calls == 3 and not Fs.files.has("table")
  expect Log.lines == [
    "reconcile: stopped, as testdata/site.rules changed during the batch or can't be loaded again",
  ]
}
