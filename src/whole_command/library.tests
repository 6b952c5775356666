// What the command does when the rules are faulty, or the library misbehaves or crashes.
import sim
import ../lost_core { LostCore }
import ../main { header, reconcile }
import ../test_support/fake_libraries { Killable, Killer, PanicsOnOddCodes, StrikesOnce }

with main

test "a faulty rule stops the command before it writes anything" {
  expect reconcile("1,0,0\n2,0,900\n", "", rules: "bad_rules/twice") == 2 and Stdout.out == ""
  expect Log.lines == ["reconcile: testdata/bad_rules/twice: line 3: this code already has a rule"]
}

test "a run is reported and left uncorrected if the library gives it too much lost core" {
  sim.allow_panics(1)
  LostCore.place.answer_next([100, 101])
  expect reconcile("1,0,0\n2,0,1000\n3,0,2000\n", "1,0,800,SST\n2,0,800,SST\n") == 1
  expect Stdout.out == header + """
    1,uncorrected,1,0,SST,800,,,,,library_failed
    2,piece,2,0,SST,800,1000,1800,800,0,
    2,lost,,,,,1800,2000,200,,

    """
  expect Log.lines == [
    `reconcile: not corrected: run 1 (box 1, 0 to 1000 mm): the rules library failed on the rock codes "SST"`,
    "reconcile: corrected 1 of 2 runs, with 200 mm of lost core and 0 mm of expansion",
  ]
}

test "a rock code can't forge a line of the report" with LostCore = PanicsOnOddCodes {} {
  sim.allow_panics(1)
  expect reconcile("1,0,0\n2,0,1000\n", "1,0,10,SST?\n1,10,10,\"X\nreconcile: corrected\"\n") == 1
  expect Log.lines.size == 2 and Log.lines[0].ends_with(`"SST?", "X\x0areconcile: corrected"`)
}

test "a crash just after the library has answered doesn't stop the batch"
    with Killer = StrikesOnce { at_call: 2 }, LostCore = Killable {} {
  sim.allow_panics(1)
  expect reconcile("1,0,0\n2,0,1000\n3,0,2000\n", "1,0,800,SST\n2,0,900,SST\n") == 0
  expect Log.lines
    == ["reconcile: corrected 2 of 2 runs, with 300 mm of lost core and 0 mm of expansion"]
}

test "one crash costs at most one run, whichever call of the batch it comes in"
    with Killer = StrikesOnce { at_call: each(1..=10) }, LostCore = Killable {} {
  sim.allow_panics(1)
  exit_code =
    reconcile("1,0,1000\n2,0,2000\n3,0,3000\n4,0,4000\n", "1,0,800,SST\n2,0,800,SST\n3,0,800,SST\n")

  expect Killer.calls <= 10  // So every call gets its turn.
  reported = [1, 2, 3].filter(run => Log.lines.any(line => line.contains("run {run} (")))
  expect reported.size <= 1 and exit_code == reported.size
  expect Stdout.out
    == header
      + [1, 2, 3]
        .map(run => {
          if reported.has(run) {
            "{run},uncorrected,{run},0,SST,800,,,,,library_failed\n"
          } else {
            "{run},piece,{run},0,SST,800,{run}000,{run}800,800,0,\n"
              + "{run},lost,,,,,{run}800,{run + 1}000,200,,\n"
          }
        })
        .join("")
}

test "rules that come back different after the library is killed stop the batch"
    with Killer = StrikesOnce { at_call: 1 }, LostCore = Killable {} {
  sim.allow_panics(1)
  LostCore.checksum.answer_next(7)  // The first checksum, which the real rules don't have.
  expect reconcile("1,0,0\n2,0,1000\n", "1,0,800,SST\n", "--out table") == 2
  expect Killer.calls == 3 and not Fs.files.has("table")
  expect Log.lines == [
    "reconcile: stopped, as testdata/site.rules changed during the batch or can't be loaded again",
  ]
}
