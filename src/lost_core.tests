// These tests call the real C library, in its sandbox.

test "the checksum tells one rules file from another" {
  first = Rules.load(grants.readable("testdata/site.rules"))
  again = Rules.load(grants.readable("testdata/site.rules"))
  other = Rules.load(grants.readable("testdata/no_default.rules"))
  expect first.checksum() == again.checksum() and first.checksum() != other.checksum()
}

fn refusal(file: grants.Readable) -> Text {
  _ = Rules.load(file) catch e { return e.message }
  "loaded"
}

test "a faulty rules file is refused, with its line" {
  expect refusal(grants.readable("testdata/bad_rules/empty")) == "it has no rules"
  expect refusal(grants.readable("testdata/bad_rules/short"))
    == "line 1: expected CODE PLACE WEIGHT [MAX_MM]"
  expect refusal(grants.readable("testdata/bad_rules/long"))
    == "line 1: expected CODE PLACE WEIGHT [MAX_MM]"
  expect refusal(grants.readable("testdata/bad_rules/code"))
    == "line 2: the code must be 1 to 8 letters and digits, or *"
  expect refusal(grants.readable("testdata/bad_rules/place"))
    == "line 1: the place must be above, below or around"
  expect refusal(grants.readable("testdata/bad_rules/weight"))
    == "line 1: the weight must be from 0 to 1000"
  expect refusal(grants.readable("testdata/bad_rules/maximum"))
    == "line 1: the maximum must be from 0 to 2147483647"
  expect refusal(grants.readable("testdata/bad_rules/twice"))
    == "line 3: this code already has a rule"
}

fn site_gaps(rocks: [Text], shortfall: Length) -> List<Millimetres> {
  Rules.load(grants.readable("testdata/site.rules")).place(rocks, shortfall)
}

test "a piece's share goes above it, below it or around it" {
  expect site_gaps(["CLAY"], 101) == [101, 0]
  expect site_gaps(["SST"], 101) == [0, 101]
  expect site_gaps(["COAL"], 101) == [50, 51]
}

test "the loss is shared by weight, and none goes to rounding" {
  expect site_gaps(["SST", "GR", "coal", "CLAY"], 1000) == [0, 100, 300, 600, 0]
  expect site_gaps(["SST", "SST", "SST"], 100) == [0, 33, 33, 34]
  expect site_gaps(["COAL", "COAL"], 2_147_483_647).sum() == 2_147_483_647
}

test "loss beyond a rock's maximum, or with no weight to take it, is left unassigned" {
  expect site_gaps(["SH", "SST"], 900) == [0, 150, 300]
  expect site_gaps(["GR", "GR"], 900) == [0, 0, 0]
  expect site_gaps([], 900) == [0]
}

test "a rock with no rule is named" {
  rules = Rules.load(grants.readable("testdata/no_default.rules"))
  expect rules.place(["COAL", "SST"], 70) == [30, 30, 10]
  expect rules.place(["COAL", "LST"], 70) fails NoRule { piece: 1 }
  expect rules.place(["COAL\0X"], 70) fails NoRule { piece: 0 }
}

test "rules at the ends of their ranges never assign more than the shortfall" {
  rules = Rules.load(grants.readable("testdata/extreme.rules"))
  most = 2_147_483_647
  expect rules.place(["HEAVY"], most) == [1_073_741_823, 1_073_741_824]
  expect rules.place(List.filled(100_000, "HEAVY"), most).sum() == most
  expect rules.place(["NOTHING", "HEAVY"], 100) == [0, 25, 25]
  expect rules.place(["UP", "ROUND"], most) == [10, 5, 6]
}

test "a code is matched whole" {
  rules = Rules.load(grants.readable("testdata/extreme.rules"))
  expect rules.place(["abcdefg8"], 9) == [0, 9] and rules.place(["abcdefg"], 9) == [9, 0]
  expect rules.place([each("ABCDEFG9", "ABCDEF", "UPPER")], 9) fails NoRule { piece: 0 }
}

// testdata/site.rules, with the halves of each share that go above the piece.
table SiteRock | code: Str  | weight: Int | halves_above: Int | most: Int {
  coal         | "COAL"     | 6           | 1                 | 2_147_483_647
  clay         | "Clay"     | 3           | 2                 | 2_147_483_647
  shale        | "SH"       | 2           | 0                 | 150
  granite      | "GR"       | 0           | 0                 | 2_147_483_647
  unlisted     | "ABCDEF78" | 1           | 0                 | 2_147_483_647
}

test "the library agrees with a plain model" (rocks: List<SiteRock>, shortfall: Length) {
  total = rocks.sum(rock => rock.weight)
  var expected = List.filled(rocks.size + 1, 0)
  for i, rock in rocks {
    if rock.weight == 0 { continue }
    weight_before = rocks[..i].sum(earlier => earlier.weight)
    due = shortfall * (weight_before + rock.weight) / total - shortfall * weight_before / total
    share = min(due, rock.most)
    expected[i] += share * rock.halves_above / 2
    expected[i + 1] += share - share * rock.halves_above / 2
  }

  expect site_gaps(rocks.map(rock => "{rock.code}"), shortfall) == expected
}
