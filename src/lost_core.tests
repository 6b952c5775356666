// These tests call the real C library, in its sandbox.

test "the checksum tells one rules file from another" {
  first = Rules.load(grants.readable("testdata/site.rules"))
  again = Rules.load(grants.readable("testdata/site.rules"))
  other = Rules.load(grants.readable("testdata/no_default.rules"))
  expect first.checksum() == again.checksum() and first.checksum() != other.checksum()
}

fn refusal(file: grants.Readable) -> Text {
  _ = Rules.load(file) catch e { return e.message }
  "loaded"
}

test "a faulty rules file is refused, with its line" {
  expect refusal(grants.readable("testdata/bad_rules/empty")) == "it has no rules"
  expect refusal(grants.readable("testdata/bad_rules/short"))
    == "line 1: expected CODE PLACE WEIGHT [MAX_MM]"
  expect refusal(grants.readable("testdata/bad_rules/long"))
    == "line 1: expected CODE PLACE WEIGHT [MAX_MM]"
  expect refusal(grants.readable("testdata/bad_rules/code"))
    == "line 2: the code must be 1 to 8 letters and digits, or *"
  expect refusal(grants.readable("testdata/bad_rules/place"))
    == "line 1: the place must be above, below or around"
  expect refusal(grants.readable("testdata/bad_rules/weight"))
    == "line 1: the weight must be from 0 to 1000"
  expect refusal(grants.readable("testdata/bad_rules/maximum"))
    == "line 1: the maximum must be from 0 to 2147483647"
  expect refusal(grants.readable("testdata/bad_rules/twice"))
    == "line 3: this code already has a rule"
}
