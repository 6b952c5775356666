import ./hole { run_between }
import ./placement { Span }

const span = Span { top: 10_000, bottom: 11_000 }

const pieces: List<Piece> = [
  Piece { box: 4, position_mm: 0, length_mm: 300, rock: "SST" },
  Piece { box: 4, position_mm: 310, length_mm: 450, rock: "COAL" },
]

fn lines(rows: [Row]) -> List<Text> {
  var encoder = Encoder.new()
  _ = encoder.encode([])
  encoder.encode(rows).lines().map(line => "{line}")
}

fn run_lines(outcome: Outcome, flag: Flag? = none) -> List<Text> {
  lines(run_rows(run_between(span.top, span.bottom, pieces, number: 7), outcome, flag))
}

test "the header comes once" {
  var encoder = Encoder.new()
  expect encoder.encode([])
    == "run,kind,box,position_mm,rock,measured_mm,top_mm,bottom_mm,length_mm,expansion_mm,problem\n"
  expect encoder.encode([]) == ""
}

test "lost core has rows of its own" {
  expect run_lines(:corrected(Placement.stack(span, [300, 450], [0, 50]))) == [
    "7,piece,4,0,SST,300,10000,10300,300,0,",
    "7,lost,,,,,10300,10350,50,,",
    "7,piece,4,310,COAL,450,10350,10800,450,0,",
    "7,lost,,,,,10800,11000,200,,",
  ]
}

test "every row of a flagged run has the flag, and the depths that it would have had" {
  outcome = Outcome.corrected(Placement.stack(span, [300, 450], [20, 50]))
  flag = each(Flag.all)
  expect run_lines(outcome, flag) == run_lines(outcome).map(line => "{line}{flag.name}")
}

test "what a piece loses in shrinking is its expansion" {
  expect run_lines(:corrected(Placement.squeeze(Span { top: 10_000, bottom: 10_500 }, [300, 450])))
    == ["7,piece,4,0,SST,300,10000,10200,200,100,", "7,piece,4,310,COAL,450,10200,10500,300,150,"]
}

test "an uncorrected piece has no depths" {
  expect run_lines(:uncorrected(:library_failed)) == [
    "7,uncorrected,4,0,SST,300,,,,,library_failed",
    "7,uncorrected,4,310,COAL,450,,,,,library_failed",
  ]
  expect lines(stray_rows(pieces[..1])) == [",uncorrected,4,0,SST,300,,,,,outside_blocks"]
}

test "a rock code can't run as a formula" {
  expect lines(stray_rows([Piece { ..pieces[0], rock: "=A1" }]))[0].contains("'=A1")
}
