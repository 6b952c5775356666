fn in_order(top: Millimetres, bottom: Millimetres) -> Order { :in_order(Span { top, bottom }) }

expect judge_runs([]).is_empty() and judge_runs([10]).is_empty()
expect judge_runs([10, 13, 16]) == [in_order(10, 13), in_order(13, 16)]

test "one mistyped block spoils only the two runs that it ends and begins" {
  expect judge_runs([7, 10, 130, 16, 19])
    == [in_order(7, 10), :out_of_order(:crosses(16)), :out_of_order(:not_deeper), in_order(16, 19)]
}

test "two swapped blocks spoil the three runs that touch them" {
  expect judge_runs([10, 16, 13, 19, 22]) == [
    :out_of_order(:crosses(13)),
    :out_of_order(:not_deeper),
    :out_of_order(:crosses(16)),
    in_order(19, 22),
  ]
}

test "two blocks at one depth spoil only the run between them" {
  expect judge_runs([10, 13, 13, 16])
    == [in_order(10, 13), :out_of_order(:not_deeper), in_order(13, 16)]
}

test "two runs with the same depths are both refused" {
  expect judge_runs([10, 13, 10, 13])
    == [:out_of_order(:repeated), :out_of_order(:not_deeper), :out_of_order(:repeated)]
}

// With so few depths, blocks often tie.
type FewDepths = Int where 0 <= it <= 7

test "exactly the runs that NOTES.md describes are in order" (few: List<FewDepths>) {
  depths: List<Millimetres> = few.map(depth => depth)
  for run, order in judge_runs(depths) {
    (top, bottom) = (depths[run], depths[run + 1])
    var is_sound = top < bottom and not depths.any(depth => top < depth < bottom)
    for other in 0..depths.size - 1 {
      if other != run and depths[other] == top and depths[other + 1] == bottom { is_sound = false }
    }

    expect (order is :in_order(_)) == is_sound
  }
}
