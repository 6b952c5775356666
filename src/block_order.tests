fn in_order(top: Millimetres, bottom: Millimetres) -> Order { :in_order(Span { top, bottom }) }

// Every run holds core.
fn judge_full_runs(depths: [Millimetres]) -> List<Order> {
  judge_runs(depths, List.filled(max(depths.size - 1, 0), true))
}

expect judge_full_runs([]).is_empty() and judge_full_runs([10]).is_empty()
expect judge_full_runs([10, 13, 16]) == [in_order(10, 13), in_order(13, 16)]

test "one mistyped block spoils only the two runs that it ends and begins" {
  expect judge_full_runs([7, 10, 130, 16, 19])
    == [in_order(7, 10), :out_of_order(:crosses(16)), :out_of_order(:not_deeper), in_order(16, 19)]
}

test "two swapped blocks spoil the three runs that touch them" {
  expect judge_full_runs([10, 16, 13, 19, 22]) == [
    :out_of_order(:crosses(13)),
    :out_of_order(:not_deeper),
    :out_of_order(:crosses(16)),
    in_order(19, 22),
  ]
}

test "a block that's logged twice spoils only the empty run between the two" {
  expect judge_runs([10, 13, 13, 16], [true, false, true])
    == [in_order(10, 13), :out_of_order(:not_deeper), in_order(13, 16)]
}

test "core between two blocks at one depth spoils every run with a block at that depth" {
  spoiled = Order.out_of_order(:doubtful(13))
  expect judge_full_runs([7, 10, 13, 13, 19, 22])
    == [in_order(7, 10), spoiled, spoiled, spoiled, in_order(19, 22)]

  // That includes a run with no core, and one that's elsewhere in the boxes.
  expect judge_runs([13, 13, 5, 4, 10, 13], [true, true, true, true, false])[4] == spoiled
}

test "two runs with the same depths are both refused" {
  expect judge_full_runs([10, 13, 10, 13])
    == [:out_of_order(:repeated), :out_of_order(:not_deeper), :out_of_order(:repeated)]
}

test "one shallow run spoils every deeper one before it, but none that follows" {
  expect judge_full_runs([1, 2, 100, 103, 106, 6, 9, 112, 115]) == [
    in_order(1, 2),
    :out_of_order(:crosses(6)),
    :out_of_order(:deeper_than(6)),
    :out_of_order(:deeper_than(6)),
    :out_of_order(:not_deeper),
    :out_of_order(:shallower_than(4)),
    :out_of_order(:crosses(100)),
    in_order(112, 115),
  ]
}

test "a run that fails another test conflicts with none" {
  expect judge_full_runs([100, 103, 6, 9, 9])[0] == in_order(100, 103)
  expect judge_runs([100, 103, 6, 9, 9], [true, true, true, false])[0]
    == :out_of_order(:deeper_than(3))
}

// With so few depths, blocks often tie.
type FewDepths = Int where 0 <= it <= 7

test "exactly the runs that README.md describes are in order" (
  first: FewDepths,
  rest: List<(Bool, FewDepths)>,
) {
  has_core = rest.map(run => run.0)
  var depths: List<Millimetres> = [first]
  for (_, bottom) in rest { depths.push(bottom) }

  passes = List.filled_by(rest.size, run => passes_other_tests(depths, has_core, run))
  for run, order in judge_runs(depths, has_core) {
    var is_in_order = passes[run]
    for other in 0..rest.size {
      if passes[other] and (other - run) * (depths[other] - depths[run]) < 0 { is_in_order = false }
    }

    expect (order is :in_order(_)) == is_in_order
  }
}

fn passes_other_tests(depths: [Millimetres], has_core: [Bool], run: Int) -> Bool {
  (top, bottom) = (depths[run], depths[run + 1])
  for other in 0..depths.size - 1 {
    if other != run and depths[other] == top and depths[other + 1] == bottom { return false }
    if has_core[other] and depths[other] == depths[other + 1] and [top, bottom].has(depths[other]) {
      return false
    }
  }

  top < bottom and not depths.any(depth => top < depth < bottom)
}
