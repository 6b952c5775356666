// Decides which runs have their blocks in order. Run i lies between blocks i and i + 1.
import ./placement { Span }
import ./units { Millimetres }

pub type Order = in_order(Span) | out_of_order(Disorder)

// The last two name another run by its number, which is its index plus 1.
pub type Disorder =
  | doubtful(Millimetres)  // One of its blocks has this depth, and a run with core has it on both.
  | not_deeper             // The bottom block is no deeper than the top one.
  | crosses(Millimetres)   // A block elsewhere in the hole has this depth, which is inside the run.
  | repeated               // Another run has the same two depths.
  | shallower_than(Int)    // That run is earlier in the boxes, but deeper.
  | deeper_than(Int)       // That run is later in the boxes, but shallower.

// Takes the depths on a hole's blocks, as they lie in the boxes, and whether each run holds any
// piece. Judges each run.
pub fn judge_runs(depths: [Millimetres], has_core: [Bool]) -> List<Order> {
  proved require has_core.size == max(depths.size - 1, 0)
  claim result.size == max(depths.size - 1, 0)
  claim every run, order in result {
    if order is :in_order(span) { span.top == depths[run] and span.bottom == depths[run + 1] }
  }

  // A run that will be corrected has no fault, and conflicts with no run that passes the other
  // tests.
  claim every run, order in result {
    if order is :in_order(_) { is_sound(depths, has_core, run) }
  }

  // The runs that will be corrected go down the hole, so no depth belongs to two of them.
  claim every j in 0..result.size {
    every i in 0..j {
      if result[i] is :in_order(a) and result[j] is :in_order(b) { a.bottom <= b.top }
    }
  }

  // If the blocks only ever get deeper, no run is refused.
  claim if is_rising(depths) {
    every order in result { order is :in_order(_) }
  }

  // A run is refused only for a fault that it really has.
  claim every run, order in result {
    if order is :out_of_order(why) { has_disorder(depths, has_core, run, why) }
  }

  refuse_conflicts(judge_each(depths, has_core))
}

pub spec fn is_sound(depths: [Millimetres], has_core: [Bool], run: Int) -> Bool {
  is_candidate(depths, has_core, run) and every other in 0..depths.size - 1 {
    not is_conflict(depths, has_core, other, run) and not is_conflict(depths, has_core, run, other)
  }
}

// Whether there's such a run, and it passes every test but the one for conflicts.
pub spec fn is_candidate(depths: [Millimetres], has_core: [Bool], run: Int) -> Bool {
  0 <= run < depths.size - 1
    and depths[run] < depths[run + 1]
    and (every depth in depths { not depths[run] < depth < depths[run + 1] })
    and not is_repeated(depths, run)
    and not is_doubtful(depths, has_core, depths[run])
    and not is_doubtful(depths, has_core, depths[run + 1])
}

pub spec fn is_conflict(depths: [Millimetres], has_core: [Bool], earlier: Int, later: Int) -> Bool {
  is_candidate(depths, has_core, earlier)
    and is_candidate(depths, has_core, later)
    and earlier < later
    and depths[later] < depths[earlier]
}

pub spec fn has_disorder(depths: [Millimetres], has_core: [Bool], run: Int, why: Disorder) -> Bool {
  require 0 <= run < depths.size - 1

  (top, bottom) = (depths[run], depths[run + 1])
  match why {
    :doubtful(depth) => (depth == top or depth == bottom) and is_doubtful(depths, has_core, depth)
    :not_deeper => bottom <= top
    :crosses(depth) => depths.has(depth) and top < depth < bottom
    :repeated => is_repeated(depths, run)
    :shallower_than(number) => is_conflict(depths, has_core, number - 1, run)
    :deeper_than(number) => is_conflict(depths, has_core, run, number - 1)
  }
}

pub spec fn is_doubtful(depths: [Millimetres], has_core: [Bool], depth: Int) -> Bool {
  any run in 0..min(has_core.size, depths.size - 1) {
    has_core[run] and depths[run] == depth and depths[run + 1] == depth
  }
}

pub spec fn is_repeated(depths: [Millimetres], run: Int) -> Bool {
  require 0 <= run < depths.size - 1

  any other in 0..depths.size - 1 {
    other != run and depths[other] == depths[run] and depths[other + 1] == depths[run + 1]
  }
}

pub spec fn is_rising(depths: [Millimetres]) -> Bool {
  every j in 0..depths.size {
    every i in 0..j { depths[i] < depths[j] }
  }
}

// Puts each run to every test but the one for conflicts.
fn judge_each(depths: [Millimetres], has_core: [Bool]) -> List<Order> {
  proved require has_core.size == max(depths.size - 1, 0)
  claim result.size == has_core.size
  claim every run, order in result {
    (order is :in_order(_)) == is_candidate(depths, has_core, run)
  }

  claim every run, order in result {
    match order {
      :in_order(span) => span.top == depths[run] and span.bottom == depths[run + 1]
      :out_of_order(why) => has_disorder(depths, has_core, run, why)
    }
  }

  sorted = depths.sorted()
  repeated = repeated_runs(depths)
  doubtful = doubtful_depths(depths, has_core)
  List.filled_by(has_core.size, run => {
    judge(depths[run], depths[run + 1], sorted, repeated, doubtful)
  })
}

// If one run is later than another and shallower, the logs can't tell which is wrong, so both are
// refused. A run has such a conflict just if it has one with the deepest run before it, or with the
// shallowest after it.
fn refuse_conflicts(orders: [Order]) -> List<Order> {
  claim is_judged_from(orders, result)
  claim every later in 0..orders.size {
    every earlier in 0..later {
      if goes_up(orders, earlier, later) {
        result[earlier] is :out_of_order(_) and result[later] is :out_of_order(_)
      }
    }
  }

  var judged = copy orders
  var deepest: (Int, Millimetres)? = none
  for run, order in orders {
    invariant if deepest is some((other, top)) { other < run and has_top(orders, other, top) }
    invariant every i in 0..run {
      if orders[i] is :in_order(passed) { deepest is some((_, top)) and passed.top <= top }
    }

    :in_order(span) = order else continue
    if deepest is some((other, top)) and span.top < top {
      judged[run] = :out_of_order(:shallower_than(other + 1))
    } else {
      deepest = (run, span.top)
    }
  }

  var shallowest: (Int, Millimetres)? = none
  for run, order in reverse orders {
    invariant if shallowest is some((other, top)) { other >= run and has_top(orders, other, top) }
    invariant every i in run..orders.size {
      if orders[i] is :in_order(passed) { shallowest is some((_, top)) and passed.top >= top }
    }

    invariant every later in 0..orders.size {
      every earlier in 0..later {
        if goes_up(orders, earlier, later) {
          judged[later] is :out_of_order(_)
            and (earlier < run or judged[earlier] is :out_of_order(_))
        }
      }
    }

    :in_order(span) = order else continue
    if shallowest is some((other, top)) and span.top > top {
      judged[run] = :out_of_order(:deeper_than(other + 1))
    } else {
      shallowest = (run, span.top)
    }
  }

  judged
}

spec fn goes_up(orders: [Order], earlier: Int, later: Int) -> Bool {
  0 <= earlier < later < orders.size
    and orders[earlier] is :in_order(a)
    and orders[later] is :in_order(b)
    and b.top < a.top
}

spec fn has_top(orders: [Order], run: Int, top: Int) -> Bool {
  0 <= run < orders.size and orders[run] is :in_order(span) and span.top == top
}

// Each run is as it was, or is refused for a conflict with the run that it names.
spec fn is_judged_from(orders: [Order], judged: [Order]) -> Bool {
  judged.size == orders.size and every run, order in judged {
    order == orders[run]
      or (order is :out_of_order(:shallower_than(number)) and goes_up(orders, number - 1, run))
      or (order is :out_of_order(:deeper_than(number)) and goes_up(orders, run, number - 1))
  }
}

fn judge(
  top: Millimetres,
  bottom: Millimetres,
  sorted: [Millimetres],
  repeated: Set<(Millimetres, Millimetres)>,
  doubtful: Set<Millimetres>,
) -> Order {
  if doubtful.has(top) { return :out_of_order(:doubtful(top)) }
  if doubtful.has(bottom) { return :out_of_order(:doubtful(bottom)) }
  if bottom <= top { return :out_of_order(:not_deeper) }
  if sorted.get(sorted.partition_point(depth => depth <= top)) is some(next) and next < bottom {
    return :out_of_order(:crosses(next))
  }

  if repeated.has((top, bottom)) {
    :out_of_order(:repeated)
  } else {
    :in_order(Span { top, bottom })
  }
}

// Returns each depth that's on both blocks of a run with core. One of the two is mistyped, and the
// logs can't tell which. With no core between them, they're just one block that was logged twice.
fn doubtful_depths(depths: [Millimetres], has_core: [Bool]) -> Set<Millimetres> {
  proved require has_core.size == max(depths.size - 1, 0)
  claim every depth: Millimetres { result.has(depth) == is_doubtful(depths, has_core, depth) }

  var doubtful = Set<Millimetres>()
  for run in 0..has_core.size {
    if has_core[run] and depths[run] == depths[run + 1] { doubtful.add(depths[run]) }
  }

  doubtful
}

// Returns the top and bottom depths that more than one run has.
fn repeated_runs(depths: [Millimetres]) -> Set<(Millimetres, Millimetres)> {
  claim every j in 1..depths.size {
    every i in 1..j {
      if depths[i - 1] == depths[j - 1] and depths[i] == depths[j] {
        result.has((depths[j - 1], depths[j]))
      }
    }
  }

  claim every at in 1..depths.size {
    if result.has((depths[at - 1], depths[at])) { is_repeated(depths, at - 1) }
  }

  claim if is_rising(depths) { result.is_empty() }

  var seen = Set<(Millimetres, Millimetres)>(), repeated = Set<(Millimetres, Millimetres)>()
  for at in 1..depths.size {
    invariant if is_rising(depths) {
      repeated.is_empty() and every ends in seen { ends.1 <= depths[at - 1] }
    }

    invariant every ends in seen {
      any i in 1..at { ends == (depths[i - 1], depths[i]) }
    }

    invariant every i in 1..depths.size {
      if repeated.has((depths[i - 1], depths[i])) { is_repeated(depths, i - 1) }
    }

    ends = (depths[at - 1], depths[at])
    if seen.has(ends) { repeated.add(ends) } else { seen.add(ends) }
  }

  repeated
}
