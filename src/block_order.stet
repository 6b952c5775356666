// Decides which runs have their blocks in order. Run i lies between blocks i and i + 1.
import ./placement { Millimetres, Span }

pub type Order = in_order(Span) | out_of_order(Disorder)

pub type Disorder =
  | doubtful(Millimetres)  // One of its blocks has this depth, and some run with core has it twice.
  | not_deeper             // The bottom block is no deeper than the top one.
  | crosses(Millimetres)   // A block elsewhere in the hole has this depth, which is inside the run.
  | repeated               // Another run has the same two depths.

// Takes the depths on a hole's blocks, as they lie in the boxes, and whether each run holds any
// piece. Judges each run.
pub fn judge_runs(depths: [Millimetres], has_core: [Bool]) -> List<Order> {
  proved require has_core.size == max(depths.size - 1, 0)
  claim result.size == max(depths.size - 1, 0)
  claim every run, order in result {
    if order is :in_order(span) { span.top == depths[run] and span.bottom == depths[run + 1] }
  }

  // No block of the hole is inside a run that will be corrected.
  claim every order in result {
    if order is :in_order(span) {
      every depth in depths { not span.top < depth < span.bottom }
    }
  }

  // No depth belongs to two runs that will be corrected.
  claim every j in 0..result.size {
    every i in 0..j {
      if result[i] is :in_order(a) and result[j] is :in_order(b) {
        a.bottom <= b.top or b.bottom <= a.top
      }
    }
  }

  // If the blocks only ever get deeper, no run is refused.
  claim if is_rising(depths) {
    every order in result { order is :in_order(_) }
  }

  // A run is refused only for a fault that it really has.
  claim every run, order in result {
    if order is :out_of_order(why) { has_disorder(depths, has_core, run, why) }
  }

  // If two runs have the same depths, neither is corrected.
  claim every run, order in result {
    if order is :in_order(_) { not is_repeated(depths, run) }
  }

  // If core lies between two blocks at one depth, no run with a block at that depth is corrected.
  claim every order in result {
    if order is :in_order(span) {
      not is_doubtful(depths, has_core, span.top) and not is_doubtful(depths, has_core, span.bottom)
    }
  }

  sorted = depths.sorted()
  repeated = repeated_runs(depths)
  doubtful = doubtful_depths(depths, has_core)
  List.filled_by(has_core.size, run => {
    judge(depths[run], depths[run + 1], sorted, repeated, doubtful)
  })
}

pub spec fn has_disorder(depths: [Millimetres], has_core: [Bool], run: Int, why: Disorder) -> Bool {
  require 0 <= run < depths.size - 1

  (top, bottom) = (depths[run], depths[run + 1])
  match why {
    :doubtful(depth) => (depth == top or depth == bottom) and is_doubtful(depths, has_core, depth)
    :not_deeper => bottom <= top
    :crosses(depth) => depths.has(depth) and top < depth < bottom
    :repeated => is_repeated(depths, run)
  }
}

pub spec fn is_doubtful(depths: [Millimetres], has_core: [Bool], depth: Int) -> Bool {
  any run in 0..min(has_core.size, depths.size - 1) {
    has_core[run] and depths[run] == depth and depths[run + 1] == depth
  }
}

pub spec fn is_repeated(depths: [Millimetres], run: Int) -> Bool {
  require 0 <= run < depths.size - 1

  any other in 0..depths.size - 1 {
    other != run and depths[other] == depths[run] and depths[other + 1] == depths[run + 1]
  }
}

pub spec fn is_rising(depths: [Millimetres]) -> Bool {
  every j in 0..depths.size {
    every i in 0..j { depths[i] < depths[j] }
  }
}

fn judge(
  top: Millimetres,
  bottom: Millimetres,
  sorted: [Millimetres],
  repeated: Set<(Millimetres, Millimetres)>,
  doubtful: Set<Millimetres>,
) -> Order {
  if doubtful.has(top) { return :out_of_order(:doubtful(top)) }
  if doubtful.has(bottom) { return :out_of_order(:doubtful(bottom)) }
  if bottom <= top { return :out_of_order(:not_deeper) }
  if sorted.get(sorted.partition_point(depth => depth <= top)) is some(next) and next < bottom {
    return :out_of_order(:crosses(next))
  }

  if repeated.has((top, bottom)) {
    :out_of_order(:repeated)
  } else {
    :in_order(Span { top, bottom })
  }
}

// Returns each depth that's on both blocks of a run with core. One of the two is mistyped, and the
// logs can't tell which. With no core between them, they're just one block that was logged twice.
fn doubtful_depths(depths: [Millimetres], has_core: [Bool]) -> Set<Millimetres> {
  proved require has_core.size == max(depths.size - 1, 0)
  claim every depth: Millimetres { result.has(depth) == is_doubtful(depths, has_core, depth) }

  var doubtful = Set<Millimetres>()
  for run in 0..has_core.size {
    if has_core[run] and depths[run] == depths[run + 1] { doubtful.add(depths[run]) }
  }

  doubtful
}

// Returns the top and bottom depths that more than one run has.
fn repeated_runs(depths: [Millimetres]) -> Set<(Millimetres, Millimetres)> {
  claim every j in 1..depths.size {
    every i in 1..j {
      if depths[i - 1] == depths[j - 1] and depths[i] == depths[j] {
        result.has((depths[j - 1], depths[j]))
      }
    }
  }

  claim every at in 1..depths.size {
    if result.has((depths[at - 1], depths[at])) { is_repeated(depths, at - 1) }
  }

  claim if is_rising(depths) { result.is_empty() }

  var seen = Set<(Millimetres, Millimetres)>(), repeated = Set<(Millimetres, Millimetres)>()
  for at in 1..depths.size {
    invariant if is_rising(depths) {
      repeated.is_empty() and every ends in seen { ends.1 <= depths[at - 1] }
    }

    invariant every ends in seen {
      any i in 1..at { ends == (depths[i - 1], depths[i]) }
    }

    invariant every i in 1..depths.size {
      if repeated.has((depths[i - 1], depths[i])) { is_repeated(depths, i - 1) }
    }

    ends = (depths[at - 1], depths[at])
    if seen.has(ends) { repeated.add(ends) } else { seen.add(ends) }
  }

  repeated
}
