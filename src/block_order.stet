// Decides which runs have their blocks in order. Run i lies between blocks i and i + 1.
import ./placement { Millimetres, Span }

pub type Order = in_order(Span) | out_of_order(Disorder)

pub type Disorder =
  | not_deeper            // The bottom block is no deeper than the top one.
  | crosses(Millimetres)  // A block elsewhere in the hole has this depth, which is inside the run.
  | repeated              // Another run has the same two depths.

// Takes the depths on a hole's blocks, as they lie in the boxes, and judges each run.
pub fn judge_runs(depths: [Millimetres]) -> List<Order> {
  claim result.size == max(depths.size - 1, 0)
  claim every run, order in result {
    if order is :in_order(span) { span.top == depths[run] and span.bottom == depths[run + 1] }
  }

  // No block of the hole is inside a run that will be corrected.
  claim every order in result {
    if order is :in_order(span) {
      every depth in depths { not span.top < depth < span.bottom }
    }
  }

  // No depth belongs to two runs that will be corrected.
  claim every j in 0..result.size {
    every i in 0..j {
      if result[i] is :in_order(a) and result[j] is :in_order(b) {
        a.bottom <= b.top or b.bottom <= a.top
      }
    }
  }

  // If the blocks only ever get deeper, no run is refused.
  claim if is_rising(depths) {
    every order in result { order is :in_order(_) }
  }

  // A run is refused only for a fault that it really has.
  claim every run, order in result {
    if order is :out_of_order(why) { has_disorder(depths, run, why) }
  }

  // If two runs have the same depths, neither is corrected.
  claim every run, order in result {
    if order is :in_order(_) { not has_disorder(depths, run, :repeated) }
  }

  sorted = depths.sorted()
  repeated = repeated_runs(depths)
  List.filled_by(max(depths.size - 1, 0), run => {
    judge(depths[run], depths[run + 1], sorted, repeated.has((depths[run], depths[run + 1])))
  })
}

pub spec fn has_disorder(depths: [Millimetres], run: Int, why: Disorder) -> Bool {
  require 0 <= run < depths.size - 1

  (top, bottom) = (depths[run], depths[run + 1])
  match why {
    :not_deeper => bottom <= top
    :crosses(depth) => depths.has(depth) and top < depth < bottom
    :repeated => any other in 0..depths.size - 1 {
      other != run and depths[other] == top and depths[other + 1] == bottom
    }
  }
}

pub spec fn is_rising(depths: [Millimetres]) -> Bool {
  every j in 0..depths.size {
    every i in 0..j { depths[i] < depths[j] }
  }
}

fn judge(top: Millimetres, bottom: Millimetres, sorted: [Millimetres], is_repeated: Bool) -> Order {
  if bottom <= top { return :out_of_order(:not_deeper) }
  if sorted.get(sorted.partition_point(depth => depth <= top)) is some(next) and next < bottom {
    return :out_of_order(:crosses(next))
  }

  if is_repeated { :out_of_order(:repeated) } else { :in_order(Span { top, bottom }) }
}

// Returns the top and bottom depths that more than one run has.
fn repeated_runs(depths: [Millimetres]) -> Set<(Millimetres, Millimetres)> {
  claim every j in 1..depths.size {
    every i in 1..j {
      if depths[i - 1] == depths[j - 1] and depths[i] == depths[j] {
        result.has((depths[j - 1], depths[j]))
      }
    }
  }

  claim every at in 1..depths.size {
    if result.has((depths[at - 1], depths[at])) { has_disorder(depths, at - 1, :repeated) }
  }

  claim if is_rising(depths) { result.is_empty() }

  var seen = Set<(Millimetres, Millimetres)>(), repeated = Set<(Millimetres, Millimetres)>()
  for at in 1..depths.size {
    invariant if is_rising(depths) {
      repeated.is_empty() and every ends in seen { ends.1 <= depths[at - 1] }
    }

    invariant every ends in seen {
      any i in 1..at { ends == (depths[i - 1], depths[i]) }
    }

    invariant every i in 1..depths.size {
      if repeated.has((depths[i - 1], depths[i])) { has_disorder(depths, i - 1, :repeated) }
    }

    ends = (depths[at - 1], depths[at])
    if seen.has(ends) { repeated.add(ends) } else { seen.add(ends) }
  }

  repeated
}
