// Ways to get from one wall to another, by adding and subtracting spans.
import ./lengths { Span, mark_count }

// A span that a route may take, in either direction.
pub data Leg<T> { span: Span, cost: Size, source: T }

// A step is forward if it goes east or south.
pub data Step<T> { source: T, is_forward: Bool }

data Route<T> { cost: Int, steps: List<Step<T>> }

pub fn cheapest_route<T: Copy>(legs: [Leg<T>], across: Span) -> List<Step<T>>? {
  var best: List<Route<T>?> = List.filled_by(mark_count, _ => none)
  best[across.from] = Route { cost: 0, steps: [] }
  var has_improved = true
  while has_improved {
    has_improved = false
    for leg in legs {
      for is_forward in [true, false] {
        if extend(edit best, leg, is_forward) { has_improved = true }
      }
    }
  }

  best[across.to]?.steps
}

// Returns true if following the leg gives a cheaper route to its far end.
fn extend<T: Copy>(edit best: List<Route<T>?>, leg: Leg<T>, is_forward: Bool) -> Bool {
  from leg

  (near, far) = if is_forward { (leg.span.from, leg.span.to) } else { (leg.span.to, leg.span.from) }

  so_far = best[near] else return false
  cost = so_far.cost + leg.cost
  if best[far] is some(known) and known.cost <= cost { return false }
  best[far] = Route { cost, steps: so_far.steps + [Step { source: leg.source, is_forward }] }
  true
}
