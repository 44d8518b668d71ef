// A sliver is a gap of 1 or 2 ft, which is too deep for a plain wall and too shallow for a nook. No
// house has one. That's a hole in a range, which a limit can't say, so it's taken case by case.
import ./bounds { Bounds }
import ./lengths { Limit, Positions, Span }
import ./sketch { Gap, feet_in, nook_takes_least }

pub spec fn has_no_sliver(at: Positions, gaps: [Gap]) -> Bool {
  every gap in gaps {
    feet_in(gap.depth(), at) != 1 and feet_in(gap.depth(), at) != 2
  }
}

// Whether each bound is met by a house that has no sliver.
pub spec fn is_tight(bounds: Bounds, gaps: [Gap]) -> Bool {
  every span: Span {
    any at: Positions {
      bounds.admits(at) and has_no_sliver(at, gaps) and feet_in(span, at) == bounds.most(span)
    }
  }
}

// The tightest bounds round those houses that have no sliver, or none if they all have one.
pub fn without_slivers(bounds: Bounds, gaps: [Gap]) -> Bounds? {
  claim every at: Positions {
    if bounds.admits(at) and has_no_sliver(at, gaps) { result is some(left) and left.admits(at) }
  }

  claim if result is some(left) { left.is_within(bounds) and is_tight(left, gaps) }

  // Most slivers make no difference to any bound, so only those in an extreme house are looked at.
  gap = gaps.first_where(gap => bounds.extremes().any(at => is_sliver(gap, at))) else return bounds
  closed = in_case(Limit { span: gap.depth(), most: 0 }, bounds, gaps)
  open = in_case(Limit { span: gap.depth(), least: nook_takes_least }, bounds, gaps)
  prove every at: Positions {
    if bounds.admits(at) and has_no_sliver(at, gaps) {
      (closed is some(one) and one.admits(at)) or (open is some(other) and other.admits(at))
    }
  }

  if closed is some(one) and open is some(other) { return one.either(other) }
  if closed is none { open } else { closed }
}

fn is_sliver(gap: Gap, at: Positions) -> Bool { 0 < gap.depth().length(at) < nook_takes_least }

fn in_case(limit: Limit, bounds: Bounds, gaps: [Gap]) -> Bounds? {
  claim every at: Positions {
    if bounds.admits(at) and limit.holds(at) and has_no_sliver(at, gaps) {
      result is some(left) and left.admits(at)
    }
  }

  claim if result is some(left) { left.is_within(bounds) and is_tight(left, gaps) }

  without_slivers(try bounds.keeping([limit]), gaps)
}
