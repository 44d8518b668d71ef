// All that follows from some limits: how short and how long each span could be.
import ./lengths { Limit, Mark, Positions, Span, far, is_house_sized, mark_count, obeys }

pub type Table = List<Positions> where it.size == mark_count

// Mark b is at most reach[a][b] feet beyond mark a.
pub type Bounds { reach: Table }
  claim every a: Mark { @reach[a][a] == 0 }
  claim every a: Mark {
    every b: Mark { @reach[a][b] <= far }
  }
  // No detour gives a tighter bound, which is why some house always fits.
  claim every a: Mark {
    every b: Mark {
      every c: Mark { @reach[a][c] <= @reach[a][b] + @reach[b][c] }
    }
  }

pub fn Bounds.most(self, span: Span) -> Int { @reach[span.from][span.to] }

pub fn Bounds.least(self, span: Span) -> Int { -@reach[span.to][span.from] }

// Whether every house within these bounds keeps the limit.
pub fn Bounds.ensures(self, limit: Limit) -> Bool {
  limit.least <= @least(limit.span) and @most(limit.span) <= limit.most
}

pub spec fn Bounds.admits(self, at: Positions) -> Bool {
  every a: Mark {
    every b: Mark { at[b] - at[a] <= @reach[a][b] }
  }
}

pub spec fn Bounds.is_within(self, other: Bounds) -> Bool {
  every a: Mark {
    every b: Mark { @reach[a][b] <= other.reach[a][b] }
  }
}

// The bounds when nothing is known.
pub fn Bounds.new() -> Bounds {
  claim every at: Positions {
    if is_house_sized(at) { result.admits(at) }
  }

  Bounds {
    reach: List.filled_by(mark_count, a => List.filled_by(mark_count, b => if a == b {
      0
    } else {
      far
    })),
  }
}

fn Bounds.cap(edit self, from: Mark, to: Mark, most: Int) {
  proved require most + @reach[to][from] >= 0
  claim @is_within(old self) and @reach[from][to] <= most
  claim every at: Positions {
    if (old self).admits(at) and at[to] - at[from] <= most { @admits(at) }
  }

  if @reach[from][to] <= most { return }
  onward = @reach[to]
  @reach = @reach.map(row => {
    // If this is no shortcut to `to`, it's none to anywhere beyond.
    shortcut = row[from] + most
    if shortcut >= row[to] { return row }
    List.filled_by(mark_count, b => min(row[b], shortcut + onward[b]))
  })
}

// Takes in a limit. If it contradicts what's known, the span comes as close to it as it can.
pub fn Bounds.narrow(edit self, limit: Limit) {
  claim @is_within(old self)
  claim every at: Positions {
    if (old self).admits(at) and limit.holds(at) { @admits(at) and @ensures(limit) }
  }

  span = limit.span
  @cap(span.from, span.to, max(limit.most, @least(span)))
  @cap(span.to, span.from, -min(limit.least, @most(span)))
}

pub fn Bounds.narrowed(self, limits: [Limit]) -> Bounds {
  claim result.is_within(self)
  claim every at: Positions {
    if @admits(at) and obeys(at, limits) {
      result.admits(at) and every limit in limits { result.ensures(limit) }
    }
  }

  var bounds = self
  for limit in limits { bounds.narrow(limit) }
  bounds
}

// Like `narrowed`, but it's none if no house within the bounds keeps all the limits.
pub fn Bounds.keeping(self, limits: [Limit]) -> Bounds? {
  claim if result is some(bounds) { bounds.is_within(self) }
  claim every at: Positions {
    (result is some(bounds) and bounds.admits(at)) == (@admits(at) and obeys(at, limits))
  }

  narrowed = @narrowed(limits)
  if limits.all(limit => narrowed.ensures(limit)) { narrowed } else { none }
}

// For each mark, the house in which every span that starts there is as long as it could be.
pub fn Bounds.extremes(self) -> read Table {
  claim every at in result { @admits(at) }
  claim every span: Span {
    result[span.from][span.to] - result[span.from][span.from] == @most(span)
  }

  @reach
}

// One house that's within the bounds.
pub fn Bounds.example(self) -> Positions {
  claim @admits(result)

  @reach[0]
}

// Bounds that allow whatever either of two others allows.
pub fn Bounds.either(self, other: Bounds) -> Bounds {
  claim @is_within(result) and other.is_within(result)
  claim every at: Positions {
    if @admits(at) or other.admits(at) { result.admits(at) }
  }

  claim every span: Span { result.most(span) == max(@most(span), other.most(span)) }
  claim every outer: Bounds {
    if @is_within(outer) and other.is_within(outer) { result.is_within(outer) }
  }

  Bounds {
    reach: List.filled_by(
      mark_count,
      a => List.filled_by(mark_count, b => max(@reach[a][b], other.reach[a][b])),
    ),
  }
}
