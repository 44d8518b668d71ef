// What follows from the sketch and the measurements. Nothing here can see the real plan.
import ./bounds { Bounds }
import ./lengths { Limit, Positions, Span, is_house_sized, obeys, wall_thickness }
import ./sketch { Sketch, nook_takes_most, room_takes }
import ./tape { Reading }

// The suspects are the gaps that could still be the missing room.
pub data Findings { bounds: Bounds, suspects: List<Int> }

// Whether a tape laid in this house would give these readings.
pub spec fn honors(at: Positions, readings: [Reading]) -> Bool {
  every reading in readings {
    at[reading.run.span.to] - at[reading.run.span.from] - wall_thickness == reading.feet
  }
}

// Whether a house has a room's depth behind this wardrobe, and no more than a nook's elsewhere.
pub spec fn hides_room(at: Positions, sketch: Sketch, secret: Int) -> Bool {
  0 <= secret < sketch.gaps.size
    and sketch.gaps[secret].front == :wardrobe
    and every index, gap in sketch.gaps {
      depth = at[gap.depth().to] - at[gap.depth().from]
      if index == secret { depth >= room_takes } else { depth <= nook_takes_most }
    }
}

pub fn deduce(sketch: Sketch, readings: [Reading]) -> Findings {
  weigh_wardrobes(sketch, measured_bounds(sketch.limits(), readings))
}

fn measured_bounds(limits: [Limit], readings: [Reading]) -> Bounds {
  // As long as some house agrees with the readings, so does every house within the bounds.
  claim every real: Positions {
    if is_house_sized(real) and obeys(real, limits) and honors(real, readings) {
      result.admits(real) and every at: Positions {
        if result.admits(at) { obeys(at, limits) and honors(at, readings) }
      }
    }
  }

  lengths = readings.map(reading => reading.limit())
  Bounds().narrowed(limits).narrowed(lengths)
}

// Tries the room behind each wardrobe in turn, and keeps whatever any of those cases allows.
fn weigh_wardrobes(sketch: Sketch, measured: Bounds) -> Findings {
  claim result.bounds.is_within(measured)

  // No house that's still possible is ruled out.
  claim every at: Positions {
    every secret: Int {
      if is_house_sized(at) and measured.admits(at) and hides_room(at, sketch, secret) {
        result.bounds.admits(at) and result.suspects.has(secret)
      }
    }
  }

  var bounds = measured, suspects = List<Int>()
  for index, gap in sketch.gaps {
    invariant every at: Positions {
      every secret in 0..index {
        if is_house_sized(at) and measured.admits(at) and hides_room(at, sketch, secret) {
          bounds.admits(at) and suspects.has(secret)
        }
      }
    }

    if gap.front != :wardrobe { continue }
    supposed = suppose(measured, sketch, index) else continue
    bounds = if suspects.is_empty() { supposed } else { bounds.either(supposed) }
    suspects.push(index)
  }

  Findings { bounds, suspects }
}

// What would follow if the room were behind this wardrobe, or none if it can't be.
fn suppose(measured: Bounds, sketch: Sketch, wardrobe: Int) -> Bounds? {
  claim if result is some(bounds) { bounds.is_within(measured) }
  claim every at: Positions {
    if is_house_sized(at) and measured.admits(at) and hides_room(at, sketch, wardrobe) {
      result is some(bounds) and bounds.admits(at)
    }
  }

  depths =
    List.filled_by(sketch.gaps.size, gap => depth_limit(sketch.gaps[gap].depth(), gap == wardrobe))
  supposed = measured.narrowed(depths)
  if depths.all(limit => supposed.ensures(limit)) { supposed } else { none }
}

fn depth_limit(span: Span, is_secret: Bool) -> Limit {
  if is_secret { Limit { span, least: room_takes } } else { Limit { span, most: nook_takes_most } }
}

// What a tape would read across a span, if only one answer is possible.
pub fn Findings.known_inside(self, span: Span) -> Int? {
  claim every at: Positions {
    if @bounds.admits(at) and result is some(feet) { span.inside(at) == feet }
  }

  most = @bounds.most(span)
  if @bounds.least(span) == most { most - wall_thickness } else { none }
}

pub fn Findings.is_certain(self) -> Bool { @suspects.size == 1 }
