// What follows from the sketch and the measurements. Nothing here can see the real plan.
import ./bounds { Bounds }
import ./lengths { Limit, Positions, Span, is_house_sized, obeys, wall_thickness }
import ./sketch { Gap, Sketch, feet_in, nook_takes_most, room_takes }
import ./slivers { has_no_sliver, is_tight, without_slivers }
import ./tape { Reading }

// The suspects are the gaps that could still be the missing room.
pub data Findings { bounds: Bounds, suspects: List<Int> }

// Whether a tape laid in this house would give these readings.
pub spec fn honors(at: Positions, readings: [Reading]) -> Bool {
  every reading in readings {
    at[reading.run.span.to] - at[reading.run.span.from] - wall_thickness == reading.feet
  }
}

// Whether a house has a room's depth behind this wardrobe, and a nook or nothing in each other gap.
pub spec fn hides_room(at: Positions, sketch: Sketch, secret: Int) -> Bool {
  0 <= secret < sketch.gaps.size
    and sketch.gaps[secret].front == :wardrobe
    and every index, gap in sketch.gaps {
      depth = at[gap.depth().to] - at[gap.depth().from]
      if index == secret { depth >= 9 } else { depth == 0 or 3 <= depth <= 5 }
    }
}

// Whether this could be the real house and its secret, for all that the player knows.
pub spec fn is_possible(at: Positions, secret: Int, sketch: Sketch, readings: [Reading]) -> Bool {
  sketch.fits(at) and honors(at, readings) and hides_room(at, sketch, secret)
}

// Whether findings rule out no house that's possible.
pub spec fn Findings.is_sound(self, sketch: Sketch, readings: [Reading]) -> Bool {
  every at: Positions {
    every secret: Int {
      if is_possible(at, secret, sketch, readings) { @suspects.has(secret) and @bounds.admits(at) }
    }
  }
}

// Whether they rule out all that they can: each suspect hides the room in some possible house, and
// each bound is met in one. A span's least is the most of the span that runs the other way.
pub spec fn Findings.is_complete(self, sketch: Sketch, readings: [Reading]) -> Bool {
  every secret in @suspects {
    any at: Positions { is_possible(at, secret, sketch, readings) }
  }
    and every span: Span {
      any at: Positions {
        any secret: Int {
          is_possible(at, secret, sketch, readings) and feet_in(span, at) == @bounds.most(span)
        }
      }
    }
}

// The notebook never gives a depth that no gap could have, as in "2–5 ft".
pub proof fn gives_real_depths(found: Findings, sketch: Sketch, readings: [Reading], gap: Gap) {
  require found.is_complete(sketch, readings) and sketch.gaps.has(gap)
  claim is_real_depth(found.bounds.least(gap.depth()))
    and is_real_depth(found.bounds.most(gap.depth()))

  backward = Span { from: gap.depth().to, to: gap.depth().from }
  prove is_real_depth(-found.bounds.most(backward))
}

spec fn is_real_depth(feet: Int) -> Bool { feet == 0 or 3 <= feet <= 5 or feet >= 9 }

// No suspect is listed twice, so the page can count them.
pub spec fn are_in_order(suspects: [Int]) -> Bool {
  every later in 0..suspects.size {
    every earlier in 0..later { suspects[earlier] < suspects[later] }
  }
}

pub fn deduce(sketch: Sketch, readings: [Reading]) -> Findings {
  claim result.is_sound(sketch, readings) and are_in_order(result.suspects)
  claim every at: Positions {
    every secret: Int {
      if is_possible(at, secret, sketch, readings) { result.is_complete(sketch, readings) }
    }
  }

  claim every at: Positions {
    if sketch.fits(at) and honors(at, readings) {
      every other: Positions {
        if result.bounds.admits(other) { sketch.fits(other) and honors(other, readings) }
      }
    }
  }

  weigh_wardrobes(sketch, measured_bounds(sketch.limits(), readings))
}

fn measured_bounds(limits: [Limit], readings: [Reading]) -> Bounds {
  // As long as some house agrees with the readings, so does every house within the bounds.
  claim every real: Positions {
    if is_house_sized(real) and obeys(real, limits) and honors(real, readings) {
      result.admits(real) and every at: Positions {
        if result.admits(at) { obeys(at, limits) and honors(at, readings) }
      }
    }
  }

  lengths = readings.map(reading => reading.limit())
  Bounds().narrowed(limits).narrowed(lengths)
}

spec fn are_borne_out(suspects: [Int], bounds: Bounds, sketch: Sketch, measured: Bounds) -> Bool {
  every secret in suspects {
    any at: Positions { measured.admits(at) and hides_room(at, sketch, secret) }
  }
    and if not suspects.is_empty() {
      every span: Span {
        any at: Positions {
          any secret: Int {
            measured.admits(at)
              and hides_room(at, sketch, secret)
              and feet_in(span, at) == bounds.most(span)
          }
        }
      }
    }
}

// Tries the room behind each wardrobe in turn, and keeps whatever any of those cases allows.
fn weigh_wardrobes(sketch: Sketch, measured: Bounds) -> Findings {
  claim result.bounds.is_within(measured) and are_in_order(result.suspects)

  // No house that's still possible is ruled out.
  claim every at: Positions {
    every secret: Int {
      if measured.admits(at) and hides_room(at, sketch, secret) {
        result.bounds.admits(at) and result.suspects.has(secret)
      }
    }
  }

  // Nothing is kept that no house bears out.
  claim are_borne_out(result.suspects, result.bounds, sketch, measured)

  var bounds = measured, suspects = List<Int>()
  for index, gap in sketch.gaps {
    invariant are_borne_out(suspects, bounds, sketch, measured)
    invariant every at: Positions {
      every secret in 0..index {
        if measured.admits(at) and hides_room(at, sketch, secret) {
          bounds.admits(at) and suspects.has(secret)
        }
      }
    }

    if gap.front != :wardrobe { continue }
    supposed = suppose(measured, sketch, index) else continue
    bounds = if suspects.is_empty() { supposed } else { bounds.either(supposed) }
    suspects.push(index)
  }

  Findings { bounds, suspects }
}

// What would follow if the room were behind this wardrobe, or none if it can't be.
fn suppose(measured: Bounds, sketch: Sketch, wardrobe: Int) -> Bounds? {
  proved require 0 <= wardrobe < sketch.gaps.size and sketch.gaps[wardrobe].front == :wardrobe
  claim if result is some(bounds) { bounds.is_within(measured) }
  claim if result is some(bounds) {
    every span: Span {
      any at: Positions {
        measured.admits(at)
          and hides_room(at, sketch, wardrobe)
          and feet_in(span, at) == bounds.most(span)
      }
    }
  }

  claim every at: Positions {
    if measured.admits(at) and hides_room(at, sketch, wardrobe) {
      result is some(bounds) and bounds.admits(at)
    }
  }

  without_slivers(try measured.keeping(depth_limits(sketch, wardrobe)), sketch.gaps)
}

fn depth_limits(sketch: Sketch, secret: Int) -> List<Limit> {
  List.filled_by(sketch.gaps.size, gap => depth_limit(sketch.gaps[gap].depth(), gap == secret))
}

fn depth_limit(span: Span, is_secret: Bool) -> Limit {
  if is_secret { return Limit { span, least: room_takes } }
  Limit { span, least: 0, most: nook_takes_most }
}

// Whether a house with its room behind this wardrobe could have given these readings.
pub spec fn could_hide_room(wardrobe: Int, sketch: Sketch, readings: [Reading]) -> Bool {
  any at: Positions { is_possible(at, wardrobe, sketch, readings) }
}

// As many of `more` as can be added to the readings, in order, without ruling out this suspect.
pub fn sparing(
  suspect: Int,
  sketch: Sketch,
  readings: [Reading],
  more: [Reading],
) -> List<Reading> {
  proved require could_hide_room(suspect, sketch, readings)
  claim could_hide_room(suspect, sketch, readings + result)

  measured = measured_bounds(sketch.limits(), readings)
  supposed = measured.keeping(depth_limits(sketch, suspect)) else panic("it's a suspect")
  var bounds = without_slivers(supposed, sketch.gaps) else panic("it's a suspect")
  var spared = List<Reading>()
  for reading in more {
    invariant bounds.is_within(supposed) and is_tight(bounds, sketch.gaps)
    invariant every at: Positions {
      if bounds.admits(at) { honors(at, spared) }
    }

    narrowed = bounds.keeping([reading.limit()]) else continue
    bounds = without_slivers(narrowed, sketch.gaps) else continue
    spared.push(reading)
  }

  // Tight bounds have some house with no sliver, and it gives every reading that was spared.
  prove every at: Positions {
    if bounds.admits(at) and has_no_sliver(at, sketch.gaps) {
      hides_room(at, sketch, suspect) and is_possible(at, suspect, sketch, readings + spared)
    }
  }

  spared
}

// What a tape would read across a span, if only one answer is possible.
pub fn Findings.known_inside(self, span: Span) -> Int? {
  claim every at: Positions {
    if @bounds.admits(at) and result is some(feet) { span.inside(at) == feet }
  }

  claim (result is none) == (@bounds.least(span) != @bounds.most(span))

  most = @bounds.most(span)
  if @bounds.least(span) == most { most - wall_thickness } else { none }
}

pub fn Findings.is_certain(self) -> Bool { @suspects.size == 1 }
