// Makes up a real floor plan for a sketch.
import random { Rng }
import ./bounds { Bounds }
import ./fit { arrange }
import ./lengths { Limit, Span, exactly }
import ./plan { Plan }
import ./settle { Wish, settle }
import ./sketch { Axis, Gap, Sketch, nook_takes_least, nook_takes_most, room_takes }

pub fn build(sketch: Sketch, secret: Int, edit rng: Rng) -> Plan {
  claim result.sketch == sketch and result.secret == secret

  var limits = sketch.limits(), sizes = List<Wish>()
  for index, gap in sketch.gaps {
    length = if index == secret { room_takes + rng.below(3) } else { nook_length(gap, edit rng) }
    limits.push(exactly(gap.depth(), length))
  }

  for room in sketch.rooms {
    for axis in Axis.all {
      sizes.push(misjudged(room.walls.along(axis), sketch, edit rng))
    }
  }

  // The house grows to make space for its voids, since a cramped room would give one away.
  limits.extend(sizes.map(size => Limit { span: size.span, least: size.length }))
  at = arrange(sketch, settle(Bounds().narrowed(limits), sizes))
  Plan.checked(sketch, at, secret) else panic("the sketch has no space for its secret room")
}

// Half of the innocent wardrobes stand against a plain wall.
fn nook_length(gap: Gap, edit rng: Rng) -> Int {
  if gap.front == :wardrobe and rng.chance(0.5) { return 0 }
  rng.between(nook_takes_least, nook_takes_most)
}

// A real length for a span, which the family may have drawn far too long or too short.
fn misjudged(span: Span, sketch: Sketch, edit rng: Rng) -> Wish {
  length = span.length(sketch.guess) * rng.between(45, 135) / 100
  Wish { span, length: max(length, room_takes + rng.between(1, 7)) }
}
