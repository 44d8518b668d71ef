// Makes up a real floor plan for a sketch.
import random { Rng }
import ./bounds { Bounds }
import ./fit { arrange }
import ./lengths { Span }
import ./plan { Plan }
import ./settle { Wish, settle }
import ./sketch { Axis, Gap, Sketch, nook_takes_least, nook_takes_most, room_takes }

pub fn build(sketch: Sketch, secret: Int, edit rng: Rng) -> Plan {
  var depths = List<Wish>(), fronts = List<Wish>(), rest = List<Wish>()
  for index, gap in sketch.gaps {
    length = if index == secret { room_takes + rng.below(3) } else { nook_length(gap, edit rng) }
    depths.push(Wish { span: gap.depth(), length })

    // The room in front is sized before the others, or being cramped would give its secret away.
    fronts.push(misjudged(sketch.rooms[gap.room].walls.along(gap.side.axis), sketch, edit rng))
  }

  for room in sketch.rooms {
    for axis in Axis.all {
      rest.push(misjudged(room.walls.along(axis), sketch, edit rng))
    }
  }

  rng.shuffle(edit rest)
  opened = settle(Bounds().narrowed(sketch.limits()), depths)
  at = arrange(sketch, settle(settle(opened, fronts), rest))
  Plan.checked(sketch, at, secret) else panic("the sketch has no space for its secret room")
}

// Half of the innocent wardrobes stand against a plain wall.
fn nook_length(gap: Gap, edit rng: Rng) -> Int {
  if gap.front == :wardrobe and rng.chance(0.5) { return 0 }
  rng.between(nook_takes_least, nook_takes_most)
}

// A real length for a span, which the family may have drawn far too long or too short.
fn misjudged(span: Span, sketch: Sketch, edit rng: Rng) -> Wish {
  length = span.length(sketch.guess) * rng.between(55, 150) / 100
  Wish { span, length: max(length, room_takes + rng.between(2, 4)) }
}
