// The one real floor plan, which every measurement is taken from.
import ./bounds { Bounds }
import ./findings { Findings }
import ./lengths { Mark, Positions, Span, exactly, far, mark_count, obeys }
import ./sketch { Sketch, nook_takes_least, nook_takes_most }

// `secret` is the position in the sketch's gaps of the missing room.
pub type Plan { pub readonly sketch: Sketch, pub readonly at: Positions, pub readonly secret: Int }
  // The sketch's neighbors adjoin, and its doorways line up. Other rooms may meet as well.
  claim @sketch.fits(@at)
  // Exactly one void is large enough to be a room, and it's behind a wardrobe.
  claim 0 <= @secret < @sketch.gaps.size and @sketch.gaps[@secret].front == :wardrobe
  claim every index, gap in @sketch.gaps {
    is_room = gap.walls.across.inside(@at) >= 8 and gap.walls.down.inside(@at) >= 8
    is_room == (index == @secret)
  }
  // Each of the others takes 3 to 5 ft, as the help says, unless it's a wardrobe on a plain wall.
  claim every index, gap in @sketch.gaps {
    feet = gap.depth().length(@at)
    index == @secret or 3 <= feet <= 5 or (feet == 0 and gap.front == :wardrobe)
  }

// Returns none unless these positions keep the rules above.
pub fn Plan.checked(sketch: Sketch, at: Positions, secret: Int) -> Plan? {
  claim if result is some(plan) {
    plan.sketch == sketch and plan.at == at and plan.secret == secret
  }

  hidden = try sketch.gaps.get(secret)
  if hidden.front != :wardrobe or not hidden.walls.is_room_sized(at) { return none }
  if at.any(a => at.any(b => b - a > far)) { return none }
  for limit in sketch.limits() {
    if not (limit.least <= limit.span.length(at) <= limit.most) { return none }
  }

  for index, gap in sketch.gaps {
    feet = gap.depth().length(at)
    is_plain_wall = feet == 0 and gap.front == :wardrobe
    is_nook = nook_takes_least <= feet <= nook_takes_most
    if index != secret and not is_plain_wall and not is_nook { return none }
  }

  Plan { sketch, at, secret }
}

// What someone knows once they've seen the whole plan.
pub fn Plan.in_full(self) -> Findings {
  claim result.suspects == [@secret]
  claim every span: Span { result.bounds.most(span) == @at[span.to] - @at[span.from] }

  spans = List.filled_by(mark_count, mark => Span { from: 0, to: mark })
  lengths = spans.map(span => exactly(span, span.length(@at)))
  prove obeys(@at, lengths)
  bounds = Bounds().narrowed(lengths)
  prove every mark: Mark {
    bounds.most(Span { from: 0, to: mark }) == @at[mark] - @at[0]
      and bounds.least(Span { from: 0, to: mark }) == @at[mark] - @at[0]
  }

  Findings { bounds, suspects: [@secret] }
}
