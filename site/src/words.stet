// What the page says about the things that have been found.
import ./rules/findings { Findings }
import ./rules/lengths { far }
import ./rules/sketch { Gap, Walls }

// Such as "12 × ?". It's empty while neither length is known.
pub fn room_size(walls: Walls, found: Findings) -> Text {
  sides = [found.known_inside(walls.across), found.known_inside(walls.down)]
  if sides.all(feet => feet is none) { return "" }
  sides.map(side => side.map(feet => "{feet}") else "?").join(" × ")
}

// How much of the house a gap takes, as far as anyone knows.
pub fn taken(gap: Gap, found: Findings) -> Text {
  (least, most) = (found.bounds.least(gap.depth()), found.bounds.most(gap.depth()))
  if least == most { return "{least} ft" }
  if is_unlimited(most) { return "{least} ft or more" }
  if least == 0 { "up to {most} ft" } else { "{least}–{most} ft" }
}

// A bound this large comes from the stand-in for "no limit", and not from any measurement.
fn is_unlimited(feet: Int) -> Bool { feet > far / 2 }
