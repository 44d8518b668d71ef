// What the page says about the things that have been found.
import ./rules/findings { Findings }
import ./rules/lengths { far }
import ./rules/sketch { Gap, Sketch, Walls }
import ./rules/sums { Sum, Way }

// Such as "12 × ?". It's empty while neither length is known.
pub fn room_size(walls: Walls, found: Findings) -> Text {
  sides = [found.known_inside(walls.across), found.known_inside(walls.down)]
  if sides.all(feet => feet is none) { return "" }
  sides.map(side => side.map(feet => "{feet}") else "?").join(" × ")
}

// How much of the house a gap takes, as far as anyone knows.
pub fn taken(gap: Gap, found: Findings) -> Text {
  (least, most) = (found.bounds.least(gap.depth()), found.bounds.most(gap.depth()))
  if least == most { return "{least} ft" }
  if is_unlimited(most) { return "{least} ft or more" }
  if least == 0 { "up to {most} ft" } else { "{least}–{most} ft" }
}

// A larger bound comes from the stand-in for "no limit", and not from any measurement.
pub const longest_shown = far / 2

fn is_unlimited(feet: Int) -> Bool { feet > longest_shown }

pub table Verdict | sign: Str | remark: Str {
  suspect         | "?"       | ""
  cleared         | "×"       | ", no room"
  certain         | "!"       | ", a room!"
}

pub fn verdict(gap: Int, found: Findings) -> Verdict {
  claim (result == :cleared) == not found.suspects.has(gap)
  claim (result == :certain) == (found.suspects == [gap])

  if not found.suspects.has(gap) { return :cleared }
  if found.is_certain() { :certain } else { :suspect }
}

pub fn chances(gap: Int, found: Findings) -> Text {
  match verdict(gap, found) {
    :certain => "By your measurements, the room has to be behind it."
    :suspect => "It’s one of {found.suspects.size} that could still hide the room."
    :cleared => "By your measurements, the room can’t be behind it."
  }
}

// A wardrobe's line in the notebook, such as "3 ft, no room".
pub fn line(gap: Int, sketch: Sketch, found: Findings) -> Text {
  "{known_depth(sketch.gaps[gap], found)}{verdict(gap, found).remark}"
}

pub const unknown = "unknown"

// What's known about the space behind a wardrobe.
pub fn known_depth(gap: Gap, found: Findings) -> Text {
  (least, most) = (found.bounds.least(gap.depth()), found.bounds.most(gap.depth()))
  if most == 0 { return "plain wall" }
  if least == 0 and is_unlimited(most) { unknown } else { taken(gap, found) }
}

// Such as "12 + 10 + 1 wall = 23 ft".
pub fn arithmetic(way: Way) -> Text {
  if way.wall_count() == 0 { return "{way.total()} ft" }
  terms = way.readings.map(reading => "{reading.feet}").join(" + ")
  "{terms} + {way.wall_count().with_noun("wall", "walls")} = {way.total()} ft"
}

pub fn headline(sum: Sum) -> Text {
  if sum.missing() == 0 { "It adds up." } else { "{sum.missing()} ft is missing." }
}

pub fn explanation(sum: Sum, sketch: Sketch) -> Text {
  (more, less) = (sum.shorter.gaps, sum.longer.gaps)
  if more.is_empty() and less.is_empty() { return "" }
  if sum.missing() == 0 and (more.is_empty() or less.is_empty()) {
    return "Nothing is behind {gap_list(more + less, sketch)}."
  }

  if less.is_empty() {
    place = if more.size == 1 { "It’s behind" } else { "That’s the total behind" }
    return "{place} {gap_list(more, sketch)}."
  }

  (amount, than) = if sum.missing() == 0 {
    ("just as much", "as")
  } else {
    ("that much more", "than")
  }

  "There’s {amount} behind {gap_list(more, sketch)} {than} behind {gap_list(less, sketch)}."
}

fn gap_list(gaps: [Int], sketch: Sketch) -> Text {
  gaps.map(gap => "the {sketch.gap_name(gap)}").join(" and ")
}

// Such as "Ruled out the Parlor, Bedroom and Nursery wardrobes."
pub fn ruled_out(wardrobes: [Int], sketch: Sketch) -> Text {
  rooms = wardrobes.map(gap => sketch.rooms[sketch.gaps[gap].room].name)
  last = rooms.last() else return ""
  if rooms.size == 1 { return "Ruled out the {last} wardrobe." }
  "Ruled out the {rooms[..rooms.size - 1].join(", ")} and {last} wardrobes."
}

pub fn hints_used(count: Int?) -> Text {
  match count {
    none => "Hints weren’t counted"
    some(0) => "No hints"
    some(hints) => hints.with_noun("hint", "hints")
  }
}
