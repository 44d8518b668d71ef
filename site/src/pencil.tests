// A player with a pencil, who knows only the sketch, the readings and the words of the help. This
// is a slow model of the notebook, so it shares none of its figures and none of its reasoning.
import ./rules/lengths { Positions, Span, mark_count }
import ./rules/sketch { Axis, Gap, Sketch, Walls }
import ./rules/tape { Reading }

const endless = 100_000

// These are in feet, from the middle of one wall to the middle of another.
pub data Rules {
  wall: Int,
  least_room: Int,
  least_courtyard: Int,
  least_nook: Int,
  most_nook: Int,
  least_secret: Int,
  least_shared: Int,
  least_clearance: Int,
  most_house: Int,
}

// A rule that the help leaves out gets a figure that rules nothing out.
pub fn Rules.new(help: Str) -> Rules {
  wall = figure_after("Every wall is ", help) else 0
  Rules {
    wall,
    least_room: (figure_after("Every room is at least ", help) else -endless) + wall,
    least_courtyard: figure_after("A courtyard takes at least ", help) else -endless,
    least_nook: figure_after("a chimney or cupboard takes ", help) else 0,
    most_nook: figure_after("a chimney or cupboard takes 3–", help) else endless,
    least_secret: figure_after("Just one of them hides ", help) else 0,
    least_shared: figure_after("share at least ", help) else -endless,
    least_clearance: figure_after("A doorway’s middle is at least ", help) else -endless,
    most_house: figure_after("The whole house takes at most ", help) else endless,
  }
}

fn figure_after(words: Str, help: Str) -> Int? {
  rest = try help.cut_text(words).1
  rest[..try rest.bytes.find_where(c => not c.is_digit())].to_int()
}

// For each two marks, how far beyond the first the second could be.
pub type Jottings { most: List<List<Int>> }

pub fn Jottings.range(self, span: Span) -> (Int, Int) {
  (-@most[span.to][span.from], @most[span.from][span.to])
}

fn Jottings.at_most(edit self, from: Int, to: Int, feet: Int) {
  if @most[from][to] <= feet { return }
  for a in 0..mark_count {
    for b in 0..mark_count {
      @most[a][b] = min(@most[a][b], @most[a][from] + feet + @most[to][b])
    }
  }
}

fn Jottings.at_least(edit self, from: Int, to: Int, feet: Int) { @at_most(to, from, -feet) }

// Returns false if the span can't have such a length.
fn Jottings.suppose(edit self, span: Span, least: Int, most: Int) -> Bool {
  (shortest, longest) = @range(span)
  if most < shortest or longest < least { return false }
  @at_least(span.from, span.to, least)
  @at_most(span.from, span.to, most)
  true
}

// A room together with any void behind it.
fn outline(sketch: Sketch, room: Int, axis: Axis) -> Span {
  own = sketch.rooms[room].walls.along(axis)
  gap = sketch.gaps.first_where(gap => gap.room == room and gap.side.axis == axis) else return own
  if gap.side.is_start {
    Span { ..own, from: gap.depth().from }
  } else {
    Span { ..own, to: gap.depth().to }
  }
}

// Whether the second room is seen to be just east or south of the first.
fn adjoin(sketch: Sketch, drawn: Positions, first: Int, second: Int, axis: Axis) -> Bool {
  (a, b) = (outline(sketch, first, axis.other()), outline(sketch, second, axis.other()))
  drawn[outline(sketch, first, axis).to] == drawn[outline(sketch, second, axis).from]
    and max(drawn[a.from], drawn[b.from]) < min(drawn[a.to], drawn[b.to])
}

// What follows from the sketch, as it's drawn before anything has been measured.
pub fn Jottings.new(rules: Rules, sketch: Sketch, drawn: Positions) -> Jottings {
  rows = List.filled_by(mark_count, a => List.filled_by(mark_count, b => if a == b {
    0
  } else {
    endless
  }))

  var jottings = Jottings { most: rows }
  for axis in Axis.all {
    if sketch.courtyard is some(walls) {
      jottings.at_least(walls.along(axis).from, walls.along(axis).to, rules.least_courtyard)
    }

    for first, room in sketch.rooms {
      jottings.at_least(room.walls.along(axis).from, room.walls.along(axis).to, rules.least_room)
      for second, other in sketch.rooms {
        (start, end) = (outline(sketch, first, axis).from, outline(sketch, second, axis).to)
        jottings.at_most(start, end, rules.most_house)
        if not adjoin(sketch, drawn, first, second, axis) { continue }
        (a, b) = (room.walls.along(axis.other()), other.walls.along(axis.other()))
        jottings.at_least(a.from, b.to, rules.least_shared)
        jottings.at_least(b.from, a.to, rules.least_shared)
      }
    }
  }

  for line in sketch.sightlines {
    for room in line.rooms {
      wall = sketch.rooms[room].walls.along(line.axis.other())
      jottings.at_least(wall.from, line.mark, rules.least_clearance)
      jottings.at_least(line.mark, wall.to, rules.least_clearance)
    }
  }

  jottings
}

pub fn Jottings.note(edit self, reading: Reading, rules: Rules) {
  feet = reading.feet + rules.wall
  expect @suppose(reading.run.span, feet, feet)
}

// Every way to fill these gaps that adds up, with the room behind `secret`.
pub fn Jottings.cases(self, gaps: [Gap], secret: Gap, rules: Rules) -> List<Jottings> {
  gap = gaps.first() else return [self]
  var depths: List<(Int, Int)> = [(rules.least_nook, rules.most_nook)]
  if gap.front == :wardrobe { depths.push((0, 0)) }
  if gap == secret { depths = [(rules.least_secret, endless)] }
  var found = List<Jottings>()
  for (least, most) in depths {
    var supposed = copy self
    if supposed.suppose(gap.depth(), least, most) {
      found += supposed.cases(gaps[1..], secret, rules)
    }
  }

  found
}
