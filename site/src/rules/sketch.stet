// The family's sketch, which is all that the player knows before measuring anything.
import ./lengths { Limit, Mark, Positions, Span, is_house_sized, obeys, wall_thickness }

// A space is a room if it's at least this many feet each way, inside.
pub const smallest_room = 8

// What a room takes out of a house, counting the wall that closes it off.
pub const room_takes = smallest_room + wall_thickness

// What a chimney or a cupboard takes, counted in the same way.
pub const nook_takes_least = 3
pub const nook_takes_most = 5

// The middle of a doorway is at least this far from the middle of the walls on either hand.
pub const doorway_clearance = 3

// Rooms that adjoin share at least this much wall.
pub const least_shared_wall = 3

pub type Axis = across | down

pub fn Axis.other(self) -> Axis {
  if self == :across { :down } else { :across }
}

pub table Side | axis: Axis | is_start: Bool {
  west         | :across    | true
  east         | :across    | false
  north        | :down      | true
  south        | :down      | false
}

// The four walls round a space.
pub data Walls { across: Span, down: Span }

pub fn Walls.along(self, axis: Axis) -> Span {
  if axis == :across { @across } else { @down }
}

pub fn Walls.is_room_sized(self, at: Positions) -> Bool {
  @across.inside(at) >= smallest_room and @down.inside(at) >= smallest_room
}

pub data Room { name: Text, walls: Walls }

pub type Front = wardrobe | chimney | cupboard

// A place where a room may stop short of the wall that its neighbors reach. Behind a wardrobe the
// two walls may be one and the same, and then there's no void at all.
pub data Gap { room: Int, side: Side, front: Front, walls: Walls }

// Its length is the number of feet that the gap takes out of the house.
pub fn Gap.depth(self) -> Span { @walls.along(@side.axis) }

// Doorways that line up, so that a tape can run straight through these rooms.
pub data Sightline { axis: Axis, mark: Mark, rooms: List<Int> }

// Two rooms that adjoin, where going from the first to the second is a step along the axis.
pub data Neighbors { axis: Axis, first: Int, second: Int }

pub data Sketch {
  rooms: List<Room>,
  gaps: List<Gap>,
  sightlines: List<Sightline>,
  neighbors: List<Neighbors>,
  courtyard: Walls?,  // It's open to the sky, so it's neither a room nor a void.
  guess: Positions,   // Where the family drew each wall, which can't be trusted.
}

// Whether a house is as the sketch and the help describe it. This has its own figures, so that a
// slip in a constant above is caught.
pub spec fn Sketch.fits(self, at: Positions) -> Bool {
  is_house_sized(at)
    and every room in @rooms { is_roomy(room.walls, at) }
    and if @courtyard is some(walls) { is_roomy(walls, at) }
    and every gap in @gaps { suits_front(gap, at) }
    and every pair in @neighbors { @shares_wall(pair, at) }
    and every line in @sightlines { @lines_up(line, at) }
}

pub spec fn feet_in(span: Span, at: Positions) -> Int { at[span.to] - at[span.from] }

// It's 8 ft each way inside, and a wall is 1 ft thick.
pub spec fn is_roomy(walls: Walls, at: Positions) -> Bool {
  feet_in(walls.across, at) >= 8 + 1 and feet_in(walls.down, at) >= 8 + 1
}

spec fn suits_front(gap: Gap, at: Positions) -> Bool {
  feet = feet_in(gap.depth(), at)
  if gap.front == :wardrobe { feet >= 0 } else { 3 <= feet <= 5 }
}

spec fn Sketch.shares_wall(self, pair: Neighbors, at: Positions) -> Bool {
  first = @rooms.get(pair.first) else return false
  second = @rooms.get(pair.second) else return false
  (a, b) = (beside(first, pair.axis), beside(second, pair.axis))
  min(at[a.to], at[b.to]) - max(at[a.from], at[b.from]) >= 3
}

spec fn Sketch.lines_up(self, line: Sightline, at: Positions) -> Bool {
  every room in line.rooms { @clears_corners(line, room, at) }
}

spec fn Sketch.clears_corners(self, line: Sightline, room: Int, at: Positions) -> Bool {
  crossed = @rooms.get(room) else return false
  wall = beside(crossed, line.axis)
  at[wall.from] + 3 <= at[line.mark] <= at[wall.to] - 3
}

// The wall of a room that's crossed by going along the axis.
spec fn beside(room: Room, axis: Axis) -> Span {
  if axis == :across { room.walls.down } else { room.walls.across }
}

// What the sketch can be trusted for. None of it comes from the family's proportions.
pub fn Sketch.limits(self) -> List<Limit> {
  claim every at: Positions { @fits(at) == (is_house_sized(at) and obeys(at, result)) }

  rooms = @rooms.flat_map(room => room_limits(room.walls))
  courtyard = @courtyard.map(room_limits) else []
  gaps = @gaps.map(gap_limit)
  neighbors = @neighbors.flat_map(pair => @neighbor_limits(pair))
  doorways = @sightlines.flat_map(line => @doorway_limits(line))
  prove every at: Positions {
    if is_house_sized(at) {
      obeys(at, rooms) == every room in @rooms { is_roomy(room.walls, at) }
    }
  }

  prove every at: Positions {
    if is_house_sized(at) {
      obeys(at, courtyard) == if @courtyard is some(walls) { is_roomy(walls, at) }
    }
  }

  prove every at: Positions {
    if is_house_sized(at) {
      obeys(at, gaps) == every gap in @gaps { suits_front(gap, at) }
    }
  }

  prove every at: Positions {
    if is_house_sized(at) and obeys(at, rooms) {
      obeys(at, neighbors) == every pair in @neighbors { @shares_wall(pair, at) }
    }
  }

  prove every at: Positions {
    if is_house_sized(at) {
      obeys(at, doorways) == every line in @sightlines { @lines_up(line, at) }
    }
  }

  prove every at: Positions {
    obeys(at, rooms + courtyard + gaps + neighbors + doorways)
      == (obeys(at, rooms)
        and obeys(at, courtyard)
        and obeys(at, gaps)
        and obeys(at, neighbors)
        and obeys(at, doorways))
  }

  rooms + courtyard + gaps + neighbors + doorways
}

fn room_limits(walls: Walls) -> List<Limit> {
  claim every at: Positions {
    if is_house_sized(at) { obeys(at, result) == is_roomy(walls, at) }
  }

  [Limit { span: walls.across, least: room_takes }, Limit { span: walls.down, least: room_takes }]
}

fn gap_limit(gap: Gap) -> Limit {
  if gap.front == :wardrobe { return Limit { span: gap.depth(), least: 0 } }
  Limit { span: gap.depth(), least: nook_takes_least, most: nook_takes_most }
}

fn Sketch.neighbor_limits(self, pair: Neighbors) -> List<Limit> {
  claim every at: Positions {
    if is_house_sized(at) and every room in @rooms { is_roomy(room.walls, at) } {
      obeys(at, result) == @shares_wall(pair, at)
    }
  }

  first = @rooms[pair.first].walls.along(pair.axis.other())
  second = @rooms[pair.second].walls.along(pair.axis.other())
  overlap(first, second, least_shared_wall)
}

fn Sketch.doorway_limits(self, line: Sightline) -> List<Limit> {
  claim every at: Positions {
    if is_house_sized(at) { obeys(at, result) == @lines_up(line, at) }
  }

  middle = Span { from: line.mark, to: line.mark }
  line.rooms.flat_map(
    room => overlap(@rooms[room].walls.along(line.axis.other()), middle, doorway_clearance)
  )
}

// Each span ends at least this many feet beyond the start of the other.
fn overlap(a: Span, b: Span, feet: Int) -> List<Limit> {
  claim every at: Positions {
    if is_house_sized(at) {
      obeys(at, result) == (at[b.to] - at[a.from] >= feet and at[a.to] - at[b.from] >= feet)
    }
  }

  [
    Limit { span: Span { from: a.from, to: b.to }, least: feet },
    Limit { span: Span { from: b.from, to: a.to }, least: feet },
  ]
}

// The positions in `gaps` of those that have a wardrobe in front.
pub fn Sketch.wardrobes(self) -> List<Int> {
  claim every gap: Int {
    result.has(gap) == (0 <= gap < @gaps.size and @gaps[gap].front == :wardrobe)
  }

  var found = List<Int>()
  for index, gap in @gaps {
    if gap.front == :wardrobe { found.push(index) }
  }

  found
}

// Such as "Library wardrobe".
pub fn Sketch.gap_name(self, gap: Int) -> Text {
  "{@rooms[@gaps[gap].room].name} {@gaps[gap].front.name}"
}
