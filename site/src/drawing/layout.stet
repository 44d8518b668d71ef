// Where the parts of a sketch go on the paper.
import ../rules/lengths { Mark, Positions, Span, wall_thickness }
import ../rules/sketch { Axis, Sightline, Sketch, Walls }
import ./shapes { Area, Band, area_on, around }

pub const foot = 10.0
pub const wall = F64(wall_thickness) * foot

const doorway_width = 3.0 * foot
const furniture_depth = 2.0 * foot
const margin = 3.5 * foot

// `at` has each mark's place on the paper. Unlike feet, those can be part way between two drawings.
pub data Layout { sketch: Sketch, at: List<F64> }

// Lays a house out with its middle at the origin, so that it stretches evenly both ways.
pub fn Layout.new(sketch: Sketch, positions: Positions) -> Layout {
  var placed = Layout { sketch, at: positions.map(feet => F64(feet) * foot) }
  whole = placed.extent()
  for axis in Axis.all {
    for mark in marks_on(sketch, axis) { placed.at[mark] -= whole.along(axis).middle() }
  }

  placed
}

pub fn spaces(sketch: Sketch) -> List<Walls> {
  sketch.rooms.map(room => room.walls) + sketch.gaps.map(gap => gap.walls)
}

fn marks_on(sketch: Sketch, axis: Axis) -> Set<Int> {
  var marks = Set<Int>()
  for walls in spaces(sketch) {
    marks.add(walls.along(axis).from)
    marks.add(walls.along(axis).to)
  }

  for line in sketch.sightlines {
    if line.axis != axis { marks.add(line.mark) }
  }

  marks
}

fn Layout.band(self, span: Span) -> Band { Band { start: @at[span.from], end: @at[span.to] } }

// A space, as far as the middle of its walls.
pub fn Layout.area(self, walls: Walls) -> Area {
  Area { across: @band(walls.across), down: @band(walls.down) }
}

pub fn Layout.floor(self, walls: Walls) -> Area { @area(walls).grown(-wall / 2.0) }

pub fn Layout.room_floor(self, room: Int) -> Area { @floor(@sketch.rooms[room].walls) }

// Every room and gap, with its walls.
pub fn Layout.footprints(self) -> List<Area> {
  spaces(@sketch).map(walls => @area(walls).grown(wall / 2.0))
}

fn Layout.extent(self) -> Area {
  parts = @footprints()
  var whole = parts[0]
  for part in parts { whole = whole.joined(part) }
  whole
}

// A large house is drawn smaller, so its labels and handles are enlarged to make up for that.
pub fn Layout.label_scale(self) -> F64 {
  whole = @extent()
  max(whole.across.size() / (60.0 * foot), whole.down.size() / (45.0 * foot)).clamp(1.0, 1.4)
}

pub fn Layout.view_box(self) -> Text {
  paper = @extent().grown(margin)
  "{paper.across.start} {paper.down.start} {paper.across.size()} {paper.down.size()}"
}

pub fn Layout.doorways(self, line: Sightline) -> List<Area> {
  line.rooms[1..].map(room => {
    threshold = @at[@sketch.rooms[room].walls.along(line.axis).from]
    area_on(line.axis, around(threshold, wall + 5.0), around(@at[line.mark], doorway_width))
  })
}

// The two walls that a room's length along this axis is measured between.
pub fn Layout.end_walls(self, walls: Walls, axis: Axis) -> List<Area> {
  length = @band(walls.along(axis))
  breadth = @band(walls.along(axis.other())).grown(wall / 2.0)
  [length.start, length.end].map(middle => area_on(axis, around(middle, wall), breadth))
}

// The part of a room's floor that has no furniture on it.
pub fn Layout.clear_floor(self, room: Int) -> Area {
  whole = @room_floor(room)
  side = @sketch.gaps.first_where(gap => gap.room == room)?.side else return whole
  var length = whole.along(side.axis)
  if side.is_start { length.start += furniture_depth } else { length.end -= furniture_depth }
  area_on(side.axis, length, whole.along(side.axis.other()))
}

// Every stretch of the wall that has this mark.
pub fn Layout.wall_pieces(self, mark: Mark) -> List<Area> {
  var pieces = List<Area>()
  for walls in spaces(@sketch) {
    for axis in Axis.all {
      if walls.along(axis).from == mark { pieces.push(@end_walls(walls, axis)[0]) }
      if walls.along(axis).to == mark { pieces.push(@end_walls(walls, axis)[1]) }
    }
  }

  pieces
}

// A length that two layouts agree on is the same all the way between them.
pub fn Layout.toward(self, target: Layout, share: F64) -> Layout {
  at = List.filled_by(@at.size, mark => @at[mark] + (target.at[mark] - @at[mark]) * share)
  Layout { sketch: target.sketch, at }
}
