// The tape, where it has been laid and where it could be.
import ../rules/sketch { Axis }
import ../rules/tape { Reading, Run }
import ./layout { Layout, foot, wall }
import ./rooms { Block }
import ./shapes { Area, Band, Point, around, point_on }

// How far from the middle of a doorway each of the tapes that share it lies.
const lanes = [0.0, -8.0, 8.0, -4.0, 4.0]

const from_wall = 1.4 * foot

const label_shape = Area { across: around(0.0, 26.0), down: around(0.0, 18.0) }

// `label` is where the tape's reading goes.
pub data Course { start: Point, end: Point, label: Point }

// `earlier` has the tapes that are already down, which this one keeps clear of.
pub fn course(placed: Layout, run: Run, earlier: [Reading]) -> Course {
  length = Band { start: placed.at[run.span.from], end: placed.at[run.span.to] }.grown(-wall / 2.0)
  (beside, label) = if run.sightline is some(mark) {
    lane = earlier.count(reading => reading.run.sightline == mark)
    (placed.at[mark] + lanes[lane % lanes.size], at_doorway(placed, run, lane))
  } else {
    along_wall(placed, run)
  }

  Course {
    start: point_on(run.axis, length.start, beside),
    end: point_on(run.axis, length.end, beside),
    label: point_on(run.axis, label, beside),
  }
}

// Labels are staggered by lane, so that two at one doorway can both be read.
fn at_doorway(placed: Layout, run: Run, lane: Int) -> F64 {
  threshold = placed.at[placed.sketch.rooms[run.last_room()].walls.along(run.axis).from]
  threshold + 3.5 * lanes[lane % lanes.size]
}

// A tape follows the north or west wall, unless there's furniture against that.
fn along_wall(placed: Layout, run: Run) -> (F64, F64) {
  floor = placed.room_floor(run.first_room())
  blocked =
    placed.sketch.gaps.first_where(gap => gap.room == run.first_room() and gap.side.is_start)
  breadth = floor.along(run.axis.other()).grown(-from_wall)
  beside = if blocked is some(gap) and gap.side.axis != run.axis {
    breadth.end
  } else {
    breadth.start
  }

  // The label keeps away from the corner where the room's two tapes cross.
  share = if blocked is some(gap) and gap.side.axis == run.axis { 0.22 } else { 0.78 }
  (beside, floor.along(run.axis).part_way(share))
}

pub fn Course.path(self) -> Text { "M{@start.pair()} L{@end.pair()}" }

pub view Tape(laid: Course, ...g) {
  <g class="tape" ...>
    <path class="tape-edge" d={laid.path()} pathLength="1"/>
    <path class="tape-face" d={laid.path()} pathLength="1"/>
    <path class="tape-ticks" d={laid.path()}/>
  </g>
}

// The paper that each reading's label covers. A label slides along its tape as far as it has to, to
// keep clear of the others. Tapes in one room have the least space to slide, so they choose first.
fn labels(placed: Layout, readings: [Reading]) -> List<Area> {
  var taken = List<(Int, Area)>()
  scale = placed.label_scale()
  indexes = List.filled_by(readings.size, index => index)
  for index in indexes.sorted_by(index => readings[index].run.rooms.size) {
    run = readings[index].run
    laid = course(placed, run, readings[..index])
    areas = laid.spots(run.axis).map(middle => label_at(middle, scale))
    clear = areas.first_where(area => not taken.any(((_, other)) => other.overlaps(area)))
    taken.push((index, clear else label_at(laid.label, scale)))
  }

  taken.sorted_by(((index, _)) => index).map(((_, area)) => area)
}

// Places for a label all along the tape, starting with its own and working outward.
fn Course.spots(self, axis: Axis) -> List<Point> {
  (start, end) = (@start.along(axis), @end.along(axis))
  (best, beside) = (@label.along(axis), @label.along(axis.other()))
  var spots = List<Point>(), slide = 0.0
  while slide <= end - start {
    for along in [best + slide, best - slide] {
      if start <= along <= end { spots.push(point_on(axis, along, beside)) }
    }

    slide += foot / 2.0
  }

  spots
}

fn label_at(middle: Point, scale: F64) -> Area {
  Area {
    across: around(middle.x, label_shape.across.size() * scale),
    down: around(middle.y, label_shape.down.size() * scale),
  }
}

type Light = even | lit | dimmed

fn light_on(reading: Reading, lit: List<Reading>?) -> Light {
  chosen = lit else return :even
  if chosen.has(reading) { :lit } else { :dimmed }
}

// The player has `taken` the first so many readings. If some are `lit`, the others are dimmed.
pub view Tapes(placed: Layout, readings: [Reading], taken: Int, lit: List<Reading>?) {
  for index, reading in readings key index {
    <Tape
      class={light_on(reading, lit).name}
      class.further={index >= taken}
      laid={course(placed, reading.run, readings[..index])}
    />
  }
  for index, label in labels(placed, readings) key index {
    <g
      class="reading {light_on(readings[index], lit).name}"
      class.further={index >= taken}
      transform="translate({label.middle().pair()}) scale({placed.label_scale()})"
    >
      <Block area={label_shape} rx="4"/>
      <text>"{readings[index].feet}"</text>
    </g>
  }
}

// The whole of the two walls that a run ends at, which shows what it could be compared with.
pub view EndWalls(placed: Layout, run: Run) {
  for index, area in placed.wall_pieces(run.span.from) + placed.wall_pieces(run.span.to) key index {
    <Block class="end-wall" area={area}/>
  }
}
