// Each room's name, and as much of its size as is known.
import ../rules/findings { Findings }
import ../rules/sketch { Axis }
import ../rules/tape { Reading }
import ../words
import ./layout { Layout, foot }
import ./shapes { Area, Band, area_on }

const name_size = 14.0

// Roughly how wide a letter of a room's name is, as a share of the font's size.
const letter_width = 0.5

pub view RoomNames(placed: Layout, found: Findings, readings: [Reading]) {
  scale = placed.label_scale()

  for index, room in placed.sketch.rooms key index {
    space = space_for_name(placed, index, readings)
    fitting_size = (space.across.size() - 8.0) / (F64(room.name.size) * letter_width * scale)
    <g class="room-name" transform="translate({space.middle().pair()}) scale({scale})">
      <text y="-7" font-size={min(name_size, fitting_size)}>{room.name}</text>
      <text y="8" class="room-size" data-room={room.name}>
        {words.room_size(room.walls, found)}
      </text>
    </g>
  }
}

// A name moves to the wider side of a tape that crosses its room, if there's space there.
fn space_for_name(placed: Layout, room: Int, readings: [Reading]) -> Area {
  var space = placed.clear_floor(room)
  for reading in readings {
    mark = reading.run.sightline else continue
    if not reading.run.rooms.has(room) { continue }
    axis = reading.run.axis.other()
    part = wider_side(space.along(axis), placed.at[mark])
    if part.size() >= least_space(axis) { space = area_on(axis, part, space.along(axis.other())) }
  }

  space
}

fn least_space(axis: Axis) -> F64 {
  if axis == :across { 7.0 * foot } else { 4.0 * foot }
}

fn wider_side(band: Band, cut: F64) -> Band {
  if cut < band.middle() {
    Band { ..band, start: max(cut, band.start) }
  } else {
    Band { ..band, end: min(cut, band.end) }
  }
}
