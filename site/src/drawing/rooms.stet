// The walls, floors and doorways of a house.
import ../rules/findings { Findings }
import ../rules/sketch { Axis }
import ../words
import ./layout { Layout }
import ./shapes { Area }

const tint_count = 5

// Roughly how wide a letter of a room's name is, as a share of the font's size.
const letter_width = 0.5

pub view Block(area: Area, ...rect) {
  <rect
    x={area.across.start}
    y={area.down.start}
    width={area.across.size()}
    height={area.down.size()}
    ...
  />
}

// A wall is in pencil until a length that ends at it is known, and then it's inked.
pub view Rooms(placed: Layout, found: Findings) {
  // The masonry covers these strokes everywhere but round the outside of the house.
  for index, area in placed.footprints() key index {
    <path class="pencil" d={area.grown(0.8).freehand(index + 7)}/>
  }
  for index, area in placed.footprints() key index { <Block class="masonry" area={area}/> }
  for index in 0..placed.sketch.rooms.size {
    <Block
      class="floor tint-{index % tint_count}"
      data-room={placed.sketch.rooms[index].name}
      area={placed.room_floor(index)}
    />
    <path class="pencil" d={placed.room_floor(index).freehand(index)}/>
  }
  for room in placed.sketch.rooms key room.name {
    for axis in Axis.all if found.known_inside(room.walls.along(axis)) is not none {
      for index, area in placed.end_walls(room.walls, axis) key index {
        <Block class="inked" area={area}/>
      }
    }
  }
  for line in placed.sketch.sightlines key line.mark {
    for index, area in placed.doorways(line) key index { <Block class="doorway" area={area}/> }
  }
}

pub view Courtyard(placed: Layout) {
  lawn = placed.floor(placed.sketch.courtyard else return)

  <g class="courtyard">
    <Block area={lawn}/>
    <g transform="translate({lawn.middle().pair()})">
      <path d="M-14 -22a11 11 0 0 1 19 -6a11 11 0 0 1 14 14a11 11 0 0 1 -7 18a11 11 0 0 1 -19 2a15 15 0 0 1 -7 -28zM0 -10l7 -8M0 -10l-9 -3M0 -10l3 9"/>
      <text y="24">"Courtyard"</text>
    </g>
  </g>
}

pub view RoomNames(placed: Layout, found: Findings) {
  for index, room in placed.sketch.rooms key index {
    clear = placed.clear_floor(index)
    size = min(14.0, (clear.across.size() - 8.0) / (F64(room.name.size) * letter_width))
    <g class="room-name" transform="translate({clear.middle().pair()})">
      <text y="-7" font-size={size}>{room.name}</text>
      <text y="9" class="room-size" data-room={room.name}>
        {words.room_size(room.walls, found)}
      </text>
    </g>
  }
}
