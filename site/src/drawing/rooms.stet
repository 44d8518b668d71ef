// The walls, floors and doorways of a house.
import ../rules/findings { Findings }
import ../rules/sketch { Axis }
import ../rules/tape { Reading }
import ./layout { Layout, spaces }
import ./shapes { Area }

const tint_count = 5

pub view Block(area: Area, ...rect) {
  <rect
    x={area.across.start}
    y={area.down.start}
    width={area.across.size()}
    height={area.down.size()}
    ...
  />
}

pub view Rooms(placed: Layout, found: Findings, readings: [Reading]) {
  // The masonry covers these strokes everywhere but round the outside of the house.
  for index, area in placed.footprints() key index {
    <path class="pencil" d={area.grown(0.8).freehand(index + 7)}/>
  }
  for index, area in placed.footprints() key index { <Block class="masonry" area={area}/> }
  for index in 0..placed.sketch.rooms.size {
    <Block
      class="floor tint-{index % tint_count}"
      data-room={placed.sketch.rooms[index].name}
      area={placed.room_floor(index)}
    />
    <path class="pencil" d={placed.room_floor(index).freehand(index)}/>
  }
  for index, area in inked_walls(placed, found, readings) key index {
    <Block class="inked" area={area}/>
  }
  for line in placed.sketch.sightlines key line.mark {
    for index, area in placed.doorways(line) key index { <Block class="doorway" area={area}/> }
  }
}

// A wall is in pencil until a length that ends at it is known, and then it's inked.
fn inked_walls(placed: Layout, found: Findings, readings: [Reading]) -> List<Area> {
  var inked = List<Area>()
  for walls in spaces(placed.sketch) {
    for axis in Axis.all {
      is_known = found.known_inside(walls.along(axis)) is not none
      if is_known { inked += placed.end_walls(walls, axis) }
    }
  }

  for reading in readings {
    run = reading.run
    inked.push(placed.end_walls(placed.sketch.rooms[run.first_room()].walls, run.axis)[0])
    inked.push(placed.end_walls(placed.sketch.rooms[run.last_room()].walls, run.axis)[1])
  }

  inked
}

pub view Courtyard(placed: Layout) {
  lawn = placed.floor(placed.sketch.courtyard else return)

  <g class="courtyard">
    <Block area={lawn}/>
    <g transform="translate({lawn.middle().pair()})">
      <path d="M-14 -22a11 11 0 0 1 19 -6a11 11 0 0 1 14 14a11 11 0 0 1 -7 18a11 11 0 0 1 -19 2a15 15 0 0 1 -7 -28zM0 -10l7 -8M0 -10l-9 -3M0 -10l3 9"/>
      <text y="24">"Courtyard"</text>
    </g>
  </g>
}
