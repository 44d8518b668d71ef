// Wardrobes, fireplaces and cupboards, and the voids behind them.
import ../rules/findings { Findings }
import ../rules/sketch { Front, Gap, Side }
import ../words
import ./layout { Layout, foot }
import ./rooms { Block }

// Each fixture is drawn against a north wall, and then turned.
table degrees(side: Side) -> Int {
  :north => 0
  :east  => 90
  :south => 180
  :west  => 270
}

pub fn placement(placed: Layout, gap: Gap) -> Text {
  "translate({placed.room_floor(gap.room).middle_of(gap.side).pair()}) rotate({degrees(gap.side)})"
}

// Undoes a placement's turn, for something that has to be read.
pub fn upright(gap: Gap) -> Text { "rotate({-degrees(gap.side)})" }

pub view Patterns() {
  <defs>
    <pattern id="bricks" width="14" height="12" patternUnits="userSpaceOnUse">
      <rect width="14" height="12" fill="#d9a58a"/>
      <path d="M0 .5H14M0 6.5H14M3.5 .5v6M10.5 6.5v6" stroke="#f4e4d2"/>
    </pattern>
    <pattern id="shelves" width="7" height="7" patternUnits="userSpaceOnUse">
      <rect width="7" height="7" fill="#c9d3c0"/>
      <circle cx="3.5" cy="3.5" r="0.9" fill="#7d8f76"/>
    </pattern>
    <pattern
      id="hatching"
      width="6"
      height="6"
      patternUnits="userSpaceOnUse"
      patternTransform="rotate(45)"
    >
      <rect width="6" height="6" fill="#fbe9df"/>
      <path d="M1 0v6" stroke="#d9776a"/>
    </pattern>
  </defs>
}

pub view Voids(placed: Layout, found: Findings) {
  for index, gap in placed.sketch.gaps key index {
    space = placed.floor(gap.walls)
    depth = space.along(gap.side.axis).size()
    if depth <= 0.0 { continue }
    turn = if gap.side.axis == :across { -90 } else { 0 }
    <g
      class="void {gap.front.name}-void"
      class.innocent={not found.suspects.has(index)}
      data-gap={placed.sketch.gap_name(index)}
    >
      <Block area={space}/>
      if depth >= foot {
        <text transform="translate({space.middle().pair()}) rotate({turn}) scale({placed.label_scale()})">
          {words.taken(gap, found)}
        </text>
      }
    </g>
  }
}

pub view SecretRoom(placed: Layout, found: Findings, secret: Int) {
  gap = placed.sketch.gaps.get(secret) else return
  space = placed.floor(gap.walls)
  scale = min(placed.label_scale(), space.across.size() / (8.0 * foot))

  <g class="secret-room">
    <Block area={space}/>
    <g transform="translate({space.middle().pair()}) scale({scale})">
      <text y="-7">"Secret room"</text>
      <text y="9" class="room-size">{words.room_size(gap.walls, found)}</text>
    </g>
  </g>
}

pub view Furniture(front: Front) {
  match front {
    :wardrobe => {
      <rect class="carcass" x="-21" y="0.5" width="42" height="17" rx="1.5"/>
      <path class="joinery" d="M-17 4h15v9.5h-15zM2 4h15v9.5H2z"/>
      <path class="knobs" d="M-3.5 19.5h0M3.5 19.5h0"/>
    }
    :chimney => {
      <path class="hearth" d="M-18 0v10h36V0"/>
      <path class="grate" d="M-10 -5v6q10 8 20 0v-6z"/>
      <path class="embers" d="M-5 -1h0M0 1h0M5 -1h0"/>
    }
    :cupboard => <path class="cupboard-doors" d="M-14 0v13A14 13 0 0 0 0 0A14 13 0 0 0 14 13V0"/>
  }
}
