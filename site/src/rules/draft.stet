// Turns a map that's written in letters into a sketch. The maps are part of the program, so a
// mistake in one is a panic.
import ./lengths { Mark, Positions, Span, mark_count }
import ./sketch { Axis, Front, Gap, Neighbors, Room, Side, Sightline, Sketch, Walls }

const feet_per_letter = 6

pub data Entry { letter: u8, name: Text, fixture: (Front, Side)? }

pub fn bare(letter: u8, name: Str) -> Entry { Entry { letter, name, fixture: none } }

pub fn fitted(letter: u8, name: Str, front: Front, side: Side) -> Entry {
  Entry { letter, name, fixture: (front, side) }
}

// Each room is a rectangle of its letter in `map`, where a dot is outdoors and ~ is a courtyard.
// Each word of `doorways` spells the rooms along one sightline, from the west or the north.
pub data Draft { map: Text, legend: List<Entry>, doorways: Text }

// The lines of the map's grid that something lies between.
data Extent { start: Int, end: Int }
data Tile { across: Extent, down: Extent }

// An unbroken wall, which stands on a grid line of its axis and runs along the other axis.
data Wall { axis: Axis, line: Int, run: Extent }

pub fn Draft.sketch(self) -> Sketch {
  tiles = @legend.map(entry => find_tile(@map, entry.letter))
  walls = join_walls(tiles)
  var guess = walls.map(wall => wall.line * feet_per_letter)
  var rooms = List<Room>(), gaps = List<Gap>(), sightlines = List<Sightline>()
  for index, entry in @legend {
    var around = walls_round(tiles[index], walls)
    if entry.fixture is some((front, side)) {
      gaps.push(Gap { room: index, side, front, walls: wall_off(edit around, side, edit guess) })
    }

    rooms.push(Room { name: entry.name, walls: around })
  }

  for word in @doorways.words() {
    along = word.bytes.map(letter => @room_of(letter))
    sightlines.push(line_up(along, tiles, edit guess))
  }

  courtyard = if @map.has('~') { some(walls_round(find_tile(@map, '~'), walls)) } else { none }
  guess.grow_by(mark_count - guess.size, 0)
  Sketch { rooms, gaps, sightlines, neighbors: find_neighbors(tiles), courtyard, guess }
}

fn Draft.room_of(self, letter: u8) -> Int {
  @legend.find_where(entry => entry.letter == letter) else panic("a doorway leads to no room")
}

fn find_tile(map: Str, letter: u8) -> Tile {
  rows = map.lines()
  top = rows.find_where(row => row.has(letter)) else panic("a room isn't on the map")
  left = rows[top].find(letter) else panic("the row has the letter")
  Tile {
    across: Extent { start: left, end: left + rows[top].bytes.count(other => other == letter) },
    down: Extent { start: top, end: top + rows.count(row => row.has(letter)) },
  }
}

fn Tile.along(self, axis: Axis) -> Extent {
  if axis == :across { @across } else { @down }
}

fn Tile.wall(self, side: Side) -> Wall {
  extent = @along(side.axis)
  line = if side.is_start { extent.start } else { extent.end }
  Wall { axis: side.axis, line, run: @along(side.axis.other()) }
}

// This is zero if the two only touch, and negative if they're apart.
fn shared(a: Extent, b: Extent) -> Int { min(a.end, b.end) - max(a.start, b.start) }

fn Wall.continues(self, other: Wall) -> Bool {
  @axis == other.axis and @line == other.line and shared(@run, other.run) >= 0
}

// Walls that only happen to be in line on the map stay separate, since the map may be wrong.
fn join_walls(tiles: [Tile]) -> List<Wall> {
  var walls = List<Wall>()
  for piece in tiles.flat_map(tile => Side.all.map(side => tile.wall(side))) {
    var run = piece.run
    for wall in walls {
      if wall.continues(piece) {
        run = Extent { start: min(run.start, wall.run.start), end: max(run.end, wall.run.end) }
      }
    }

    walls.retain(wall => not wall.continues(piece))
    walls.push(Wall { ..piece, run })
  }

  walls
}

fn walls_round(tile: Tile, walls: [Wall]) -> Walls {
  Walls {
    across: Span { from: mark_of(tile.wall(:west), walls), to: mark_of(tile.wall(:east), walls) },
    down: Span { from: mark_of(tile.wall(:north), walls), to: mark_of(tile.wall(:south), walls) },
  }
}

fn mark_of(piece: Wall, walls: [Wall]) -> Mark {
  walls.find_where(wall => wall.continues(piece)) else panic("every piece is part of a wall")
}

fn add_mark(edit guess: List<Int>, position: Int) -> Mark {
  guess.push(position)
  guess.size - 1
}

// Gives a room a wall of its own on one side, and returns the walls of the gap behind it.
fn wall_off(edit room: Walls, side: Side, edit guess: List<Int>) -> Walls {
  whole = room.along(side.axis)
  mark = add_mark(edit guess, guess[if side.is_start { whole.from } else { whole.to }])
  (first, second) = (Span { ..whole, to: mark }, Span { ..whole, from: mark })
  room = with_span(room, side.axis, if side.is_start { second } else { first })
  with_span(room, side.axis, if side.is_start { first } else { second })
}

fn with_span(walls: Walls, axis: Axis, span: Span) -> Walls {
  if axis == :across { Walls { ..walls, across: span } } else { Walls { ..walls, down: span } }
}

fn step_between(first: Tile, second: Tile) -> Axis? {
  Axis.all.first_where(axis => {
    is_beside = shared(first.along(axis.other()), second.along(axis.other())) > 0
    is_beside and first.along(axis).end == second.along(axis).start
  })
}

fn find_neighbors(tiles: [Tile]) -> List<Neighbors> {
  var pairs = List<Neighbors>()
  for first, a in tiles {
    for second, b in tiles {
      if step_between(a, b) is some(axis) { pairs.push(Neighbors { axis, first, second }) }
    }
  }

  pairs
}

fn line_up(rooms: [Int], tiles: [Tile], edit guess: List<Int>) -> Sightline {
  axis = step_between(tiles[rooms[0]], tiles[rooms[1]]) else panic("these rooms don't adjoin")

  // A drawing centers its doorways, so they need no guess.
  Sightline { axis, mark: add_mark(edit guess, 0), rooms }
}
