// Where the tape can be laid, and what it reads.
import ./lengths { Limit, Mark, Span, exactly, wall_thickness }
import ./sketch { Axis, Sketch }

// A straight run from the far wall of the first room to the far wall of the last. In one room it
// goes along a wall, and through several it follows a sightline.
pub data Run { axis: Axis, rooms: List<Int>, span: Span, sightline: Mark? }

pub data Reading { run: Run, feet: Int }

pub fn Reading.limit(self) -> Limit { exactly(@run.span, @feet + wall_thickness) }

// Whether a run starts at the west or north wall of its first room, and ends at the east or south
// wall of its last. So it never takes in a void that's behind either of them.
pub spec fn Run.ends_at_its_walls(self, sketch: Sketch) -> Bool {
  if @rooms.is_empty() { return false }
  first = sketch.rooms.get(@rooms[0]) else return false
  last = sketch.rooms.get(@rooms[@rooms.size - 1]) else return false
  match @axis {
    :across => @span.from == first.walls.across.from and @span.to == last.walls.across.to
    :down => @span.from == first.walls.down.from and @span.to == last.walls.down.to
  }
}

// Whether a run stays in one room, or follows a row of doorways and skips none of them.
pub spec fn Run.is_clear(self, sketch: Sketch) -> Bool {
  mark = @sightline else return @rooms.size == 1
  any line in sketch.sightlines {
    line.mark == mark and line.axis == @axis and any start in 0..=line.rooms.size - @rooms.size {
      @rooms == line.rooms[start..start + @rooms.size]
    }
  }
}

pub fn all_runs(sketch: Sketch) -> List<Run> {
  claim every run in result { run.ends_at_its_walls(sketch) and run.is_clear(sketch) }

  var runs = List<Run>()
  for room in 0..sketch.rooms.size {
    for axis in Axis.all { runs.push(run_through(sketch, axis, [room], none)) }
  }

  for line in sketch.sightlines {
    for start in 0..line.rooms.size {
      for end in start + 2..=line.rooms.size {
        runs.push(run_through(sketch, line.axis, line.rooms[start..end], line.mark))
      }
    }
  }

  runs
}

fn run_through(sketch: Sketch, axis: Axis, rooms: [Int], sightline: Mark?) -> Run {
  from = sketch.rooms[rooms[0]].walls.along(axis).from
  to = sketch.rooms[rooms[rooms.size - 1]].walls.along(axis).to
  Run { axis, rooms, span: Span { from, to }, sightline }
}

pub fn Run.first_room(self) -> Int { @rooms[0] }

pub fn Run.last_room(self) -> Int { @rooms[@rooms.size - 1] }

// Such as "Hall, west to east" or "Hall to Kitchen".
pub fn Run.title(self, sketch: Sketch) -> Text {
  first = sketch.rooms[@first_room()].name
  if @rooms.size > 1 { return "{first} to {sketch.rooms[@last_room()].name}" }
  if @axis == :across { "{first}, west to east" } else { "{first}, north to south" }
}
