// There are only eight maps, so these tests leave none out. They read each map a letter at a time,
// which isn't how draft.stet does it.
import ./bounds { Bounds }
import ./houses { House, draft_of }
import ./lengths { Limit, Mark, Span }
import ./sketch { Axis, Side, Sketch, Walls }
import ./tape { all_runs }

// A place on a map, by how far it is along an axis and how far to one side.
fn letter_at(rows: [Str], axis: Axis, along: Int, beside: Int) -> u8 {
  (x, y) = if axis == :across { (along, beside) } else { (beside, along) }
  row = rows.get(y) else return '.'
  row.bytes.get(x) else '.'
}

// No map is more letters than this each way.
const reach = 14

fn walls_of(draft: Draft, drawn: Sketch, letter: u8) -> Walls? {
  if letter == '~' { return drawn.courtyard }
  room = try draft.legend.find_where(entry => entry.letter == letter)
  drawn.rooms[room].walls
}

fn mark_on(walls: Walls, axis: Axis, is_start: Bool) -> Mark {
  if is_start { walls.along(axis).from } else { walls.along(axis).to }
}

// The wall that the map shows on one side of a space, which is at the back of any gap there.
fn mapped_wall(draft: Draft, drawn: Sketch, letter: u8, axis: Axis, is_start: Bool) -> Mark? {
  gap = drawn.gaps.first_where(
    gap => draft.legend[gap.room].letter == letter
      and gap.side.axis == axis
      and gap.side.is_start == is_start
  )
  mark_on(gap?.walls else try walls_of(draft, drawn, letter), axis, is_start)
}

test "each unbroken wall on a map is one mark, which no other wall has" {
  draft = draft_of(each(House.all))
  (drawn, rows) = (draft.sketch(), draft.map.lines())
  expect rows.size < reach and rows.all(row => row.size < reach)
  var marks = List<Mark>()
  for axis in Axis.all {
    for line in 0..reach {
      var unbroken = Set<Mark>()
      for beside in 0..reach {
        (before, after) =
          (letter_at(rows, axis, line - 1, beside), letter_at(rows, axis, line, beside))
        if before == after {
          expect unbroken.size <= 1
          for mark in unbroken { marks.push(mark) }
          unbroken = Set()
          continue
        }

        for (letter, is_start) in [(before, false), (after, true)] {
          if letter == '.' { continue }
          unbroken.add(
            mapped_wall(draft, drawn, letter, axis, is_start) else panic("it has no room")
          )
        }
      }
    }
  }

  // A fixture's wall and a row of doorways have marks of their own too.
  marks += drawn.gaps.map(gap => mark_on(gap.walls, gap.side.axis, not gap.side.is_start))
  marks += drawn.sightlines.map(line => line.mark)
  expect marks.sorted() == List.filled_by(marks.size, mark => mark)
}

test "rooms are neighbors just where their letters touch" {
  draft = draft_of(each(House.all))
  (drawn, rows) = (draft.sketch(), draft.map.lines())
  var touching = Set<Text>()
  for axis in Axis.all {
    for line in 0..reach {
      for beside in 0..reach {
        pair = [letter_at(rows, axis, line, beside), letter_at(rows, axis, line + 1, beside)]
        if pair[0] != pair[1] and pair.all(letter => letter is 'A'..='Z') {
          touching.add("{axis.name} {Char(pair[0])}{Char(pair[1])}")
        }
      }
    }
  }

  listed = drawn.neighbors.map(pair => {
    "{pair.axis.name} {Char(draft.legend[pair.first].letter)}{Char(draft.legend[pair.second].letter)}"
  })

  expect listed.size == touching.size and listed.all(pair => touching.has(pair))
}

test "each fixture has a gap right behind it, as broad as its room" {
  draft = draft_of(each(House.all))
  drawn = draft.sketch()
  expect drawn.rooms.map(room => room.name) == draft.legend.map(entry => entry.name)
  expect drawn.gaps.map(gap => (drawn.rooms[gap.room].name, gap.front, gap.side))
    == draft.legend.filter_map(
      entry => entry.fixture.map(((front, side)) => (entry.name, front, side))
    )
  for gap in drawn.gaps {
    (room, axis) = (drawn.rooms[gap.room].walls, gap.side.axis)
    expect mark_on(room, axis, gap.side.is_start) == mark_on(gap.walls, axis, not gap.side.is_start)
    expect room.along(axis.other()) == gap.walls.along(axis.other())
  }
}

test "the tape runs both ways in each room, and along any part of a row of doorways" {
  draft = draft_of(each(House.all))
  drawn = draft.sketch()
  var expected = draft.legend.flat_map(entry => ["{Char(entry.letter)}", "{Char(entry.letter)}"])
  for word in draft.doorways.words() {
    for start in 0..word.size {
      for end in start + 2..=word.size { expected.push(word[start..end]) }
    }
  }

  runs = all_runs(drawn)
  spelled = runs.map(run => run.rooms.map(room => "{Char(draft.legend[room].letter)}").join(""))
  expect spelled.sorted() == expected.sorted()

  // Only one wall stands between each room and the next, so a reading never takes in a void.
  for run in runs {
    spans = run.rooms.map(room => drawn.rooms[room].walls.along(run.axis))
    for step in 1..spans.size { expect spans[step - 1].to == spans[step].from }
  }
}

fn could_overlap(a: Walls, b: Walls, possible: Bounds) -> Bool {
  limits = Axis.all.flat_map(axis => [
    Limit { span: Span { from: a.along(axis).from, to: b.along(axis).to }, least: 1 },
    Limit { span: Span { from: b.along(axis).from, to: a.along(axis).to }, least: 1 },
  ])
  possible.keeping(limits) is not none
}

// Bounds lose no house that keeps their limits, so this covers every plan and every drawing.
test "no two spaces can overlap in any house that fits the sketch" {
  set_time_limit(120s)
  drawn = draft_of(each(House.all)).sketch()
  possible = Bounds().narrowed(drawn.limits())
  var spaces = drawn.rooms.map(room => room.walls) + drawn.gaps.map(gap => gap.walls)
  if drawn.courtyard is some(walls) { spaces.push(walls) }
  for index, a in spaces {
    expect could_overlap(a, a, possible)
    for b in spaces[..index] { expect not could_overlap(a, b, possible) }
  }
}
