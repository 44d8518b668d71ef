import ./lodge { lodge_plan, measured }

fn finished(titles: [Str], gap: Int) -> Game {
  var played = measured(lodge_plan(), titles)
  expect played.move_wardrobe(gap)
  played
}

test "the record is the shortest proof, and a guess or a miss doesn't touch it" {
  short = finished(["Hall, west to east", "Library to Study"], 0)
  long = finished(["Hall to Kitchen", "Hall, west to east", "Library to Study"], 0)
  var notes = Notes { house: :cottage }, records = List<(Bool, Int?)>()
  for played in [finished([], 2), finished([], 0), long, short, long, finished([], 2)] {
    notes = notes.recording(played).dealt_again()
    records.push((notes.is_found, notes.fewest))
  }

  expect records == [(false, none), (true, none), (true, 3), (true, 2), (true, 2), (true, 2)]
}

test "moves that break the rules are left out of a replay" {
  runs: List<Text> = ["Attic to Cellar", "Library to Study", "Library to Hall"]
  played = Notes { house: :cottage, runs, moved: 99 }.replay(Game(lodge_plan(), 1))
  expect played.readings.map(reading => reading.feet) == [23] and played.moved is none
}
