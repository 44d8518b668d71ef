import ./lodge { lodge_plan, lodge_run, measured }

test "a run through a doorway includes the wall" {
  played =
    measured(lodge_plan(), ["Library, west to east", "Study, west to east", "Library to Study"])
  expect played.readings.map(reading => reading.feet) == [12, 10, 23]
}

test "the tape runs out" {
  var played = Game(lodge_plan(), 1)
  expect played.measure(lodge_run("Hall to Kitchen"))
  expect not played.measure(lodge_run("Library to Hall"))
  expect played.readings.map(reading => reading.feet) == [55]
}

test "the tape can't be pushed through a wall" {
  var played = Game(lodge_plan(), 3)
  expect not played.measure(Run {
    ..lodge_run("Library, west to east"),
    span: played.sketch().gaps[0].depth(),
  })
}

test "moving one wardrobe reveals the plan and ends the game" {
  var played = Game(lodge_plan(), 3)
  expect not played.move_wardrobe(1) and played.revealed() is none
  expect played.move_wardrobe(2) and played.revealed() == lodge_plan()
  expect not played.move_wardrobe(0) and not played.measure(lodge_run("Hall to Kitchen"))
}
