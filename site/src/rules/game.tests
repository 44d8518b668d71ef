import ./lodge { lodge_plan, lodge_run, measured }

test "a run through a doorway includes the wall" {
  visit =
    measured(lodge_plan(), ["Library, west to east", "Study, west to east", "Library to Study"])
  expect visit.readings.map(reading => reading.feet) == [12, 10, 23]
}

test "the tape runs out" {
  var visit = Game(lodge_plan(), 1)
  expect visit.measure(lodge_run("Hall to Kitchen"))
  expect not visit.measure(lodge_run("Library to Hall"))
  expect visit.readings.map(reading => reading.feet) == [55]
}

test "the tape can't be pushed through a wall" {
  var visit = Game(lodge_plan(), 3)
  expect not visit.measure(Run {
    ..lodge_run("Library, west to east"),
    span: visit.sketch().gaps[0].depth(),
  })
}

test "moving one wardrobe reveals the plan and ends the game" {
  var visit = Game(lodge_plan(), 3)
  expect not visit.move_wardrobe(1) and visit.revealed() is none
  expect visit.move_wardrobe(2) and visit.revealed() == lodge_plan()
  expect not visit.move_wardrobe(0) and not visit.measure(lodge_run("Hall to Kitchen"))
}
