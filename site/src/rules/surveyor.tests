import ./lodge { lodge, lodge_plan, measured }

test "she finishes a sum that's been begun" {
  played = measured(lodge_plan(), ["Hall, west to east"])
  advice = advise(lodge(), played.findings()) else panic("she has advice")
  expect (advice.run.title(lodge()), advice.wardrobe, advice.count) == ("Library to Study", 0, 1)
}

test "she prefers a sum with no chimney in it, and stops when she's sure" {
  done = survey(Game(lodge_plan(), 6))
  titles = done.readings.map(reading => reading.run.title(lodge()))
  expect titles.sorted() == ["Kitchen, north to south", "Library to Hall"]
}
