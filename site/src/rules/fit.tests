import ./game { Game }
import ./lodge { lodge, lodge_plan, lodge_positions, measured }
import ./plan { Plan }

fn drawn_widths(visit: Game) -> List<Int> {
  at = visit.drawing()
  visit.sketch().rooms.map(room => room.walls.across.inside(at))
}

fn drawn_gaps(visit: Game) -> List<Int> {
  at = visit.drawing()
  visit.sketch().gaps.map(gap => gap.depth().length(at))
}

test "one long room stretches its neighbors evenly, and opens no gap" {
  visit = measured(lodge_plan(), ["Hall, west to east"])
  expect drawn_widths(visit) == [16, 17, 37, 11]
  expect drawn_gaps(visit) == [0, 3, 0]
}

test "a gap opens when the readings refuse to add up" {
  visit = measured(lodge_plan(), ["Hall, west to east", "Library to Study"])
  expect drawn_widths(visit) == [11, 11, 37, 11]
  expect drawn_gaps(visit) == [9, 5, 0]
}

test "a house with its room elsewhere is drawn the same while it measures the same" {
  other = Plan.checked(lodge(), lodge_positions(20, 11, 15, [0, 5, 11]), 2) else panic("it's sound")
  titles = ["Hall, west to east", "Kitchen, west to east", "Study, north to south"]
  expect measured(other, titles).drawing() == measured(lodge_plan(), titles).drawing()
}
