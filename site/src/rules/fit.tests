import ./game { Game }
import ./game_log { GameLog }
import ./houses { House }
import ./lodge { lodge, lodge_plan, lodge_positions, measured }
import ./plan { Plan }

fn drawn_widths(played: Game) -> List<Int> {
  at = played.drawing()
  played.sketch().rooms.map(room => room.walls.across.inside(at))
}

fn drawn_gaps(played: Game) -> List<Int> {
  at = played.drawing()
  played.sketch().gaps.map(gap => gap.depth().length(at))
}

test "one long room stretches its neighbors evenly, and opens no gap" {
  played = measured(lodge_plan(), ["Hall, west to east"])
  expect drawn_widths(played) == [16, 17, 37, 11]
  expect drawn_gaps(played) == [0, 3, 0]
}

test "a gap opens when the readings refuse to add up" {
  played = measured(lodge_plan(), ["Hall, west to east", "Library to Study"])
  expect drawn_widths(played) == [11, 11, 37, 11]
  expect drawn_gaps(played) == [9, 5, 0]
}

test "a house with its room elsewhere is drawn the same while it measures the same" {
  other = Plan.checked(lodge(), lodge_positions(20, 11, 15, [0, 5, 11]), 2) else panic("it's sound")
  titles = ["Hall, west to east", "Kitchen, west to east", "Study, north to south"]
  expect measured(other, titles).drawing() == measured(lodge_plan(), titles).drawing()
}

// In the cottage, the gaps are behind the Parlor, the Kitchen, the Bedroom and the Nursery.
test "feet that are too few for a wardrobe's void go to the chimney that shares them" {
  (deal, depths) = each((20, [0, 4, 0, 9]), (17, [0, 5, 10, 0]))
  runs: List<Text> = [
    "Bedroom, north to south",
    "Nursery, north to south",
    "Bedroom to Nursery",
    "Parlor to Kitchen",
  ]
  expect drawn_gaps(GameLog { deal: u32(deal), runs }.replay(House.cottage.deal(deal))) == depths
}
