import ./game { Game }
import ./lodge { lodge, lodge_plan, lodge_positions, lodge_run, measured }
import ./plan { Plan }

fn depth_ranges(played: Game) -> List<(Int, Int)> {
  bounds = played.findings().bounds
  played.sketch().gaps.map(gap => (bounds.least(gap.depth()), bounds.most(gap.depth())))
}

test "every wardrobe is a suspect until two routes can be compared" {
  expect measured(lodge_plan(), []).findings().suspects == [0, 2]
  expect measured(lodge_plan(), ["Hall, west to east"]).findings().suspects == [0, 2]
}

test "a chimney explains only some of 14 missing feet" {
  played = measured(lodge_plan(), ["Hall, west to east", "Library to Study"])
  expect played.findings().suspects == [0]
  expect depth_ranges(played) == [(9, 11), (3, 5), (0, 5)]
}

test "clearing every other wardrobe finds the room too" {
  played = measured(lodge_plan(), ["Kitchen, north to south", "Library to Hall"])
  expect played.findings().suspects == [0]
  expect depth_ranges(played)[2] == (3, 3)
}

test "a length is known only if it follows from the readings" {
  found = measured(lodge_plan(), ["Library, west to east", "Library to Study"]).findings()
  expect found.known_inside(lodge_run("Study, west to east").span) == 10
  expect found.known_inside(lodge_run("Hall, west to east").span) is none
}

test "a wardrobe that hides something hides at least 3 ft" {
  real = Plan.checked(lodge(), lodge_positions(12, 10, 9, [3, 4, 9]), 2) else panic("it's sound")

  // 7 ft is missing. If the chimney took 5, that would leave the wardrobe only 2.
  played = measured(real, ["Hall, west to east", "Library to Study"])
  expect depth_ranges(played)[..2] == [(3, 4), (3, 4)]
}

test "a wardrobe that has no space for a cupboard is on a plain wall" {
  real = Plan.checked(lodge(), lodge_positions(12, 10, 9, [0, 5, 9]), 2) else panic("it's sound")
  played = measured(real, ["Hall, west to east", "Library to Study"])
  expect depth_ranges(played)[..2] == [(0, 0), (5, 5)]
}
