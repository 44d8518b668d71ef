// A small house that the tests of the rules share.
import ./draft { Draft, bare, fitted }
import ./bounds { Bounds }
import ./lengths { Positions, exactly }
import ./plan { Plan }
import ./game { Game }
import ./sketch { Sketch }
import ./tape { Run, all_runs }

pub fn lodge() -> Sketch {
  Draft {
    map: """
      LLSSKK
      LLSSKK
      HHHHKK
      HHHHKK
      """,
    legend: [
      fitted('L', "Library", :wardrobe, :west),
      fitted('S', "Study", :chimney, :east),
      fitted('H', "Hall", :wardrobe, :south),
      bare('K', "Kitchen"),
    ],
    doorways: "LS LH HK",
  }.sketch()
}

// The lodge's rooms are these sizes inside, and its gaps take up what's left over.
pub fn lodge_positions(library: Int, study: Int, hall_down: Int, gaps: [Int]) -> Positions {
  drawn = lodge()
  sizes = [
    exactly(drawn.rooms[0].walls.across, library + 1),
    exactly(drawn.rooms[0].walls.down, 14 + 1),
    exactly(drawn.rooms[1].walls.across, study + 1),
    exactly(drawn.rooms[2].walls.down, hall_down + 1),
    exactly(drawn.rooms[3].walls.across, 17 + 1),
  ]
  depths = List.filled_by(gaps.size, gap => exactly(drawn.gaps[gap].depth(), gaps[gap]))
  Bounds().narrowed(sizes).narrowed(depths).narrowed(drawn.limits()).example()
}

// The Library is 12 by 14, the Study 10 by 14, the Hall 37 by 9 and the Kitchen 17 by 27. The
// Library's wardrobe hides 10 ft, the Study's chimney takes 4, and the Hall's wardrobe hides 3.
pub fn lodge_plan() -> Plan {
  Plan.checked(lodge(), lodge_positions(12, 10, 9, [10, 4, 3]), 0) else panic("the plan is sound")
}

pub fn lodge_run(title: Str) -> Run {
  drawn = lodge()
  all_runs(drawn).first_where(run => run.title(drawn) == title) else panic("there's no such run")
}

// A game in which the runs with these titles have been measured.
pub fn measured(real: Plan, titles: [Str]) -> Game {
  var played = Game(real, 6)
  for title in titles { expect played.measure(lodge_run(title)) }
  played
}
