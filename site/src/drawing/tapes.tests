import random
import ../rules/game { Game }
import ../rules/houses { House }
import ../rules/report { report_on }
import ../rules/tape { all_runs }

// Spends the tape as a player could, on runs through one room before any others.
fn crowded(take played: Game, seed: Int) -> Game {
  var rng = random.new(seed), runs = all_runs(played.sketch())
  room = rng.below(played.sketch().rooms.size)
  rng.shuffle(edit runs)
  for run in runs.sorted_by(run => not run.rooms.has(room)) {
    if not played.can_measure() { break }
    if played.findings().known_inside(run.span) is none { expect played.measure(run) }
  }

  played
}

fn are_apart(a: Band, b: Band) -> Bool { a.end <= b.start or b.end <= a.start }

fn expect_readable(house: House, seed: Int) {
  played = crowded(house.deal(seed), seed)
  expect_labels_clear(Layout(played.sketch(), played.drawing()), played.readings)
}

fn expect_labels_clear(placed: Layout, readings: [Reading]) {
  areas = labels(placed, readings)
  expect areas.size == readings.size
  for index, area in areas {
    laid = course(placed, readings[index].run, readings[..index])
    expect laid.start.x - 0.01 <= area.middle().x <= laid.end.x + 0.01
    expect laid.start.y - 0.01 <= area.middle().y <= laid.end.y + 0.01
    for other in areas[..index] {
      expect are_apart(area.across, other.across) or are_apart(area.down, other.down)
    }
  }
}

test "however crowded a room is, each reading is on its own tape and clear of the others" (
  house: House,
  seed: u32,
) {
  set_time_limit(120s)
  expect_readable(house, seed)
}

test "readings at the doorways leave space for one that's taken later along a short wall" {
  expect_readable(:manor, 226)
}

test "on the real plan, the further runs' readings keep clear too" {
  set_time_limit(120s)
  (house, seed) = (each(House.all), each(0..12))
  var played = crowded(house.deal(seed), seed)
  expect played.move_wardrobe(played.sketch().wardrobes()[0])
  real = played.revealed() else panic("the game is over")
  further = report_on(played)?.further else panic("the game is over")
  expect_labels_clear(Layout(real.sketch, real.at), played.readings + further)
}
