import ./houses { House }
import ./random_play { measured_at_random }
import ./tape { all_runs }

fn measured(house: House, deal: Int, titles: [Str]) -> Game {
  var played = house.deal(deal)
  sketch = copy played.sketch()
  for title in titles {
    run = all_runs(sketch).first_where(run => run.title(sketch) == title)
      else panic("there's no such run")
    expect played.measure(run)
  }

  played
}

fn ended(take played: Game) -> Game {
  expect report_on(played) is none and played.move_wardrobe(played.sketch().wardrobes()[0])
  played
}

fn feet_of(readings: [Reading]) -> List<Int> { readings.map(reading => reading.feet) }

fn report_of(played: Game) -> Report { report_on(played) else panic("the game is over") }

test "the report says what each reading ruled out, and leaves the idle ones out of its proof" {
  titles = [
    "Bedroom, north to south",
    "Nursery, north to south",
    "Hall, west to east",
    "Bedroom to Nursery",
  ]
  report = report_of(ended(measured(:cottage, 1, titles)))
  expect report.ruled_out == [[], [2], [], [0]]
  expect report.further.is_empty() and feet_of(report.proof) == [46, 37]
}

// What follows is a slow model, which tries every run and every pair of runs.
fn leaves_one(real: Plan, readings: [Reading]) -> Bool {
  deduce(real.sketch, readings).is_certain()
}

fn fewest_further(real: Plan, taken: [Reading], all: [Reading]) -> Int {
  if leaves_one(real, taken) { return 0 }
  if all.any(one => leaves_one(real, taken + [one])) { return 1 }
  for index, one in all {
    if all[..index].any(other => leaves_one(real, taken + [one, other])) { return 2 }
  }

  3
}

fn expect_sound_report(played: Game) -> Report {
  (report, taken) = (report_of(played), played.readings)
  real = played.revealed() else panic("the game is over")
  all = all_runs(real.sketch).map(run => Reading { run, feet: run.span.length(real.at) - 1 })
  expect min(report.further.size, 3) == fewest_further(real, taken, all)
  expect report.further.all(reading => all.has(reading) and not taken.has(reading))
  for spare in report.further {
    expect not leaves_one(real, taken + report.further.filter(other => other != spare))
  }

  var proof = taken + report.further
  for reading in proof.reversed() {
    others = proof.filter(other => other != reading)
    if leaves_one(real, others) { proof = others }
  }

  expect report.proof == proof and deduce(real.sketch, proof).suspects == [real.secret]
  expect (report.ruled_out.flat_map(gaps => gaps) + played.findings().suspects).sorted()
    == real.sketch.wardrobes()
  report
}

test "in every house, the further runs are as few as trying them all finds" {
  set_time_limit(300s)
  house = each(House.all)
  (deal, used) = each((3, 0), (9, 2), (4, house.allowance), (9, house.allowance))
  _ = expect_sound_report(ended(measured_at_random(house.deal(deal), used, deal)))
}

test "where no two runs would do, the further runs have none to spare and fit the tape" {
  set_time_limit(300s)
  (house, deal) = each((House.rectory, 1), (House.inn, 0), (House.manor, 14))
  expect 3 <= expect_sound_report(ended(house.deal(deal))).further.size <= house.allowance
}
