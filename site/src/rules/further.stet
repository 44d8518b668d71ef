// The further runs that would have settled where the room is.
//
// Great Wyvern has over 2,000 pairs of runs, which are too many to deduce from one by one. So each
// try that fails leaves a blind spot, which is a long list of runs that leave doubt even when
// they're all taken. No later try is made within one.
import ./findings { deduce, sparing }
import ./plan { Plan }
import ./surveyor { advise }
import ./tape { Reading, Run, all_runs }

// Returns none if these runs settle it.
fn blind_spot(real: Plan, taken: [Reading], tried: [Reading]) -> List<Reading>? {
  readings = taken + tried
  rival = try deduce(real.sketch, readings).suspects.first_where(gap => gap != real.secret)
  sparing(rival, real.sketch, readings, all_readings(real))
}

fn reading_of(run: Run, real: Plan) -> Reading { Reading { run, feet: run.span.inside(real.at) } }

fn all_readings(real: Plan) -> List<Reading> {
  all_runs(real.sketch).map(run => reading_of(run, real))
}

// No readings, then each one, and then each pair.
fn few_of(readings: [Reading]) -> List<List<Reading>> {
  var sets: List<List<Reading>> = [[]]
  for one in readings { sets.push([one]) }
  for index, one in readings {
    for other in readings[index + 1..] { sets.push([one, other]) }
  }

  sets
}

// It's as few as would do, if that's two or fewer. Otherwise some of them may be spare.
pub fn settling_runs(real: Plan, taken: [Reading]) -> List<Reading> {
  choices = all_readings(real)
  var spots = List<List<Reading>>()
  for tried in few_of(choices) {
    if spots.any(spot => tried.all(reading => spot.has(reading))) { continue }
    spots.push(blind_spot(real, taken, tried) else return tried)
  }

  // The surveyor's runs make sums that a player could follow. If she's stumped, it takes them all.
  var advised = List<Reading>()
  while advise(real.sketch, deduce(real.sketch, taken + advised)) is some(advice) {
    advised.push(reading_of(advice.run, real))
  }

  if settles(real, taken + advised) { return advised }
  if settles(real, taken + choices) { choices } else { panic("the tape is enough in every deal") }
}

// Whether these readings leave only the real wardrobe.
pub fn settles(real: Plan, readings: [Reading]) -> Bool {
  deduce(real.sketch, readings).suspects == [real.secret]
}
