// The further runs that would have settled where the room is.
import ./findings { could_hide_room, deduce, honors, sparing }
import ./plan { Plan }
import ./surveyor { advise }
import ./tape { Reading, all_runs }

// Whether these readings leave the room nowhere to be but where it is.
pub spec fn is_proof(readings: [Reading], real: Plan) -> Bool {
  every gap: Int {
    gap == real.secret or not could_hide_room(gap, real.sketch, readings)
  }
}

// Whether each is what a tape would read in the real house, along a run that it could take.
pub spec fn are_real(readings: [Reading], real: Plan) -> Bool {
  honors(real.at, readings) and every reading in readings { all_runs(real.sketch).has(reading.run) }
}

// A wardrobe that hides no room, but that these readings haven't ruled out.
pub fn rival(real: Plan, readings: [Reading]) -> Int? {
  proved require honors(real.at, readings)
  claim (result is none) == is_proof(readings, real)
  claim if result is some(gap) {
    gap != real.secret and could_hide_room(gap, real.sketch, readings)
  }

  deduce(real.sketch, readings).suspects.first_where(gap => gap != real.secret)
}

pub fn all_readings(real: Plan) -> List<Reading> {
  claim are_real(result, real)
  claim every reading: Reading {
    if are_real([reading], real) { result.has(reading) }
  }

  all_runs(real.sketch).map(run => Reading { run, feet: run.span.inside(real.at) })
}

// Great Wyvern has over 2,000 pairs of runs, which are too many to deduce from one by one. So each
// try that fails leaves a blind spot, which is a long list of runs that leave doubt even when
// they're all taken. A later try that's within one needs no deducing.
fn would_settle(
  real: Plan,
  taken: [Reading],
  tried: [Reading],
  edit spots: List<List<Reading>>,
) -> Bool {
  proved require honors(real.at, taken) and honors(real.at, tried)
  proved require are_blind(spots, real, taken)
  claim result == is_proof(taken + tried, real) and are_blind(spots, real, taken)

  if spots.any(spot => tried.all(reading => spot.has(reading))) { return false }
  readings = taken + tried
  suspect = rival(real, readings) else return true
  spots.push(sparing(suspect, real.sketch, readings, all_readings(real)))
  false
}

spec fn are_blind(spots: [List<Reading>], real: Plan, taken: [Reading]) -> Bool {
  every spot in spots { not is_proof(taken + spot, real) }
}

// If there are more than two, some of them may be spare.
pub fn settling_runs(real: Plan, taken: [Reading]) -> List<Reading> {
  proved require honors(real.at, taken)
  claim are_real(result, real) and is_proof(taken + result, real)
  claim every one in all_readings(real) {
    if is_proof(taken + [one], real) { result.size <= 1 }
  }

  claim every one in all_readings(real) {
    every other in all_readings(real) {
      if is_proof(taken + [one, other], real) { result.size <= 2 }
    }
  }

  if rival(real, taken) is none { return [] }
  choices = all_readings(real)
  var spots = List<List<Reading>>()
  for one in choices {
    if would_settle(real, taken, [one], edit spots) { return [one] }
  }

  for done, one in choices {
    invariant every first in choices[..done] {
      every second in choices { not is_proof(taken + [first, second], real) }
    }

    for tried, other in choices {
      invariant every second in choices[..tried] { not is_proof(taken + [one, second], real) }

      pair = [copy one, copy other]
      if would_settle(real, taken, pair, edit spots) { return pair }
    }
  }

  // The surveyor's runs make sums that a player could follow. If she's stumped, it takes them all.
  advised = follow_advice(real, taken)
  if rival(real, taken + advised) is none { return advised }
  if rival(real, taken + choices) is none { choices } else { panic("every deal can be settled") }
}

// The runs that the hints would give from here on, with no limit on the tape.
fn follow_advice(real: Plan, taken: [Reading]) -> List<Reading> {
  claim are_real(result, real)

  var readings: List<Reading> = taken
  while advise(real.sketch, deduce(real.sketch, readings)) is some(advice) {
    readings.push(
      all_readings(real).first_where(reading => reading.run == advice.run)
        else panic("she advises a run")
    )
  }

  readings[taken.size..]
}
