// The report on a game, once a wardrobe has been moved.
import ./findings { deduce, honors }
import ./further { all_readings, are_real, is_proof, rival, settling_runs }
import ./game { Game }
import ./plan { Plan }
import ./tape { Reading }

// `ruled_out` has the wardrobes that each of the player's readings cleared when it was taken.
pub data Report { ruled_out: List<List<Int>>, further: List<Reading>, proof: List<Reading> }

// Whether none of these readings could be left out of a proof that also has those that are `given`.
spec fn are_all_needed(readings: [Reading], given: [Reading], real: Plan) -> Bool {
  every index in 0..readings.size { not is_proof(given + without(readings, index), real) }
}

spec fn without(readings: [Reading], index: Int) -> [Reading] {
  readings[..index] + readings[index + 1..]
}

// The proof's lengths are real, they alone leave only the real wardrobe, and none can be left out.
spec fn Report.has_proof(self, taken: [Reading], real: Plan) -> Bool {
  are_real(@proof, real)
    and is_proof(@proof, real)
    and are_all_needed(@proof, [], real)
    and every reading in @proof { taken.has(reading) or @further.has(reading) }
}

// The further runs settle it with none to spare. There's one if one would do, or two if two would.
spec fn Report.has_fewest_further(self, taken: [Reading], real: Plan) -> Bool {
  are_real(@further, real)
    and is_proof(taken + @further, real)
    and are_all_needed(@further, taken, real)
    and every one in all_readings(real) {
      (@further.size <= 1 or not is_proof(taken + [one], real))
        and every other in all_readings(real) {
          @further.size <= 2 or not is_proof(taken + [one, other], real)
        }
    }
}

pub fn report_on(played: Game) -> Report? {
  // There's no report until a wardrobe has been moved.
  claim (result is none) == (played.moved is none)
  claim if result is some(report) and played.revealed() is some(real) {
    report.has_proof(played.readings, real) and report.has_fewest_further(played.readings, real)
  }

  real = try played.revealed()
  taken = played.readings
  further = needed(real, taken, settling_runs(real, taken))
  Report { ruled_out: ruled_out(real, taken), further, proof: needed(real, [], taken + further) }
}

fn ruled_out(real: Plan, taken: [Reading]) -> List<List<Int>> {
  suspects = List.filled_by(taken.size + 1, count => deduce(real.sketch, taken[..count]).suspects)
  List.filled_by(
    taken.size,
    index => suspects[index].filter(gap => not suspects[index + 1].has(gap)),
  )
}

// Goes from the last reading to the first, and drops each one without which the rest, along with
// those that are `given`, would still leave only the real wardrobe.
fn needed(real: Plan, given: [Reading], readings: [Reading]) -> List<Reading> {
  proved require honors(real.at, given) and honors(real.at, readings)
  proved require is_proof(given + readings, real)
  claim is_proof(given + result, real) and are_all_needed(result, given, real)
  claim result.size <= readings.size and every reading in result { readings.has(reading) }

  var kept: List<Reading> = readings
  for index in reverse 0..readings.size {
    invariant index <= kept.size <= readings.size
      and every reading in kept { readings.has(reading) }

    // What's kept is always a proof, and each reading that has had its turn is needed in it.
    invariant is_proof(given + kept, real)
    invariant every later in index..kept.size { not is_proof(given + without(kept, later), real) }

    rest = kept[..index] + kept[index + 1..]
    prove every later in index..rest.size { not is_proof(given + without(rest, later), real) } by {
      stays_needed(real, given, kept, index, later)
    }

    if rival(real, given + rest) is none { kept = rest }
  }

  kept
}

// A reading that was needed is still needed once an earlier one has been dropped.
proof fn stays_needed(real: Plan, given: [Reading], kept: [Reading], dropped: Int, later: Int) {
  require 0 <= dropped <= later < kept.size - 1
  require not is_proof(given + without(kept, later + 1), real)
  claim not is_proof(given + without(without(kept, dropped), later), real)
}
