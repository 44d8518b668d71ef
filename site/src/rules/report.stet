// The report on a game, once a wardrobe has been moved.
import ./findings { deduce }
import ./further { settles, settling_runs }
import ./game { Game }
import ./plan { Plan }
import ./tape { Reading }

// `ruled_out` has the wardrobes that each of the player's readings cleared when it was taken.
pub data Report { ruled_out: List<List<Int>>, further: List<Reading>, proof: List<Reading> }

pub fn report_on(played: Game) -> Report? {
  real = try played.revealed()
  taken = played.readings
  further = needed(real, taken, settling_runs(real, taken))
  Report { ruled_out: ruled_out(real, taken), further, proof: needed(real, [], taken + further) }
}

fn ruled_out(real: Plan, taken: [Reading]) -> List<List<Int>> {
  suspects = List.filled_by(taken.size + 1, count => deduce(real.sketch, taken[..count]).suspects)
  List.filled_by(
    taken.size,
    index => suspects[index].filter(gap => not suspects[index + 1].has(gap)),
  )
}

// Goes from the last reading to the first, and drops each one without which the rest, along with
// those that are `given`, would still leave only the real wardrobe.
fn needed(real: Plan, given: [Reading], readings: [Reading]) -> List<Reading> {
  var kept: List<Reading> = readings
  for index in reverse 0..readings.size {
    rest = kept[..index] + kept[index + 1..]
    if settles(real, given + rest) { kept = rest }
  }

  kept
}
