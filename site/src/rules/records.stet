// A house's records, which outlast any one game.
import ./game { Game }

pub data Records {
  is_found: Bool = false,
  fewest: Int? = none,          // The fewest measurements that have proved where the room is.
  fewest_unaided: Int? = none,  // The same, in a game with no hints.
}

// The records that this game would set, if there were no others.
pub fn Records.set_by(played: Game, is_unaided: Bool) -> Records {
  outcome = played.outcome()
  fewest = if outcome is some(:proved) { some(played.readings.size) } else { none }
  Records {
    is_found: outcome is some(:proved | :lucky),
    fewest,
    fewest_unaided: if is_unaided { fewest } else { none },
  }
}

// The better of each record.
pub fn Records.best(self, other: Records) -> Records {
  Records {
    is_found: @is_found or other.is_found,
    fewest: fewer(@fewest, other.fewest),
    fewest_unaided: fewer(@fewest_unaided, other.fewest_unaided),
  }
}

fn fewer(one: Int?, other: Int?) -> Int? {
  used = one else return other
  min(used, other else used)
}
