// Games of random runs, which the tests of the rules and of the page share.
import random
import ./game { Game }
import ./tape { Run, all_runs }

// No two of these are the same, though one's length may follow from the others.
pub fn random_runs(dealt: Game, count: Int, seed: Int) -> List<Run> {
  var rng = random.new(seed)
  rng.sample(all_runs(dealt.sketch()), count)
}

pub fn measured_at_random(take played: Game, count: Int, seed: Int) -> Game {
  for run in random_runs(played, count, seed) { expect played.measure(run) }
  played
}
