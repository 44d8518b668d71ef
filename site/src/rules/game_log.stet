// One game, as it's kept: its deal, and what the player did. It's played again when it's loaded,
// so nothing that's saved can break a rule.
import json { Json }
import ./game { Game }
import ./sketch { Sketch }
import ./tape { all_runs }

// With just a deal, this is a game that hasn't begun.
pub data GameLog {
  deal: u32,
  runs: List<Text> = [],  // These are the runs' titles.
  moved: Int? = none,

  // For each hint, how many runs came before it. It's none if this game's hints aren't counted.
  hinted_at: List<Int>? = some([]),
}

GameLog is Json

pub fn GameLog.is_begun(self) -> Bool {
  not @runs.is_empty() or @moved is not none or @hinted_at is some([_, ..])
}

pub fn GameLog.is_under_way(self) -> Bool { not @runs.is_empty() and @moved is none }

pub fn GameLog.is_unaided(self) -> Bool { @hinted_at is some([]) }

// Asking again before the next measurement is the same hint.
pub fn GameLog.counting_hint(self) -> GameLog {
  claim identical(result, GameLog { ..self, hinted_at: result.hinted_at })
  claim (result.hinted_at is none) == (@hinted_at is none)
  claim if @hinted_at is some(hints) {
    result.hinted_at == some(if hints.has(@runs.size) { hints } else { hints + [@runs.size] })
  }

  var hints = @hinted_at else return self
  if not hints.has(@runs.size) { hints.push(@runs.size) }
  GameLog { ..self, hinted_at: hints }
}

pub fn GameLog.recording(self, played: Game) -> GameLog {
  claim result.has_moves_of(played) and result.deal == @deal and result.hinted_at == @hinted_at

  runs = played.readings.map(reading => reading.run.title(played.sketch()))
  GameLog { ..self, runs, moved: played.moved }
}

// Whether this has each of a game's moves, in order, and no others.
pub spec fn GameLog.has_moves_of(self, played: Game) -> Bool {
  @moved == played.moved
    and @runs.size == played.readings.size
    and every index, title in @runs { title == played.readings[index].run.title(played.sketch()) }
}

// A run is saved by its title, so no two may share one. houses.tests checks that of every house.
pub spec fn has_distinct_titles(sketch: Sketch) -> Bool {
  every one in all_runs(sketch) {
    every other in all_runs(sketch) { one == other or one.title(sketch) != other.title(sketch) }
  }
}

pub fn GameLog.replay(self, take dealt: Game) -> Game {
  // Whatever was saved, it can't change the plan or lengthen the tape.
  claim result.is_same_deal(old dealt)

  // A game that was finished comes back finished.
  claim if @moved is some(gap) and (old dealt).sketch().wardrobes().has(gap) {
    result.moved is not none
  }

  // The game that comes back is the one that was recorded.
  spec is_fresh = (old dealt).readings.is_empty() and (old dealt).moved is none
  claim every played: Game {
    if is_fresh
        and @has_moves_of(played)
        and played.is_same_deal(old dealt)
        and has_distinct_titles(played.sketch()) {
      result == played
    }
  }

  runs = all_runs(dealt.sketch())
  for index, title in @runs {
    invariant dealt.is_same_deal(old dealt) and dealt.moved == (old dealt).moved
    invariant every played: Game {
      if is_fresh
          and @has_moves_of(played)
          and played.is_same_deal(old dealt)
          and has_distinct_titles(played.sketch()) {
        dealt.readings == played.readings[..index]
      }
    }

    run = runs.first_where(other => other.title(dealt.sketch()) == title) else continue
    _ = dealt.measure(run)
  }

  if @moved is some(gap) { _ = dealt.move_wardrobe(gap) }
  dealt
}
