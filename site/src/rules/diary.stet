// What's saved. A game is kept as the moves that were made, and is played again when it's loaded,
// so nothing that's saved can break a rule.
import json { Json }
import ./game { Game }
import ./houses { House }
import ./tape { all_runs }

pub data Notes {
  house: House,
  deal: u32 = 1,
  runs: List<Text> = [],  // These are the runs' titles.
  moved: Int? = none,
  is_found: Bool = false,  // This and `fewest` outlast a new deal.
  fewest: Int? = none,     // The fewest measurements that have proved where the room is.
}

Notes is Json

pub data Diary { last_house: House = House.cottage, pages: List<Notes> = [] }
Diary is Json

pub fn Diary.notes(self, house: House) -> Notes {
  @pages.first_where(notes => notes.house == house) else Notes { house, deal: house.first_deal }
}

pub fn Diary.write(edit self, notes: Notes) {
  @pages.retain(other => other.house != notes.house)
  @pages.push(notes)
}

pub fn Notes.replay(self, take dealt: Game) -> Game {
  runs = all_runs(dealt.sketch())
  for title in @runs {
    run = runs.first_where(other => other.title(dealt.sketch()) == title) else continue
    _ = dealt.measure(run)
  }

  if @moved is some(gap) { _ = dealt.move_wardrobe(gap) }
  dealt
}

pub fn Notes.recording(self, played: Game) -> Notes {
  outcome = played.outcome()
  used = played.readings.size
  Notes {
    ..self,
    runs: played.readings.map(reading => reading.run.title(played.sketch())),
    moved: played.moved,
    is_found: @is_found or outcome is some(:proved | :lucky),
    fewest: if outcome is some(:proved) { min(used, @fewest else used) } else { @fewest },
  }
}

pub fn Notes.dealt_again(self) -> Notes {
  Notes { ..self, deal: @deal +% 1, runs: [], moved: none }
}
