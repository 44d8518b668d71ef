// The diary as it's written to the browser. Tabs that run other versions read and write the same
// text, so the layout is the first version's, with each later field added to it:
//
// - The first version kept one game for each house, so the current game's fields are among the
//   house's own. Only a game that's set aside is written as a GameLog.
// - That version didn't count hints, and wrote no `hinted_at`. A game that it began stays
//   uncounted, and has `"hinted_at":null` once it's set aside.
// - A game that hasn't begun may have no `hinted_at` either, and a house's first is still written
//   that way. It's written back as it was read, but `Notes.game` gives it a count of no hints.
// - The first version that set games aside kept only the hints of a finished one, which therefore
//   reads as unfinished.
import json { Json }
import ./diary { Diary, Notes }
import ./game_log { GameLog }
import ./houses { House }
import ./records { Records }

pub data Save { last_house: House = House.cottage, pages: List<SavedNotes> = [] }
Save is Json

pub data SavedNotes {
  house: House,
  deal: u32 = 1,
  runs: List<Text> = [],
  moved: Int? = none,
  hinted_at: List<Int>? = none,
  is_found: Bool = false,
  fewest: Int? = none,
  fewest_unaided: Int? = none,
  set_aside: List<GameLog> = [],
}

SavedNotes is Json

// These take what they convert, so that a long list of games is moved and not copied.
pub fn Save.of(take diary: Diary) -> Save {
  Diary { last_house, pages } = take diary
  var saved = List<SavedNotes>()
  for notes in take pages { saved.push(SavedNotes.of(notes)) }
  Save { last_house, pages: saved }
}

pub fn Save.diary(take self) -> Diary {
  Save { last_house, pages } = take self
  var notes = List<Notes>()
  for saved in take pages { notes.push(saved.notes()) }
  Diary { last_house, pages: notes }
}

fn SavedNotes.of(take notes: Notes) -> SavedNotes {
  Notes { house, current, set_aside, records } = take notes
  GameLog { deal, runs, moved, hinted_at } = take current
  Records { is_found, fewest, fewest_unaided } = take records
  SavedNotes { house, deal, runs, moved, hinted_at, is_found, fewest, fewest_unaided, set_aside }
}

fn SavedNotes.notes(take self) -> Notes {
  SavedNotes { house, deal, runs, moved, hinted_at, is_found, fewest, fewest_unaided, set_aside } =
    take self
  current = GameLog { deal, runs, moved, hinted_at }
  Notes { house, current, set_aside, records: Records { is_found, fewest, fewest_unaided } }
}

// Going between the two layouts loses nothing and adds nothing, either way.
pub proof fn round_trips(diary: Diary, save: Save) {
  claim Save.of(diary).diary() == diary
  claim Save.of(save.diary()) == save
}
