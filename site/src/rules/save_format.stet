// The diary as it's written to the browser. Tabs that run other versions read and write the same
// text, so the layout is the first version's, with each later field added to it:
//
// - The first version kept one game for each house, so the current game's fields are among the
//   house's own. Only a game that's set aside is written as a GameLog.
// - That version didn't count hints, and wrote no `hinted_at`. A game that it began stays
//   uncounted, and has `"hinted_at":null` once it's set aside.
// - A game that hasn't begun may have no `hinted_at` either, and a house's first is still written
//   that way. It's written back as it was read, but `Notes.game` gives it a count of no hints.
// - The first version that set games aside kept only the hints of a finished one, which therefore
//   reads as unfinished.
import json { Json }
import ./diary { Diary, Notes }
import ./game_log { GameLog }
import ./houses { House }
import ./records { Records }

pub data Save { last_house: House = House.cottage, pages: List<SavedNotes> = [] }
Save is Json

pub data SavedNotes {
  house: House,
  deal: u32 = 1,
  runs: List<Text> = [],
  moved: Int? = none,
  hinted_at: List<Int>? = none,
  is_found: Bool = false,
  fewest: Int? = none,
  fewest_unaided: Int? = none,
  set_aside: List<GameLog> = [],
}

SavedNotes is Json

pub fn Save.of(diary: Diary) -> Save {
  Save { last_house: diary.last_house, pages: diary.pages.map(SavedNotes.of) }
}

pub fn Save.diary(self) -> Diary {
  Diary { last_house: @last_house, pages: @pages.map(saved => saved.notes()) }
}

fn SavedNotes.of(notes: Notes) -> SavedNotes {
  SavedNotes {
    house: notes.house,
    deal: notes.current.deal,
    runs: notes.current.runs,
    moved: notes.current.moved,
    hinted_at: notes.current.hinted_at,
    is_found: notes.records.is_found,
    fewest: notes.records.fewest,
    fewest_unaided: notes.records.fewest_unaided,
    set_aside: notes.set_aside,
  }
}

fn SavedNotes.notes(self) -> Notes {
  Notes {
    house: @house,
    current: GameLog { deal: @deal, runs: @runs, moved: @moved, hinted_at: @hinted_at },
    set_aside: @set_aside,
    records: Records { is_found: @is_found, fewest: @fewest, fewest_unaided: @fewest_unaided },
  }
}

// Going between the two layouts loses nothing and adds nothing, either way.
pub proof fn round_trips(diary: Diary, save: Save) {
  claim Save.of(diary).diary() == diary
  claim Save.of(save.diary()) == save
}
