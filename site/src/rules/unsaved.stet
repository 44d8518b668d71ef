// Putting what a tab couldn't save together with what other tabs have saved since.
import ./diary { Diary, Notes }
import ./game_log { GameLog }
import ./houses { House }

// `base` is what the browser held when it refused `mine`.
pub data Unsaved { base: Diary, mine: Diary }

pub fn Unsaved.merged_with(self, saved: Diary) -> Diary {
  claim if saved == @base { result == @mine } else { result.last_house == saved.last_house }
  claim every house: House {
    result.notes(house)
      == merged_notes(@base.notes(house), @mine.notes(house), @theirs(saved, house))
  }

  if saved == @base { return @mine }
  pages = House.all.map(house => {
    merged_notes(@base.notes(house), @mine.notes(house), @theirs(saved, house))
  })

  Diary { last_house: saved.last_house, pages }
}

// No tab takes a house out of the diary. If one has gone, the save was erased, maybe to make room.
pub fn Unsaved.theirs(self, saved: Diary, house: House) -> Notes {
  spec is_there = any notes in saved.pages { notes.house == house }
  claim result == if is_there { saved.notes(house) } else { @base.notes(house) }

  saved.pages.first_where(notes => notes.house == house) else @base.notes(house)
}

pub fn merged_notes(base: Notes, mine: Notes, theirs: Notes) -> Notes {
  // A house that only one side has touched is as that side left it.
  claim if theirs == base { result == mine }
  claim if mine == base { result == theirs }

  // Otherwise the other tab's game stays on the screen, and each deal is settled by itself.
  claim if theirs != base {
    result.house == theirs.house and result.deal() == theirs.deal()
  }

  claim every deal: u32 {
    result.game_in(deal)
      == merged_game(base.game_in(deal), mine.game_in(deal), theirs.game_in(deal))
  }

  if theirs == base { return mine }
  if mine == base { return theirs }
  their_deals = theirs.deals()
  deals = their_deals + mine.deals().filter(deal => not their_deals.has(deal))
  games = deals.map(deal => settled(deal, base, mine, theirs))
  set_aside = games.filter(game => game.deal != theirs.deal() and game.is_begun())
  prove every game in set_aside { game == settled(game.deal, base, mine, theirs) }
  prove every deal: u32 {
    if deal != theirs.deal() and settled(deal, base, mine, theirs).is_begun() {
      deals.has(deal)
        and games.has(settled(deal, base, mine, theirs))
        and set_aside.has(settled(deal, base, mine, theirs))
    }
  }

  Notes {
    ..theirs,
    current: settled(theirs.deal(), base, mine, theirs),
    records: mine.records.best(theirs.records),
    set_aside,
  }
}

fn settled(deal: u32, base: Notes, mine: Notes, theirs: Notes) -> GameLog {
  claim result.deal == deal and (result.is_begun() or result == GameLog { deal })
  claim if result.is_begun() { mine.deals().has(deal) or theirs.deals().has(deal) }

  merged_game(base.game_in(deal), mine.game_in(deal), theirs.game_in(deal))
}

pub fn merged_game(base: GameLog, mine: GameLog, theirs: GameLog) -> GameLog {
  // This tab's game is kept, unless another tab has played on in it.
  claim if theirs == base { result == mine }
  claim if theirs != base { result.runs == theirs.runs and result.moved == theirs.moved }

  // Even then, the player has seen this tab's hints, so they count in a game that goes on.
  claim if theirs != base and theirs.moved is not none { result == theirs }
  claim if theirs != base and theirs.hinted_at is some(hints) {
    result.hinted_at is some(kept) and kept.starts_with(hints)
  }

  claim if mine != base and theirs.moved is none and mine.hinted_at is some([_, ..]) {
    result.hinted_at is not some([])
  }

  if theirs == base { return mine }
  if mine == base or theirs.moved is not none { return theirs }
  hints = theirs.hinted_at else return theirs
  GameLog { ..theirs, hinted_at: hints + (mine.hinted_at else []).filter(at => not hints.has(at)) }
}

// No ending that's saved is undone.
pub proof fn keeps_saved_endings(base: Notes, mine: Notes, theirs: Notes) {
  require mine.keeps_endings(base) and theirs.house == base.house
  claim merged_notes(base, mine, theirs).keeps_endings(theirs)
}

// No record is lost or made up, where both tabs have played in a house.
pub proof fn keeps_records(base: Notes, mine: Notes, theirs: Notes) {
  require mine != base and theirs != base

  spec merged = merged_notes(base, mine, theirs)
  claim merged.records.is_found == (mine.records.is_found or theirs.records.is_found)
  claim is_best(merged.records.fewest, mine.records.fewest, theirs.records.fewest)
  claim is_best(
    merged.records.fewest_unaided, mine.records.fewest_unaided, theirs.records.fewest_unaided,
  )
}

pub spec fn is_best(record: Int?, one: Int?, other: Int?) -> Bool {
  (record == one or record == other) and every side in [one, other] {
    if side is some(used) { record is some(kept) and kept <= used }
  }
}
