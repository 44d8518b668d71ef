// What's kept of each house: its games and its records. save_format.stet lays it out for saving.
import ./game { Game, Outcome }
import ./game_log { GameLog }
import ./houses { House, draft_of }
import ./link { Link }
import ./records { Records }

pub data Notes {
  house: House,
  current: GameLog,               // This is just as it was saved, so read it by `game`.
  set_aside: List<GameLog> = [],  // The one that was left longest ago is first.
  records: Records = Records {},
}

// A house that has never been played. save_format.stet says why it has no `hinted_at`.
pub fn Notes.new(house: House) -> Notes {
  claim result.house == house and result.game() == GameLog { deal: house.first_deal }

  Notes { house, current: GameLog { deal: house.first_deal, hinted_at: none } }
}

pub data Diary { last_house: House = House.cottage, pages: List<Notes> = [] }

pub fn Diary.notes(self, house: House) -> Notes {
  claim result.house == house

  @pages.first_where(notes => notes.house == house) else Notes(house)
}

// `seen` is what the change was made from. If a house's notes have changed since then, this returns
// false, since writing over them could give back tape, or a wardrobe that has been moved.
pub fn Diary.write(edit self, notes: Notes, seen: Notes) -> Bool {
  // Every change comes through here, so none can have a seen plan played again.
  proved require notes.keeps_endings(seen)

  claim result == ((old self).notes(notes.house) == seen)
  claim if result { @notes(notes.house) == notes } else { identical(self, old self) }
  claim every house: House {
    house == notes.house or @notes(house) == (old self).notes(house)
  }

  // A reload opens the house where something last happened.
  claim @last_house == if result and notes != seen { notes.house } else { old @last_house }

  if @notes(notes.house) != seen { return false }
  @pages.retain(other => other.house != notes.house)
  @pages.push(notes)
  if notes != seen { @last_house = notes.house }
  true
}

pub fn Diary.follow(edit self, link: Link) {
  claim @last_house == link.house and @notes(link.house).deal() == link.deal
  claim @notes(link.house) == (old self).notes(link.house).at_deal(link.deal)
  claim every house: House {
    house == link.house or @notes(house) == (old self).notes(house)
  }

  seen = @notes(link.house)
  _ = @write(seen.at_deal(link.deal), seen)
  @last_house = link.house
}

// The deal that the house is on.
pub fn Notes.deal(self) -> u32 { @current.deal }

// The game in that deal.
pub fn Notes.game(self) -> GameLog {
  if @current.is_begun() { @current } else { GameLog { deal: @deal() } }
}

// A deal's game, whether the house is on that deal, has left it, or has never come to it.
pub fn Notes.game_in(self, deal: u32) -> GameLog {
  if deal == @deal() { return @game() }
  @set_aside.first_where(game => game.deal == deal and game.is_begun()) else GameLog { deal }
}

pub fn Notes.deals(self) -> List<u32> { @set_aside.map(game => game.deal) + [@deal()] }

// Whether each deal in which a wardrobe had been moved still has the same moves and hints.
pub spec fn Notes.keeps_endings(self, before: Notes) -> Bool {
  every deal: u32 {
    if before.game_in(deal).moved is some(gap)
        and draft_of(before.house).sketch().wardrobes().has(gap) {
      @game_in(deal) == before.game_in(deal)
    }
  }
}

pub fn Notes.counting_hint(self) -> Notes {
  claim identical(result, Notes { ..self, current: result.current })
  claim result.game() == @game().counting_hint()

  Notes { ..self, current: @game().counting_hint() }
}

// Once a hint has been counted, no move makes the game unaided again, or sets that record.
pub proof fn never_forgets_hint(notes: Notes, played: Game) {
  claim not notes.counting_hint().game().is_unaided()
  claim if not notes.game().is_unaided()
      and (played.moved is not none or played.readings.size > 0) {
    not notes.recording(played).game().is_unaided()
      and notes.recording(played).records.fewest_unaided == notes.records.fewest_unaided
  }
}

pub fn Notes.recording(self, played: Game) -> Notes {
  claim result.game().has_moves_of(played) and result.house == @house and result.deal() == @deal()
  claim result.records.is_found == (@records.is_found or played.outcome() is some(:proved | :lucky))
  claim result.set_aside == @set_aside

  // Only a proof sets a record, and a longer one doesn't replace it.
  spec is_best = played.readings.size < (@records.fewest else Int.max_value())
  claim result.records.fewest
    == if played.outcome() == Outcome.proved and is_best {
      some(played.readings.size)
    } else {
      @records.fewest
    }

  // The unaided record is kept in the same way, but only by a game that's known to have no hints.
  spec is_best_unaided = played.readings.size < (@records.fewest_unaided else Int.max_value())
  claim result.current.hinted_at == @game().hinted_at
  claim result.records.fewest_unaided
    == if played.outcome() == Outcome.proved and @game().hinted_at is some([]) and is_best_unaided {
      some(played.readings.size)
    } else {
      @records.fewest_unaided
    }

  game = @game()
  records = @records.best(Records.set_by(played, game.is_unaided()))
  Notes { ..self, current: game.recording(played), records }
}

// Goes to a deal, and sets aside the game that it leaves.
pub fn Notes.at_deal(self, deal: u32) -> Notes {
  claim result.house == @house and result.deal() == deal
  claim result.records == @records
  claim if deal == @deal() { identical(result, self) }
  claim if deal != @deal() and not @has_set_aside(deal) { result.game() == GameLog { deal } }

  // No deal loses a measurement, a hint or its ending.
  claim every other: u32 { result.game_in(other) == @game_in(other) }

  if deal == @deal() { return self }
  left = @game()
  var set_aside = @set_aside.filter(game => game.deal != deal and game.deal != @deal())
  if left.is_begun() { set_aside.push(left) }
  Notes { ..self, current: @game_in(deal), set_aside }
}

pub spec fn Notes.has_set_aside(self, deal: u32) -> Bool {
  any game in @set_aside { game.deal == deal }
}

// No move or hint changes the game in another deal.
pub proof fn play_leaves_other_deals(notes: Notes, played: Game, deal: u32) {
  require deal != notes.deal()
  claim every later in [notes.recording(played), notes.counting_hint()] {
    later.game_in(deal) == notes.game_in(deal)
  }
}

// The deal that "Back to your earlier game" leads to. The game that it leaves goes to the end of
// the line, so each one gets its turn.
pub fn Notes.earlier_deal(self) -> u32? {
  claim if result is some(deal) { deal != @deal() and @game_in(deal).is_under_way() }
  claim if result is none {
    every deal: u32 { deal == @deal() or not @game_in(deal).is_under_way() }
  }

  @set_aside.first_where(game => @is_waiting(game))?.deal
}

// A save that was edited by hand may list a deal twice, and then only one of them counts.
fn Notes.is_waiting(self, game: GameLog) -> Bool {
  game.is_under_way() and game.deal != @deal() and @game_in(game.deal) == game
}

pub fn Notes.dealt_again(self) -> Notes {
  // A plan that has been seen isn't dealt again, and the album loses nothing.
  claim identical(result, @at_deal(result.deal())) and result.game().moved is none
  claim result.house == @house and result.records == @records
  claim @has_set_aside(result.deal()) or result.game() == GameLog { deal: result.deal() }

  // It goes up, and passes over only deals that are finished.
  claim every deal: u32 {
    if 0 < deal -% @deal() < result.deal() -% @deal() { @game_in(deal).moved is not none }
  }

  claim result.deal() != @deal()

  var step: u32 = 1
  while @game_in(@deal() +% step).moved is not none {
    invariant every deal: u32 {
      if 0 < deal -% @deal() < step { @game_in(deal).moved is not none }
    }

    step += 1
  }

  @at_deal(@deal() +% step)
}
