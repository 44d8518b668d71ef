// What's saved. A game is kept as the moves that were made, and is played again when it's loaded,
// so nothing that's saved can break a rule.
import json { Json }
import ./game { Game, Outcome }
import ./houses { House, draft_of }
import ./link { Link }
import ./sketch { Sketch }
import ./tape { all_runs }

pub data Notes {
  house: House,
  deal: u32 = 1,
  runs: List<Text> = [],  // These are the runs' titles.
  moved: Int? = none,
  hinted_at: List<Int>? = none,    // For each hint, how many runs came before it. See `hints`.
  is_found: Bool = false,          // This and all below it outlast a new deal.
  fewest: Int? = none,             // The fewest measurements that have proved where the room is.
  fewest_unaided: Int? = none,     // The same, in a game with no hints.
  set_aside: List<SetAside> = [],  // The one that was left longest ago is first.
}

Notes is Json

// What's kept of a deal that the house has left, since a link may lead back to it.
pub data SetAside {
  deal: u32,
  runs: List<Text> = [],
  moved: Int? = none,
  hinted_at: List<Int>? = some([]),
}

SetAside is Json

pub fn SetAside.is_begun(self) -> Bool {
  not @runs.is_empty() or @moved is not none or @hinted_at is some([_, ..])
}

pub fn SetAside.is_under_way(self) -> Bool { not @runs.is_empty() and @moved is none }

pub data Diary { last_house: House = House.cottage, pages: List<Notes> = [] }
Diary is Json

pub fn Diary.notes(self, house: House) -> Notes {
  claim result.house == house

  @pages.first_where(notes => notes.house == house) else Notes { house, deal: house.first_deal }
}

// `seen` is what the change was made from. If a house's notes have changed since then, this returns
// false, since writing over them could give back tape, or a wardrobe that has been moved.
pub fn Diary.write(edit self, notes: Notes, seen: Notes) -> Bool {
  // Every change comes through here, so none can have a seen plan played again.
  proved require notes.keeps_endings(seen)

  claim result == ((old self).notes(notes.house) == seen)
  claim if result { @notes(notes.house) == notes } else { identical(self, old self) }
  claim every house: House {
    house == notes.house or @notes(house) == (old self).notes(house)
  }

  // A reload opens the house where something last happened.
  claim @last_house == if result and notes != seen { notes.house } else { old @last_house }

  if @notes(notes.house) != seen { return false }
  @pages.retain(other => other.house != notes.house)
  @pages.push(notes)
  if notes != seen { @last_house = notes.house }
  true
}

pub fn Diary.follow(edit self, link: Link) {
  claim @last_house == link.house and @notes(link.house).deal == link.deal
  claim @notes(link.house) == (old self).notes(link.house).at_deal(link.deal)
  claim every house: House {
    house == link.house or @notes(house) == (old self).notes(house)
  }

  seen = @notes(link.house)
  _ = @write(seen.at_deal(link.deal), seen)
  @last_house = link.house
}

// A deal's game, whether the house is on that deal, has left it, or has never come to it.
pub fn Notes.game_in(self, deal: u32) -> SetAside {
  if deal == @deal {
    return SetAside { deal, runs: @runs, moved: @moved, hinted_at: @hints() }
  }

  @set_aside.first_where(game => game.deal == deal and game.is_begun()) else SetAside { deal }
}

pub fn Notes.deals(self) -> List<u32> { @set_aside.map(game => game.deal) + [@deal] }

// Whether each deal in which a wardrobe had been moved still has the same moves and hints.
pub spec fn Notes.keeps_endings(self, before: Notes) -> Bool {
  every deal: u32 {
    if before.game_in(deal).moved is some(gap)
        and draft_of(before.house).sketch().wardrobes().has(gap) {
      @game_in(deal) == before.game_in(deal)
    }
  }
}

// It's none for a game that was begun by a version of the page that didn't count hints.
pub fn Notes.hints(self) -> List<Int>? {
  if @hinted_at is none and @runs.is_empty() and @moved is none { some([]) } else { @hinted_at }
}

// Asking again before the next measurement is the same hint.
pub fn Notes.counting_hint(self) -> Notes {
  claim identical(result, Notes { ..self, hinted_at: result.hinted_at })
  claim (result.hints() is none) == (@hints() is none)
  claim if @hints() is some(hints) {
    result.hints() == some(if hints.has(@runs.size) { hints } else { hints + [@runs.size] })
  }

  var hints = @hints() else return self
  if not hints.has(@runs.size) { hints.push(@runs.size) }
  Notes { ..self, hinted_at: hints }
}

pub fn Notes.is_unaided(self) -> Bool { @hints() is some([]) }

// Once a hint has been counted, no move makes the game unaided again, or sets that record.
pub proof fn never_forgets_hint(notes: Notes, played: Game) {
  claim not notes.counting_hint().is_unaided()
  claim if not notes.is_unaided() and (played.moved is not none or played.readings.size > 0) {
    not notes.recording(played).is_unaided()
      and notes.recording(played).fewest_unaided == notes.fewest_unaided
  }
}

// Whether these notes have each of a game's moves, in order, and no others.
pub spec fn Notes.records(self, played: Game) -> Bool {
  @moved == played.moved
    and @runs.size == played.readings.size
    and every index, title in @runs { title == played.readings[index].run.title(played.sketch()) }
}

// A run is saved by its title, so no two may share one. houses.tests checks that of every house.
pub spec fn has_distinct_titles(sketch: Sketch) -> Bool {
  every one in all_runs(sketch) {
    every other in all_runs(sketch) { one == other or one.title(sketch) != other.title(sketch) }
  }
}

pub fn Notes.replay(self, take dealt: Game) -> Game {
  // Whatever was saved, it can't change the plan or lengthen the tape.
  claim result.is_same_deal(old dealt)

  // A game that was finished comes back finished.
  claim if @moved is some(gap) and (old dealt).sketch().wardrobes().has(gap) {
    result.moved is not none
  }

  // The game that comes back is the one that was recorded.
  spec is_fresh = (old dealt).readings.is_empty() and (old dealt).moved is none
  claim every played: Game {
    if is_fresh
        and @records(played)
        and played.is_same_deal(old dealt)
        and has_distinct_titles(played.sketch()) {
      result == played
    }
  }

  runs = all_runs(dealt.sketch())
  for index, title in @runs {
    invariant dealt.is_same_deal(old dealt) and dealt.moved == (old dealt).moved
    invariant every played: Game {
      if is_fresh
          and @records(played)
          and played.is_same_deal(old dealt)
          and has_distinct_titles(played.sketch()) {
        dealt.readings == played.readings[..index]
      }
    }

    run = runs.first_where(other => other.title(dealt.sketch()) == title) else continue
    _ = dealt.measure(run)
  }

  if @moved is some(gap) { _ = dealt.move_wardrobe(gap) }
  dealt
}

pub fn Notes.recording(self, played: Game) -> Notes {
  claim result.records(played) and result.house == @house and result.deal == @deal
  claim result.is_found == (@is_found or played.outcome() is some(:proved | :lucky))
  claim result.set_aside == @set_aside

  // Only a proof sets a record, and a longer one doesn't replace it.
  spec is_best = played.readings.size < (@fewest else Int.max_value())
  claim result.fewest
    == if played.outcome() == Outcome.proved and is_best {
      some(played.readings.size)
    } else {
      @fewest
    }

  // The unaided record is kept in the same way, but only by a game that's known to have no hints.
  spec is_best_unaided = played.readings.size < (@fewest_unaided else Int.max_value())
  claim result.hinted_at == @hints()
  claim result.fewest_unaided
    == if played.outcome() == Outcome.proved and @hints() is some([]) and is_best_unaided {
      some(played.readings.size)
    } else {
      @fewest_unaided
    }

  outcome = played.outcome()
  used = played.readings.size
  Notes {
    ..self,
    runs: played.readings.map(reading => reading.run.title(played.sketch())),
    moved: played.moved,
    hinted_at: @hints(),
    is_found: @is_found or outcome is some(:proved | :lucky),
    fewest: if outcome is some(:proved) { min(used, @fewest else used) } else { @fewest },
    fewest_unaided: if outcome is some(:proved) and @is_unaided() {
      min(used, @fewest_unaided else used)
    } else {
      @fewest_unaided
    },
  }
}

// Goes to a deal, and sets aside the game that it leaves.
pub fn Notes.at_deal(self, deal: u32) -> Notes {
  claim result.house == @house and result.deal == deal
  claim result.is_found == @is_found and result.fewest == @fewest
  claim result.fewest_unaided == @fewest_unaided
  claim if deal == @deal { identical(result, self) }
  claim if deal != @deal and not @has_set_aside(deal) {
    result.runs.is_empty() and result.moved is none and result.hints() is some([])
  }

  // No deal loses a measurement, a hint or its ending.
  claim every other: u32 { result.game_in(other) == @game_in(other) }

  if deal == @deal { return self }
  (left, next) = (@game_in(@deal), @game_in(deal))
  var set_aside = @set_aside.filter(game => game.deal != deal and game.deal != @deal)
  if left.is_begun() { set_aside.push(left) }
  Notes { ..self, deal, runs: next.runs, moved: next.moved, hinted_at: next.hinted_at, set_aside }
}

pub spec fn Notes.has_set_aside(self, deal: u32) -> Bool {
  any game in @set_aside { game.deal == deal }
}

// Going by way of another deal changes nothing about a game, finished or not.
pub proof fn detour_loses_nothing(notes: Notes, detour: u32, deal: u32) {
  spec direct = notes.at_deal(deal)
  spec roundabout = notes.at_deal(detour).at_deal(deal)
  claim roundabout.runs == direct.runs and roundabout.moved == direct.moved
  claim roundabout.hints() == direct.hints()
}

// Nor does any move or hint that's made on the way.
pub proof fn play_leaves_other_deals(notes: Notes, played: Game, deal: u32) {
  require deal != notes.deal
  claim every later in [notes.recording(played), notes.counting_hint()] {
    later.game_in(deal) == notes.game_in(deal)
  }
}

// The deal that "Back to your earlier game" leads to. The game that it leaves goes to the end of
// the line, so each one gets its turn.
pub fn Notes.earlier_deal(self) -> u32? {
  claim if result is some(deal) { deal != @deal and @game_in(deal).is_under_way() }
  claim if result is none {
    every deal: u32 { deal == @deal or not @game_in(deal).is_under_way() }
  }

  @set_aside.first_where(game => @is_waiting(game))?.deal
}

// A save that was edited by hand may list a deal twice, and then only one of them counts.
fn Notes.is_waiting(self, game: SetAside) -> Bool {
  game.is_under_way() and game.deal != @deal and @game_in(game.deal) == game
}

pub fn Notes.dealt_again(self) -> Notes {
  // A plan that has been seen isn't dealt again, and the album loses nothing.
  claim identical(result, @at_deal(result.deal)) and result.moved is none
  claim result.house == @house and result.is_found == @is_found and result.fewest == @fewest
  claim result.fewest_unaided == @fewest_unaided
  claim @has_set_aside(result.deal) or (result.runs.is_empty() and result.hints() is some([]))

  // It goes up, and passes over only deals that are finished.
  claim every deal: u32 {
    if 0 < deal -% @deal < result.deal -% @deal { @game_in(deal).moved is not none }
  }

  claim result.deal != @deal

  var step: u32 = 1
  while @game_in(@deal +% step).moved is not none {
    invariant every deal: u32 {
      if 0 < deal -% @deal < step { @game_in(deal).moved is not none }
    }

    step += 1
  }

  @at_deal(@deal +% step)
}
