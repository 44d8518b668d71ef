// The game that's being played. Each move is saved, and the game follows from what's saved.
import ./drawing/layout { Layout }
import ./rules/diary { Notes }
import ./rules/game { Game }
import ./rules/houses { House }
import ./rules/link { Link }
import ./rules/report { report_on }
import ./rules/tape { Run }
import ./saving

pub var house: House = saving.diary.last_house

live notes = saving.diary.notes(@house)
pub live deal = @notes.deal()
pub live earlier_deal = @notes.earlier_deal()
pub live hint_count = @notes.game().hinted_at?.size
live dealt = dealt_game()
pub live game = saved_game()

// The deal and the wardrobe that the player is looking behind. Another tab may go to another deal
// meanwhile, or play on in place of a move that couldn't be saved.
var looked_into: (u32, Int?)? = none
pub live is_looking = @looked_into == (@deal, @game.moved)

// The look mustn't come back with that game.
task drop_stale_look {
  run while not @is_looking

  stop_looking()
}

// When they've had their look, the page shows the real plan in place of the sketch.
pub live real = if @is_looking { none } else { @game.revealed() }
pub live report = if @is_looking { none } else { report_on(@game) }
pub live found = @real?.in_full() else @game.findings()
pub live placed = Layout(@game.sketch(), @real?.at else @game.drawing())

// These two are functions so that the claims in app.stet can name them.
pub fn dealt_game() -> Game { @house.deal(@deal) }

pub fn saved_game() -> Game { @notes.game().replay(@dealt) }

// A length that's known already isn't worth any tape, so it's left alone.
pub fn measure(run: Run) {
  var played = copy @game
  if @found.known_inside(run.span) is none and played.measure(run) {
    _ = save(@notes.recording(played))
  }
}

pub fn move_wardrobe(gap: Int) {
  var played = copy @game
  if played.move_wardrobe(gap) and save(@notes.recording(played)) { @looked_into = (@deal, gap) }
}

// A game whose hints aren't counted saves none, so only this tab can tell a new one from a repeat.
var last_uncounted_hint: Notes? = none

// Returns false if this tab was behind another, and then the hint mustn't be shown.
pub fn count_hint() -> Bool {
  if @game.moved is not none or not save(@notes.counting_hint()) { return false }
  if @hint_count is none and @last_uncounted_hint != @notes {
    @last_uncounted_hint = @notes
    mark_for_reload(@house)
  }

  true
}

pub fn stop_looking() { @looked_into = none }

pub fn deal_again() { _ = save(@notes.dealt_again()) }

pub fn enter(next: House) {
  @house = next
  @looked_into = none
  mark_for_reload(next)
}

// Saving a change to a game does this too, so it's only needed where no game changes.
fn mark_for_reload(marked: House) { saving.change(it => it.last_house = marked) }

pub fn follow(link: Link) {
  saving.change(it => it.follow(link))
  @house = link.house
}

// Returns false if another tab has played on and this one hadn't heard. It then shows that game.
fn save(changed: Notes) -> Bool {
  proved require changed.keeps_endings(@notes)

  seen = copy @notes
  saving.change(it => it.write(changed, seen))
}
