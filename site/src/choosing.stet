// Choosing what to do: a room and then where to pull the tape from there, a wardrobe to ask "Why?"
// about or to move, or another game to go to.
import widgets/dialog
import ./reasons { reasons_for }
import ./rules/houses { House }
import ./rules/link { Link }
import ./rules/surveyor { Advice, advise }
import ./rules/tape { Run, all_runs }
import ./visit
import ./words

pub var room: Int? = none

// The run that the pointer or the focus is on, which is tried out on the sketch.
pub var preview: Run? = none

// Every run that has one end in the chosen room.
pub live runs =
  all_runs(visit.game.sketch()).filter(run => @room == run.first_room() or @room == run.last_room())

// This doesn't follow the game, or another tab's move would turn it into a hint that wasn't
// counted.
pub var hint: Advice? = none

// The wardrobe whose "Why?" is open, and the readings that it lists. No room is picked meanwhile.
pub var why: Int? = none

pub live reasons = @why.map(gap => reasons_for(gap, visit.game.sketch(), visit.game.readings))

// Another tab may play on while a choice is open. The room stays picked while there's tape for it.
task drop_stale_choice {
  restart on visit.deal, visit.game.readings, visit.game.moved

  @preview = none
  @why = none
  if @hint is not none or not visit.game.can_measure() { clear() }
}

pub fn ask_for_hint() {
  advice = advise(visit.game.sketch(), visit.found) else return
  if visit.count_hint() { show_hint(advice) }
}

// This is a function so that the claim in app.stet can name it.
pub fn show_hint(advice: Advice) {
  @why = none
  @hint = advice
  @preview = advice.run
  @room = advice.run.first_room()
}

pub fn toggle_room(picked: Int) {
  @why = none
  @hint = none
  @room = if @room == picked or not visit.game.can_measure() { none } else { picked }
  @preview = none
}

pub fn toggle_why(gap: Int) {
  put_tape_away()
  @why = if @why == gap { none } else { gap }
}

pub fn try_out(run: Run?) { @preview = run }

pub fn measure(run: Run) {
  visit.measure(run)
  clear()
}

// A choice belongs to one game, so each of these three ways to leave a game puts it away.
// `drop_stale_choice` isn't enough, since that lets a picked room outlast a change of deal.
pub fn enter(house: House) {
  clear()
  visit.enter(house)
}

pub fn follow(link: Link) {
  clear()
  visit.follow(link)
}

pub fn play_again() {
  clear()
  visit.deal_again()
}

pub fn clear() {
  put_tape_away()
  @why = none
}

fn put_tape_away() {
  @hint = none
  @room = none
  @preview = none
}

pub action offer_to_move(gap: Int) {
  skip if running

  put_tape_away()
  deal = visit.deal
  is_agreed = await ask_about(gap)

  // Another tab may have started the house again while the question was open.
  if is_agreed and visit.deal == deal { visit.move_wardrobe(gap) }
}

// This is a function so that the claim in app.stet can name the wardrobe that was asked about.
pub fn ask_about(gap: Int) -> Bool {
  question = "Move the {visit.game.sketch().gap_name(gap)}?"
  detail = "{words.chances(gap, visit.found)} You only get to move one."
  await dialog.confirm(question, detail: detail, accept: "Move it", decline: "Not yet")
}
