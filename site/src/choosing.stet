// Choosing a measurement: first a room, and then where to pull the tape from there.
import ./rules/tape { Run, all_runs }
import ./visit

pub var room: Int? = none

// The run that the pointer or the focus is on, which is tried out on the sketch.
pub var preview: Run? = none

// Every run that has one end in the chosen room.
pub live runs =
  all_runs(visit.game.sketch()).filter(run => @room == run.first_room() or @room == run.last_room())

pub fn toggle_room(picked: Int) {
  @room = if @room == picked or not visit.game.can_measure() { none } else { picked }
  @preview = none
}

pub fn try_out(run: Run?) { @preview = run }

pub fn measure(run: Run) {
  visit.measure(run)
  clear()
}

pub fn clear() {
  @room = none
  @preview = none
}
