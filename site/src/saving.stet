// The diary in the browser's storage, along with whatever this tab couldn't save there.
import storage
import ./rules/diary { Diary }
import ./rules/save_format { Save }
import ./rules/unsaved { Unsaved }

const key = "missing-room"

// A slot whose save has failed stops following other tabs. So one slot does all of the writing, and
// the other always has what the browser really holds.
live writer = storage.slot(key, Save {})
live reader = storage.slot(key, Save {})

var unsaved: Unsaved? = none

pub live diary = @unsaved?.merged_with(saved()) else saved()
pub live is_unreadable = @reader.is_unreadable

// A live value would keep one more copy of every game.
fn saved() -> Diary { (copy @reader.value).diary() }

// Makes a change to the newest diary, and saves all of that if there's room.
pub fn change<R: Owned>(make_change: pure fn(edit Diary) -> R) -> R {
  @reader.read_again()
  var mine = copy @diary
  result = make_change(edit mine)
  save = Save.of(mine)
  @writer.set(save)
  @reader.read_again()
  @unsaved = if @writer.has_failed { Unsaved { base: saved(), mine: save.diary() } } else { none }
  result
}
