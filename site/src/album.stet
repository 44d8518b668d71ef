// The eight houses, with a picture of each room that has been found.
import icons { Icon }
import widgets/dialog
import ./choosing
import ./drawing/layout { Layout }
import ./drawing/rooms { Block }
import ./drawing/scene { Interior }
import ./rules/diary { Notes }
import ./rules/houses { House, draft_of }
import ./saving
import ./visit

pub view Album(on.close) {
  fn enter(house: House) {
    choosing.enter(house)
    on.close()
  }

  <dialog.Dialog class="album" aria-label="The houses" on.close={on.close()}>
    <header>
      <h2>"Eight houses, each a room short"</h2>
      <button class="ghost icon" aria-label="Close" on.click={on.close()}>
        <Icon name={icons.x}/>
      </button>
    </header>
    <div class="houses">
      for house in House.all {
        notes = saving.diary.notes(house)
        <button
          class="plain house"
          aria-current={if house == visit.house { "true" }}
          on.click={enter(house)}
        >
          if notes.records.is_found {
            <svg viewBox="0 0 480 280" aria-hidden="true"><Interior house={house}/></svg>
          } else {
            <Thumbnail house={house}/>
          }
          <b>{house.title}</b>
          <small>{progress(notes)}</small>
          if notes.records.fewest_unaided is some(used) {
            <span class="unaided">"Unaided with {used}"</span>
          }
        </button>
      }
    </div>
  </dialog.Dialog>
}

view Thumbnail(house: House) {
  sketch = draft_of(house).sketch()
  placed = Layout(sketch, sketch.guess)

  <svg class="thumbnail" viewBox={placed.view_box()} aria-hidden="true">
    for room in sketch.rooms key room.name { <Block area={placed.area(room.walls)}/> }
  </svg>
}

fn progress(notes: Notes) -> Text {
  if notes.records.fewest is some(used) { return "Proved with {used} of {notes.house.allowance}" }
  if notes.records.is_found { return "Found on a hunch" }
  if notes.game().moved is not none { return "Still missing" }
  if not notes.game().runs.is_empty() { return "Under way" }
  "{draft_of(notes.house).sketch().wardrobes().size} wardrobes"
}
