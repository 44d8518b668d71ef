// How a game came out.
import widgets/dialog
import ./choosing
import ./drawing/scene { Scene }
import ./stories
import ./visit

pub view Ending() {
  outcome = visit.game.outcome() else return
  real = visit.real else return

  match outcome {
    :proved => {
      <h3>"Found, and proved"</h3>
      <p>"It took you {visit.game.readings.size.with_noun("measurement", "measurements")}."</p>
    }
    :lucky => {
      <h3>"Found, on a hunch"</h3>
      <p>"It could have been behind any of {visit.game.findings().suspects.size} wardrobes."</p>
    }
    :missed => {
      <h3>"The wrong wardrobe"</h3>
      <p>"The room was behind the {real.sketch.gap_name(real.secret)} all along."</p>
    }
  }
  <div class="row">
    if visit.house.next() is some(next) {
      <button class.primary={outcome != :missed} on.click={choosing.enter(next)}>
        "On to {next.title}"
      </button>
    }
    <button class.primary={outcome == :missed} on.click={choosing.play_again()}>
      "Play again"
    </button>
  </div>
  <p class="footnote">
    "Playing again keeps the family’s sketch, and hides the room afresh in a new plan."
  </p>
}

pub view Discovery() {
  gap = visit.game.moved else return
  real = visit.game.revealed() else return
  behind = stories.behind(real, gap)
  story = stories.story(visit.house, behind)

  <dialog.Dialog class="discovery" aria-label="Behind the wardrobe" on.close={visit.stop_looking()}>
    <Scene house={visit.house} behind={behind}/>
    <div class="story">
      <h2>{story.title}</h2>
      <p>{story.text}</p>
      <button class="primary" on.click={visit.stop_looking()}>"See the real plan"</button>
    </div>
  </dialog.Dialog>
}
