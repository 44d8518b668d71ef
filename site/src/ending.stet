// How a game came out.
import ./visit

pub view Ending() {
  outcome = visit.game.outcome() else return
  real = visit.game.revealed() else return

  match outcome {
    :proved => {
      <h3>"Found, and proved"</h3>
      <p>
        "You knew where it was after {visit.game.readings.size.with_noun("measurement", "measurements")}."
      </p>
    }
    :lucky => {
      <h3>"Found, on a hunch"</h3>
      <p>"It could have been behind any of {visit.game.findings().suspects.size} wardrobes."</p>
    }
    :missed => {
      <h3>"The wrong wardrobe"</h3>
      <p>"The room was behind the {real.sketch.gap_name(real.secret)} all along."</p>
    }
  }
}
