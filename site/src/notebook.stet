// The notebook beside the sketch: what to do next, and what has been found so far.
import icons { Icon }
import ./choosing
import ./ending { Ending }
import ./help { Example }
import ./report { Report }
import ./rules/link { Link }
import ./rules/sketch { Sketch }
import ./rules/surveyor { Advice }
import ./sum_bars { Sums }
import ./visit
import ./wardrobes { Wardrobes }

pub view Notebook() {
  task show_next_step {
    restart on choosing.room, visit.game.moved, visit.house, visit.deal

    Window.scroll("notebook", 0, 0)
  }

  <aside id="notebook" class="notebook" aria-label="Notebook" tabindex="-1">
    if visit.earlier_deal is some(deal) { <WayBack deal={deal}/> }
    <section class="next-step">
      if choosing.room is some(room) { <RunChoices room={room}/> } else { <Prompt/> }
    </section>
    <Report/>
    <Wardrobes/>
    <Sums/>
    <Measurements/>
  </aside>
}

view WayBack(deal: u32) {
  fn go_back() { choosing.follow(Link { house: visit.house, deal }) }

  <div class="way-back">
    <button on.click={go_back()}><Icon name={icons.undo_2}/>"Back to your earlier game"</button>
  </div>
}

view Prompt() {
  if visit.game.moved is not none {
    <Ending/>
  } else if visit.found.suspects is [only] {
    <h3>"Only one wardrobe is left"</h3>
    <p>"The room has to be behind the {visit.game.sketch().gap_name(only)}. Go and move it."</p>
  } else if visit.game.can_measure() {
    <Invitation/>
  } else {
    <h3>"The tape has run out"</h3>
    <p>
      "{visit.found.suspects.size} wardrobes could still hide the room. Follow your hunch, and move one."
    </p>
  }
}

view Invitation() {
  if visit.game.readings.is_empty() {
    <h3>"One of these wardrobes hides a room"</h3>
    <p>
      "The family’s sketch has the proportions all wrong, but you’ve brought a tape. Measure one stretch of the house by two routes, and see whether they agree."
    </p>
    <p><b>"Pick a room on the sketch to begin."</b></p>
    <Example/>
  } else {
    <h3>"Pick a room to measure from"</h3>
    <p>"Compare a run that ends at a wardrobe with one that goes past it."</p>
  }
  <div class="row">
    <button on.click={choosing.ask_for_hint()}>
      <Icon name={icons.lightbulb}/>"Give me a hint"
    </button>
  </div>
}

fn hint_text(advice: Advice, sketch: Sketch, left: Int) -> Text {
  (run, wardrobe) = (advice.run.title(sketch), sketch.gap_name(advice.wardrobe))
  if advice.count > left {
    return "Testing the {wardrobe} would take {advice.count} measurements, and you have only {left}. “{run}” would be the first, but you may have to follow a hunch."
  }

  helpers = if advice.count == 1 { "It" } else { "With {advice.count - 1} more after it, that" }
  "Try “{run}”. {helpers} would test the {wardrobe}."
}

view RunChoices(room: Int) {
  live sketch = visit.game.sketch()

  <header>
    <h3>"From the {@sketch.rooms[room].name}"</h3>
    <button class="ghost small" on.click={choosing.clear()}>"Cancel"</button>
  </header>
  if choosing.hint is some(advice) {
    <p class="hint">{hint_text(advice, @sketch, visit.game.measurements_left())}</p>
  }
  <div class="choices">
    for run in choosing.runs key run.title(@sketch) {
      known = visit.found.known_inside(run.span)
      <button
        class.hinted={choosing.hint?.run == run}
        autofocus={choosing.hint?.run == run}
        disabled={known is not none}
        on.click={choosing.measure(run)}
        on.pointerenter={if known is none { choosing.try_out(run) }}
        on.pointerleave={choosing.try_out(none)}
        on.focus={choosing.try_out(run)}
        on.blur={choosing.try_out(none)}
      >
        <Icon name={if run.axis == :across { icons.move_horizontal } else { icons.move_vertical }}/>
        {run.title(@sketch)}
        if known is some(feet) { ": known to be {feet} ft" }
      </button>
    }
  </div>
}

view Measurements() {
  <section>
    <h3>"Measurements"</h3>
    if visit.game.readings.is_empty() { <p class="muted">"None yet. Every wall is 1 ft thick."</p> }
    <ol class="measurements" aria-live="polite">
      for index, reading in visit.game.readings key index {
        <li><span>{reading.run.title(visit.game.sketch())}</span> <b>"{reading.feet} ft"</b></li>
      }
    </ol>
  </section>
}
