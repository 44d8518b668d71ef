// The notebook's sums, each drawn as two bars.
import ./rules/sums { Sum, Way, find_sums }
import ./visit
import ./words

pub view Sums() {
  live sums = find_sums(visit.game.sketch(), visit.game.readings)

  <section class="sums" hidden={@sums.is_empty()}>
    <h3>"Does it add up?"</h3>
    <ol aria-live="polite">
      for sum in @sums.reversed() { <Comparison sum={sum}/> }
    </ol>
  </section>
}

pub view Comparison(sum: Sum) {
  <li class="sum" class.short={sum.missing() > 0}>
    <Bar way={sum.longer} missing={0}/>
    <Bar way={sum.shorter} missing={sum.missing()}/>
    <p><strong>{words.headline(sum)}</strong> " {words.explanation(sum, visit.game.sketch())}"</p>
  </li>
}

view Bar(way: Way, missing: Int) {
  <small>{way.readings.map(reading => reading.run.title(visit.game.sketch())).join(" + ")}</small>
  <div class="bar">
    <span class="bar-tape" style.flex-grow="{way.total()}">{words.arithmetic(way)}</span>
    if missing > 0 {
      <span class="bar-missing" style.flex-grow="{missing}">"{missing}"</span>
    }
  </div>
}
