// The report on a game that's over.
import ./visit
import ./words

pub view Report() {
  if visit.real is none { return }

  <section class="report" aria-label="The report">
    <header>
      <h3>"The report"</h3>
      <span class="hint-count">{words.hints_used(visit.hint_count)}</span>
    </header>
  </section>
}
