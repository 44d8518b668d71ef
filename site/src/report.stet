// The report on a game that's over.
import ./rules/tape { Reading }
import ./visit
import ./words
import ./working { Length, Working }

pub view Report() {
  report = visit.report else return
  real = visit.real else return

  <section class="report" aria-label="The report">
    <header>
      <h3>"The report"</h3>
      <span class="hint-count">{words.hints_used(visit.hint_count)}</span>
    </header>
    if not report.further.is_empty() { <FurtherRuns further={report.further}/> }
    <div class="proof">
      <h4>"The proof"</h4>
      <p class="footnote">
        "These are lit on the plan. They alone leave only the {real.sketch.gap_name(real.secret)}."
      </p>
      <Working readings={report.proof}/>
    </div>
    if not report.ruled_out.is_empty() { <Progress ruled_out={report.ruled_out}/> }
  </section>
}

view FurtherRuns(further: [Reading]) {
  <h4>"{further.size.with_noun("further run", "further runs")} would have settled it"</h4>
  <ol class="lengths further-runs">
    for index, reading in further key index { <li><Length reading={reading}/></li> }
  </ol>
}

view Progress(ruled_out: [List<Int>]) {
  <h4>"What your measurements ruled out"</h4>
  <ol class="lengths progress">
    for index, reading in visit.game.readings key index {
      <li>
        <Length reading={reading}/>
        if not ruled_out[index].is_empty() {
          " " <small>{words.ruled_out(ruled_out[index], visit.game.sketch())}</small>
        }
      </li>
    }
  </ol>
  if ruled_out.all(gaps => gaps.is_empty()) { <p class="footnote">"No wardrobe was ruled out."</p> }
}
