import widgets/dialog
import ./choosing
import ./ending { Discovery }
import ./notebook { Notebook }
import ./sheet { Sheet, TapeGauge }
import ./visit

view Page() {
  <div class="desk light" on.keydown.escape={choosing.clear()}>
    <header class="masthead">
      <h1>"The Room That’s " <span class="missing">"Missing"</span></h1>
    </header>
    <main>
      <section class="drawing-board" aria-label="Sketch">
        <header><h2>{visit.house.title}</h2><TapeGauge/></header>
        <Sheet/>
      </section>
      <Notebook/>
    </main>
    if visit.is_looking { <Discovery/> }
    <dialog.ConfirmDialog/>
  </div>
}
