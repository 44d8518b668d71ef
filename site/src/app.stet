import icons { Icon }
import widgets/dialog
import ./album { Album }
import ./choosing
import ./ending { Discovery }
import ./notebook { Notebook }
import ./sheet { Sheet, TapeGauge }
import ./visit

view Page() {
  var shows_album = false

  <div class="desk light" on.keydown.escape={choosing.clear()}>
    <header class="masthead">
      <h1>"The Room That’s " <span class="missing">"Missing"</span></h1>
      <button aria-label="Houses" on.click={@shows_album = true}>
        <Icon name={icons.house}/><span>"Houses"</span>
      </button>
    </header>
    <main>
      <section class="drawing-board" aria-label="Sketch">
        <header><h2>{visit.house.title}</h2><TapeGauge/></header>
        <Sheet/>
      </section>
      <Notebook/>
    </main>
    if visit.is_looking { <Discovery/> }
    if @shows_album { <Album on.close={@shows_album = false}/> }
    <dialog.ConfirmDialog/>
  </div>
}
