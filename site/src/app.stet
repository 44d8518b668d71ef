import ./sheet { Sheet }
import ./visit

view Page() {
  <div class="desk light">
    <header class="masthead">
      <h1>"The Room That’s " <span class="missing">"Missing"</span></h1>
    </header>
    <main>
      <section class="drawing-board" aria-label="Sketch">
        <header><h2>{visit.house.title}</h2></header>
        <Sheet/>
      </section>
    </main>
  </div>
}
