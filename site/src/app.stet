import icons { Icon }
import widgets/dialog
import widgets/toasts
import ./album { Album }
import ./choosing
import ./ending { Discovery }
import ./help { Help }
import ./links
import ./notebook { Notebook }
import ./notices { Notices }
import ./rules/builder
import ./rules/game { Game }
import ./rules/houses { House }
import ./rules/link { Link }
import ./rules/report
import ./rules/surveyor
import ./saving
import ./sheet { Sheet, TapeGauge }
import ./visit

// The page learns about the real plan only from the moves that are saved. Nothing else on it tries
// a move on a copy of the game, or builds the plan again from its deal's number.
claim never uses builder.build except [House.deal]
claim never uses House.deal except [visit.dealt_game]
claim never uses Game.measure except [visit.measure, visit.saved_game, House.deal]
claim never uses Game.move_wardrobe except [visit.move_wardrobe, visit.saved_game]

// The one move can't be taken back, so the player is always asked first, about that wardrobe.
claim before visit.move_wardrobe(_) { dialog.confirm returned true }
claim before visit.move_wardrobe(gap) { choosing.ask_about(gap) returned true }

// A hint is counted before it's shown, and nothing else asks the surveyor during a game.
claim before choosing.show_hint(_) { visit.count_hint() returned true }
claim never uses surveyor.advise except [choosing.ask_for_hint, House.deal, report.report_on]

// However the player leaves a game, any choice that they had made in it is put away first.
claim before visit.enter(_) { choosing.clear() called }
claim before visit.follow(_) { choosing.clear() called }
claim before visit.deal_again() { choosing.clear() called }

// Every save keeps what this tab couldn't save before, and what other tabs have saved.
claim never uses Storage.set except [saving.change]

// Nothing is ever copied but a link, which has just a house and a deal.
claim before Clipboard.write(text) { Link.address returned text }

view Page() {
  var shows_album = false

  <div class="desk light" on.keydown.escape={choosing.clear()}>
    <header class="masthead">
      <h1>"The Room That’s " <span class="missing">"Missing"</span></h1>
      <button aria-label="Copy link" on.click={links.copy_link()}>
        <Icon name={icons.link}/><span>"Copy link"</span>
      </button>
      <button aria-label="How to play" on.click={help.open(:steps)}>
        <Icon name={icons.book_open}/><span>"How to play"</span>
      </button>
      <button aria-label="Houses" on.click={@shows_album = true}>
        <Icon name={icons.house}/><span>"Houses"</span>
      </button>
    </header>
    <Notices/>
    <main>
      <section class="drawing-board" aria-label="Sketch">
        <header><h2>{visit.house.title}</h2><TapeGauge/></header>
        <Sheet/>
      </section>
      <Notebook/>
    </main>
    if visit.is_looking { <Discovery/> }
    if @shows_album { <Album on.close={@shows_album = false}/> }
    if help.opened_at is not none { <Help/> }
    <dialog.ConfirmDialog/>
    <toasts.ToastList/>
  </div>
}
