// The notice that the saved games couldn't be read.
import icons { Icon }
import ./visit

pub view FreshStart() {
  <div class="fresh-start alert warning" role="alert">
    <p>"Your saved games couldn’t be read, so the page has started afresh."</p>
    <button class="ghost icon" aria-label="Dismiss" on.click={visit.dismiss_notice()}>
      <Icon name={icons.x}/>
    </button>
  </div>
}
