// What "Why?" opens, under a wardrobe's line.
import ./choosing
import ./help
import ./working { Working }

pub view Why(gap: Int) {
  // This waits, since putting the tape away scrolls the notebook to its top.
  task come_into_sight {
    await next_draw()
    Window.scroll_into_view("wardrobe-{gap}")
  }

  reasons = choosing.reasons else return

  <div class="why" on.keydown.escape={Window.focus("why-{gap}")}>
    <Working readings={reasons}/>
    <button class="link" on.click={help.open(:rules)}>"See the notebook’s rules"</button>
  </div>
}
