// How to play.
import widgets/dialog
import ./rules/sketch { nook_takes_least, nook_takes_most, room_takes, smallest_room }

pub view Help(on.close) {
  <dialog.Dialog class="help" aria-label="How to play" on.close={on.close()}>
    <h2 tabindex="-1" autofocus>"How to find a missing room"</h2>
    <Example/>
    <ol>
      <li>
        <b>"Don’t trust the sketch. "</b>
        "It shows which rooms adjoin, and which lie along one wall. Every room is at least {smallest_room} ft each way, and the rest is guesswork."
      </li>
      <li>
        <b>"Pick a room, and pull the tape "</b>
        "along a wall or through lined-up doorways. Every wall is 1 ft thick. The sketch stretches to fit, and what you know is inked in."
      </li>
      <li>
        <b>"Measure the same stretch by another route. "</b>
        "Any feet that go missing are behind a fireplace, a cupboard or a wardrobe. Counting its wall, a chimney or cupboard takes {nook_takes_least}–{nook_takes_most} ft, and a wardrobe may hide one of those too."
      </li>
      <li>
        <b>"Move one wardrobe. "</b>
        "Just one of them hides {room_takes} ft or more. There’s enough tape to be sure which, if you spend it well."
      </li>
    </ol>
    <button class="primary" on.click={on.close()}>"Back to the house"</button>
  </dialog.Dialog>
}

pub view Example() {
  <svg
    class="example"
    viewBox="0 0 320 104"
    role="img"
    aria-label="A passage measures 30 ft, but the two rooms beside it measure 20, so 10 ft is missing."
  >
    <rect class="masonry" width="320" height="104"/>
    <path class="tint-0" d="M6 6h96v16h6v-16h102v48h-102v-16h-6v16h-96z"/>
    <rect class="tint-3" x="6" y="60" width="308" height="38"/>
    <rect class="example-void" x="216" y="6" width="98" height="48"/>
    <path class="tape-face" d="M6 30H210" pathLength="1"/>
    <path class="tape-face" d="M6 79H314" pathLength="1"/>
    <rect class="carcass" x="198" y="14" width="12" height="32"/>
    <g class="reading">
      <rect x="92" y="21" width="26" height="18" rx="4"/>
      <text x="105" y="30">"20"</text>
      <rect x="147" y="70" width="26" height="18" rx="4"/>
      <text x="160" y="79">"30"</text>
    </g>
    <text class="example-note" x="265" y="30">"10 ft missing"</text>
  </svg>
}
