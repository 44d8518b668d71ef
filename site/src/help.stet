// How to play.
import widgets/dialog
import ./rules/lengths { far, wall_thickness }
import ./rules/sketch {
  doorway_clearance, least_shared_wall, nook_takes_least, nook_takes_most, room_takes,
  smallest_room,
}
import ./words { longest_shown }

pub type Part = steps | rules

pub var opened_at: Part? = none

pub fn open(part: Part) {
  @opened_at = part
  if part == :rules { Window.scroll_to("notebook-rules") }
}

pub view Help() {
  <dialog.Dialog class="help" aria-label="How to play" on.close={@opened_at = none}>
    <h2 tabindex="-1" autofocus={@opened_at == Part.steps}>"How to find a missing room"</h2>
    <Example/>
    <ol>
      <li>
        <b>"Don’t trust the sketch. "</b>
        "It shows which rooms adjoin, and which lie along one wall. Every room is at least {smallest_room} ft each way, and more rules are below."
      </li>
      <li>
        <b>"Pick a room, and pull the tape "</b>
        "along a wall or through lined-up doorways. Every wall is 1 ft thick. The sketch stretches to fit, and what you know is inked in."
      </li>
      <li>
        <b>"Measure the same stretch by another route. "</b>
        "Any feet that go missing are behind a fireplace, a cupboard or a wardrobe. Counting its wall, a chimney or cupboard takes {nook_takes_least}–{nook_takes_most} ft, and a wardrobe may hide one of those too. Press “Why?” in the notebook to see the measurements behind a wardrobe’s line."
      </li>
      <li>
        <b>"Move one wardrobe. "</b>
        "Just one of them hides {room_takes} ft or more. There’s enough tape to be sure which, if you spend it well. Hints cost no tape, but they’re counted, and a proof with no hints is unaided. “Copy link” lets a friend try the very same plan."
      </li>
    </ol>
    <NotebookRules/>
    <button class="primary" on.click={@opened_at = none}>"Back to the house"</button>
  </dialog.Dialog>
}

// This has to give all that `is_possible` in findings.stet asks of a house.
view NotebookRules() {
  <h3 id="notebook-rules" tabindex="-1" autofocus={@opened_at == Part.rules}>
    "The rules that the notebook uses"
  </h3>
  <p>
    "These lengths are whole feet, from the middle of one wall to the middle of another. The tape stops at the faces of the walls, so add {wall_thickness} ft to a reading."
  </p>
  <ul>
    <li>
      <b>"Rooms. "</b>
      "A room takes at least {room_takes} ft each way, which is {smallest_room} ft inside."
    </li>
    <li>
      <b>"Walls. "</b>
      "A wall that’s unbroken on the sketch is straight. Walls that only look in line needn’t be."
    </li>
    <li>
      <b>"Voids. "</b>
      "A void is no part of its room. It lies between the room and the straight wall behind, and is as broad as the room. Behind a fireplace or a cupboard, it takes {nook_takes_least} to {nook_takes_most} ft. One wardrobe hides {room_takes} ft or more, and each of the others hides nothing or {nook_takes_least} to {nook_takes_most} ft. So a wardrobe with space for less than {room_takes} ft hides at most {nook_takes_most}."
    </li>
    <li>
      <b>"Neighbors. "</b>
      "Rooms that adjoin on the sketch, before you’ve stretched it, share at least {least_shared_wall} ft of wall, even if a void opens between them. Count that from middle to middle of the walls at its ends, and leave out any void there. Rooms that only meet at a corner don’t adjoin. The real plan may also join two rooms that the sketch keeps apart."
    </li>
    <li>
      <b>"Doorways. "</b>
      "A doorway’s middle is at least {doorway_clearance} ft from the wall on each hand, counted to that wall’s middle. So it needs {2 * doorway_clearance} ft of each room that it joins. Doorways that the tape can run through in one pull have their middles exactly in line."
    </li>
    <li>
      <b>"The courtyard. "</b>
      "A courtyard takes at least {room_takes} ft each way, which is {smallest_room} ft inside, not counting any void beside it."
    </li>
    <li>
      <b>"The house. "</b>
      "The whole house takes at most {far} ft each way, between its outermost walls, with its voids. Where a void could be more than {longest_shown} ft, the notebook gives no upper limit."
    </li>
  </ul>
}

pub view Example() {
  <svg
    class="example"
    viewBox="0 0 320 104"
    role="img"
    aria-label="A passage measures 30 ft, but the two rooms beside it measure 20, so 10 ft is missing."
  >
    <rect class="masonry" width="320" height="104"/>
    <path class="tint-0" d="M6 6h96v16h6v-16h102v48h-102v-16h-6v16h-96z"/>
    <rect class="tint-3" x="6" y="60" width="308" height="38"/>
    <rect class="example-void" x="216" y="6" width="98" height="48"/>
    <path class="tape-face" d="M6 30H210" pathLength="1"/>
    <path class="tape-face" d="M6 79H314" pathLength="1"/>
    <rect class="carcass" x="198" y="14" width="12" height="32"/>
    <g class="reading">
      <rect x="92" y="21" width="26" height="18" rx="4"/>
      <text x="105" y="30">"20"</text>
      <rect x="147" y="70" width="26" height="18" rx="4"/>
      <text x="160" y="79">"30"</text>
    </g>
    <text class="example-note" x="265" y="30">"10 ft missing"</text>
  </svg>
}
