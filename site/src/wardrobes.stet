// The notebook's list of wardrobes, with what's known to be behind each.
import ./choosing
import ./rules/sketch { nook_takes_least, nook_takes_most, room_takes }
import ./visit
import ./why { Why }
import ./words

pub view Wardrobes() {
  live sketch = visit.game.sketch()

  <section>
    <h3>"Behind the wardrobes"</h3>
    <ul class="wardrobes">
      for index in @sketch.wardrobes() {
        gap = @sketch.gaps[index]
        verdict = words.verdict(index, visit.found)
        line = words.line(index, @sketch, visit.found)
        <li id="wardrobe-{index}" class="is-{verdict.name}">
          <span class="wardrobe-room">{@sketch.rooms[gap.room].name}</span>
          <span class="wardrobe-depth">{line}</span>
          if visit.game.moved is none {
            if line != words.unknown {
              <button
                id="why-{index}"
                class="small"
                aria-label="Why? {@sketch.gap_name(index)}"
                aria-expanded={choosing.why == index}
                on.click={choosing.toggle_why(index)}
              >
                "Why?"
              </button>
            }
            <button
              class="small"
              class.primary={verdict == :certain}
              aria-label="Move the {@sketch.gap_name(index)}"
              on.click={choosing.offer_to_move(index)}
            >
              "Move"
            </button>
            if choosing.why == index { <Why gap={index}/> }
          }
        </li>
      }
    </ul>
    <p class="footnote">
      "Counting its wall, a chimney or cupboard takes {nook_takes_least}–{nook_takes_most} ft, and a room {room_takes} or more."
    </p>
  </section>
}
