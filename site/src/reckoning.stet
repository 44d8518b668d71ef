// The notebook's sums, and what they say about each wardrobe.
import ./choosing
import ./rules/sketch { nook_takes_least, nook_takes_most, room_takes }
import ./rules/sums { Way, find_sums }
import ./visit
import ./words

pub view Sums() {
  live sums = find_sums(visit.game.sketch(), visit.game.readings)

  <section hidden={@sums.is_empty()}>
    <h3>"Does it add up?"</h3>
    <ol aria-live="polite">
      for sum in @sums.reversed() {
        <li class="sum" class.short={sum.missing() > 0}>
          <Bar way={sum.longer} missing={0}/>
          <Bar way={sum.shorter} missing={sum.missing()}/>
          <p>
            <strong>{words.headline(sum)}</strong> " {words.explanation(sum, visit.game.sketch())}"
          </p>
        </li>
      }
    </ol>
  </section>
}

view Bar(way: Way, missing: Int) {
  <small>{way.readings.map(reading => reading.run.title(visit.game.sketch())).join(" + ")}</small>
  <div class="bar">
    <span class="bar-tape" style.flex-grow="{way.total()}">{words.arithmetic(way)}</span>
    if missing > 0 {
      <span class="bar-missing" style.flex-grow="{missing}">"{missing}"</span>
    }
  </div>
}

pub view Wardrobes() {
  live sketch = visit.game.sketch()

  <section>
    <h3>"Behind the wardrobes"</h3>
    <ul class="wardrobes">
      for index in @sketch.wardrobes() {
        gap = @sketch.gaps[index]
        verdict = words.verdict(index, visit.found)
        <li class="is-{verdict.name}">
          <span class="wardrobe-room">{@sketch.rooms[gap.room].name}</span>
          <span class="wardrobe-depth">
            {words.behind(gap, visit.found)}
            match verdict {
              :suspect => ""
              :cleared => ", no room"
              :certain => ", a room!"
            }
          </span>
          if visit.game.moved is none {
            <button
              class="small"
              class.primary={verdict == :certain}
              aria-label="Move the {@sketch.gap_name(index)}"
              on.click={choosing.offer_to_move(index)}
            >
              "Move"
            </button>
          }
        </li>
      }
    </ul>
    <p class="footnote">
      "Counting its wall, a chimney or cupboard takes {nook_takes_least}–{nook_takes_most} ft, and a room {room_takes} or more."
    </p>
  </section>
}
