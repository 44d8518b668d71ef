// The notebook's sums, and what they say about each wardrobe.
import ./choosing
import ./help
import ./rules/sketch { nook_takes_least, nook_takes_most, room_takes }
import ./rules/sums { Sum, Way, find_sums }
import ./rules/tape { Reading }
import ./visit
import ./words

pub view Sums() {
  live sums = find_sums(visit.game.sketch(), visit.game.readings)

  <section class="sums" hidden={@sums.is_empty()}>
    <h3>"Does it add up?"</h3>
    <ol aria-live="polite">
      for sum in @sums.reversed() { <Comparison sum={sum}/> }
    </ol>
  </section>
}

view Comparison(sum: Sum) {
  <li class="sum" class.short={sum.missing() > 0}>
    <Bar way={sum.longer} missing={0}/>
    <Bar way={sum.shorter} missing={sum.missing()}/>
    <p><strong>{words.headline(sum)}</strong> " {words.explanation(sum, visit.game.sketch())}"</p>
  </li>
}

// The readings whose tapes are lit, and any sums that they make.
pub view Working(readings: [Reading]) {
  <ol class="lengths">
    for index, reading in readings key index { <li><Length reading={reading}/></li> }
  </ol>
  <ol>
    for sum in find_sums(visit.game.sketch(), readings) { <Comparison sum={sum}/> }
  </ol>
}

pub view Length(reading: Reading) {
  <span>
    {reading.run.title(visit.game.sketch())}
    if not visit.game.readings.has(reading) { " " <i class="untaken">"not taken"</i> }
  </span>
  " " <b>"{reading.feet} ft"</b>
}

view Bar(way: Way, missing: Int) {
  <small>{way.readings.map(reading => reading.run.title(visit.game.sketch())).join(" + ")}</small>
  <div class="bar">
    <span class="bar-tape" style.flex-grow="{way.total()}">{words.arithmetic(way)}</span>
    if missing > 0 {
      <span class="bar-missing" style.flex-grow="{missing}">"{missing}"</span>
    }
  </div>
}

pub view Wardrobes() {
  live sketch = visit.game.sketch()

  <section>
    <h3>"Behind the wardrobes"</h3>
    <ul class="wardrobes">
      for index in @sketch.wardrobes() {
        gap = @sketch.gaps[index]
        verdict = words.verdict(index, visit.found)
        line = words.line(index, @sketch, visit.found)
        <li id="wardrobe-{index}" class="is-{verdict.name}">
          <span class="wardrobe-room">{@sketch.rooms[gap.room].name}</span>
          <span class="wardrobe-depth">{line}</span>
          if visit.game.moved is none {
            if line != words.unknown {
              <button
                id="why-{index}"
                class="small"
                aria-label="Why? {@sketch.gap_name(index)}"
                aria-expanded={choosing.why == index}
                on.click={choosing.toggle_why(index)}
              >
                "Why?"
              </button>
            }
            <button
              class="small"
              class.primary={verdict == :certain}
              aria-label="Move the {@sketch.gap_name(index)}"
              on.click={choosing.offer_to_move(index)}
            >
              "Move"
            </button>
            if choosing.why == index { <Why gap={index}/> }
          }
        </li>
      }
    </ul>
    <p class="footnote">
      "Counting its wall, a chimney or cupboard takes {nook_takes_least}–{nook_takes_most} ft, and a room {room_takes} or more."
    </p>
  </section>
}

view Why(gap: Int) {
  // This waits, since putting the tape away scrolls the notebook to its top.
  task come_into_sight {
    await next_draw()
    Window.scroll_into_view("wardrobe-{gap}")
  }

  reasons = choosing.reasons else return

  <div class="why" on.keydown.escape={Window.focus("why-{gap}")}>
    <Working readings={reasons}/>
    <button class="link" on.click={help.open(:rules)}>"See the notebook’s rules"</button>
  </div>
}
