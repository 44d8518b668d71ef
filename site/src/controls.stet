// The parts of the sketch that can be pressed.
import ./choosing
import ./drawing/fixtures { Furniture, placement, upright }
import ./drawing/layout { Layout, foot }
import ./drawing/rooms { Block }
import ./drawing/shapes { Point, point_on }
import ./drawing/tapes { EndWalls, Tape, course }
import ./rules/tape { Run }
import ./visit
import ./words

// SVG has no button of its own. The second half of a double click is ignored, since it may land on
// a handle that has only just appeared, and waste the tape.
//
// As on a real button, a key that's held presses once: Enter as it goes down, and Space as it comes
// up. Otherwise letting go of Space would answer the dialog that it had just opened.
view Pressable(label: Str, on.press, children: view(), ...g) {
  var is_space_down = false

  <g
    role="button"
    tabindex="0"
    aria-label={label}
    on.click={if event.click_count <= 1 { on.press() }}
    on.keydown.enter.prevent={if not event.repeat { on.press() }}
    on.keydown.space.prevent={@is_space_down = true}
    on.keyup.space={
      if @is_space_down { on.press() }
      @is_space_down = false
    }
    ...
  >
    children()
  </g>
}

pub view RoomButtons(placed: Layout) {
  if not visit.game.can_measure() { return }
  for index, room in placed.sketch.rooms key index {
    <Pressable
      class="room-button"
      label={room.name}
      aria-pressed={choosing.room == index}
      on.press={choosing.toggle_room(index)}
    >
      <Block area={placed.room_floor(index)}/>
    </Pressable>
  }
}

pub view Fixtures(placed: Layout) {
  for index, gap in placed.sketch.gaps key index {
    <g transform={placement(placed, gap)}>
      if gap.front == :wardrobe and visit.game.moved is none {
        verdict = words.verdict(index, visit.found)
        <Pressable
          class="wardrobe is-{verdict.name}"
          label={placed.sketch.gap_name(index)}
          on.press={choosing.offer_to_move(index)}
        >
          <Furniture front={gap.front}/>
          <g class="tag" transform="translate(0 9) {upright(gap)}">
            <circle r="8"/>
            <text>{verdict.sign}</text>
          </g>
        </Pressable>
      } else {
        <g class.moved={visit.game.moved == index}><Furniture front={gap.front}/></g>
      }
    </g>
  }
}

pub view Preview(placed: Layout) {
  for run in choosing.runs key run.title(placed.sketch) {
    if visit.found.known_inside(run.span) is none {
      <path class="offered" d={course(placed, run, visit.game.readings).path()}/>
    }
  }
  if choosing.preview is some(run) {
    <g class="preview" key={run.title(placed.sketch)}>
      <EndWalls placed={placed} run={run}/>
      <Tape laid={course(placed, run, visit.game.readings)}/>
    </g>
  }
}

// A handle keeps its press from the zoomable frame, which would take a quick press on a room and
// then on a handle for a double click.
pub view Handles(placed: Layout) {
  for run in choosing.runs key run.title(placed.sketch) {
    if visit.found.known_inside(run.span) is not none { continue }
    spot = handle_spot(placed, run)
    <Pressable
      class="handle"
      class.hinted={choosing.hint?.run == run}
      label="Pull the tape: {run.title(placed.sketch)}"
      transform="translate({spot.pair()}) scale({placed.label_scale()}) rotate({if run.axis == :across { 0 } else { 90 }})"
      on.press={choosing.measure(run)}
      on.pointerdown={event.stop_propagation()}
      on.pointerenter={choosing.try_out(run)}
      on.pointerleave={choosing.try_out(none)}
      on.focus={choosing.try_out(run)}
      on.blur={choosing.try_out(none)}
    >
      <circle r="14"/>
      <path d="M-8 0H8M-4 -4L-8 0L-4 4M4 -4L8 0L4 4"/>
    </Pressable>
  }
}

// A run through doorways has its handle just short of the far end from the chosen room.
fn handle_spot(placed: Layout, run: Run) -> Point {
  laid = course(placed, run, visit.game.readings)
  mark = run.sightline else return laid.label
  is_outward = choosing.room == run.first_room()
  far_room = if is_outward { run.last_room() } else { run.first_room() }
  length = placed.clear_floor(far_room).along(run.axis).grown(-1.7 * foot)
  point_on(run.axis, if is_outward { length.end } else { length.start }, placed.at[mark])
}
