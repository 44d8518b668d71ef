// The sheet of paper that the sketch is drawn on.
import page
import extra/gestures { Motion }
import extra/zoomable { Zoom, Zoomable }
import extra/zoomable/zoom { Extent }
import ./choosing
import ./drawing/fixtures { Patterns, SecretRoom, Voids }
import ./drawing/layout { Layout }
import ./drawing/names { RoomNames }
import ./drawing/rooms { Courtyard, Rooms }
import ./controls { Fixtures, Handles, Preview, RoomButtons }
import ./drawing/tapes { Tapes }
import ./visit

const stretch_ms = 1100.0
const most_zoom = 4.0

live lit = if visit.report is some(report) { some(report.proof) } else { choosing.reasons }

// The player's own readings, and then any further runs in the report.
live tapes = visit.game.readings + (visit.report?.further else [])

pub view Sheet() {
  <div id="sheet" class="sheet">
    <Frame key={visit.house}/>
    <svg class="compass" viewBox="-20 -34 40 56" role="img" aria-label="North is up">
      <circle r="12"/>
      <path d="M0 -19L5 0L0 19L-5 0ZM-17 0H17"/>
      <path class="needle" d="M0 -19L5 0H-5Z"/>
      <text y="-23">"N"</text>
    </svg>
  </div>
}

fn focused_control() -> Text? {
  Window.find(".sketch [role=button]", "aria-label").first_where(((_, has_focus)) => has_focus)?.0
}

fn is_cut_off(selector: Str) -> Bool {
  part = page.rect(selector) else return false
  frame = page.rect(".sheet") else return false
  part.x < frame.x
    or part.y < frame.y
    or part.x + part.width > frame.x + frame.width
    or part.y + part.height > frame.y + frame.height
}

view Frame() {
  var zoom = Zoom()

  // A control keeps the focus when its window is left, and hears `focusin` again on coming back.
  var kept_focus: Text? = none

  // A control that was pressed with a mouse or a finger has the focus, but isn't `:focus-visible`.
  fn show_focus() {
    control = page.rect(".sketch :focus-visible") else return
    frame = page.rect(".sheet") else return
    sketch = page.rect(".sketch") else return
    (x, y) = (frame.width / 2.0, frame.height / 2.0)
    dx = frame.x + x - (control.x + control.width / 2.0)
    dy = frame.y + y - (control.y + control.height / 2.0)
    if dx.abs() <= x and dy.abs() <= y { return }

    // This drags the control to the middle of the frame, or as near as the sketch's edges allow.
    across = Extent(frame.width, sketch.width / @zoom.scale)
    down = Extent(frame.height, sketch.height / @zoom.scale)
    @zoom.follow(Motion { x, y, dx, dy }, across, down, most_zoom)

    // In a short window, the browser scrolls the page to where the control used to be.
    Window.scroll_into_view("sheet")
  }

  // A zoomed sketch goes back to showing it all, if that's needed to show each lit tape.
  fn show_lit_tapes() {
    if @zoom.scale == 1.0 { return }
    for index in 0..(@lit?.size else 0) {
      if is_cut_off(".sketch > :nth-child({index + 1} of .tape.lit)") { @zoom = Zoom() }
    }
  }

  task follow_lit_tapes {
    restart on @lit, choosing.why

    await next_draw()
    show_lit_tapes()
  }

  <Zoomable
    label="Sketch of {visit.house.title}"
    zoom={edit @zoom}
    fills={true}
    most={most_zoom}
    on.focusout={@kept_focus = focused_control()}
    on.focusin={if focused_control() != @kept_focus { show_focus() }}
  >
    <Drawing
      target={visit.placed}
      on.stretched={
        show_focus()
        show_lit_tapes()
      }
    />
  </Zoomable>
}

view Drawing(target: Layout, on.stretched) {
  var placed = target

  task stretch {
    restart on target.at

    start = @placed
    if start.at != target.at and not Window.matches_media("(prefers-reduced-motion: reduce)") {
      began = await Window.next_frame()
      loop {
        share = (await Window.next_frame() - began) / stretch_ms
        if share >= 1.0 { break }
        @placed = start.toward(target, 1.0 - (1.0 - share).pow(3.0))
      }
    }

    @placed = target
    await next_draw()
    await on.stretched()
  }

  <svg class="sketch" viewBox={@placed.view_box()}>
    <Patterns/>
    <Courtyard placed={@placed}/>
    <Rooms placed={@placed} found={visit.found} readings={visit.game.readings}/>
    <Voids placed={@placed} found={visit.found}/>
    if visit.real is some(real) {
      <SecretRoom placed={@placed} found={visit.found} secret={real.secret}/>
    }
    <RoomButtons placed={@placed}/>
    <Preview placed={@placed}/>
    <Tapes placed={@placed} readings={@tapes} taken={visit.game.readings.size} lit={@lit}/>
    <Fixtures placed={@placed}/>
    <RoomNames placed={@placed} found={visit.found} readings={@tapes}/>
    <Handles placed={@placed}/>
  </svg>
}

pub view TapeGauge() {
  live left = visit.game.measurements_left()

  <div class="gauge">
    <span>"{@left.with_noun("measurement", "measurements")} left"</span>
    <span class="gauge-tape" aria-hidden="true">
      for index in 0..visit.game.allowance { <i class.spent={index >= @left}></i> }
    </span>
  </div>
}
