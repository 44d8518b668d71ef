// The sheet of paper that the sketch is drawn on.
import extra/zoomable { Zoomable }
import ./drawing/fixtures { Patterns, SecretRoom, Voids }
import ./drawing/layout { Layout }
import ./drawing/names { RoomNames }
import ./drawing/rooms { Courtyard, Rooms }
import ./controls { Fixtures, Handles, Preview, RoomButtons }
import ./drawing/tapes { Tapes }
import ./visit

const stretch_ms = 1100.0

pub view Sheet() {
  <div class="sheet">
    <Zoomable label="Sketch of {visit.house.title}" fills={true} most={4.0} key={visit.house}>
      <Drawing target={visit.placed}/>
    </Zoomable>
    <svg class="compass" viewBox="-20 -34 40 56" role="img" aria-label="North is up">
      <circle r="12"/>
      <path d="M0 -19L5 0L0 19L-5 0ZM-17 0H17"/>
      <path class="needle" d="M0 -19L5 0H-5Z"/>
      <text y="-23">"N"</text>
    </svg>
  </div>
}

view Drawing(target: Layout) {
  var placed = target

  task stretch {
    restart on target.at

    start = @placed
    if start.at != target.at and not Window.matches_media("(prefers-reduced-motion: reduce)") {
      began = await Window.next_frame()
      loop {
        share = (await Window.next_frame() - began) / stretch_ms
        if share >= 1.0 { break }
        @placed = start.toward(target, 1.0 - (1.0 - share).pow(3.0))
      }
    }

    @placed = target
  }

  <svg class="sketch" viewBox={@placed.view_box()}>
    <Patterns/>
    <Courtyard placed={@placed}/>
    <Rooms placed={@placed} found={visit.found} readings={visit.game.readings}/>
    <Voids placed={@placed} found={visit.found}/>
    if visit.real is some(real) {
      <SecretRoom placed={@placed} found={visit.found} secret={real.secret}/>
    }
    <RoomButtons placed={@placed}/>
    <Preview placed={@placed}/>
    <Tapes placed={@placed} readings={visit.game.readings}/>
    <Fixtures placed={@placed}/>
    <RoomNames placed={@placed} found={visit.found} readings={visit.game.readings}/>
    <Handles placed={@placed}/>
  </svg>
}

pub view TapeGauge() {
  live left = visit.game.measurements_left()

  <div class="gauge">
    <span>"{@left.with_noun("measurement", "measurements")} left"</span>
    <span class="gauge-tape" aria-hidden="true">
      for index in 0..visit.game.allowance { <i class.spent={index >= @left}></i> }
    </span>
  </div>
}
