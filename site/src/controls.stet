// The buttons and the slider beside the ring.
import icons { Icon }
import ./help
import ./input/pointer { Grip }
import ./rules/game { furthest_orbit, nearest_orbit }
import ./session
import ./sound
import ./timeline { Timeline }
import ./turning

// The slider's thumb is this wide, and stops half of that short of each end.
const thumb_pixels = 16.0

pub view Controls() {
  live is_replay = session.screen == :replay

  <section class="controls" aria-label="Controls">
    if @is_replay { <Timeline/> } else { <Orbit/> }
    <div class="buttons" class.four={not @is_replay}>
      <button id="pause" autofocus={@is_replay} on.click={session.toggle_pause()}>
        if session.is_paused {
          <Icon name={icons.play}/> "Play"
        } else {
          <Icon name={icons.pause}/> "Pause"
        }
      </button>
      if not @is_replay { <Back/> }
      <button aria-pressed={session.is_hurrying} on.click={session.toggle_hurry()}>
        <Icon name={icons.fast_forward}/>
        "Fast"
      </button>
      if @is_replay {
        <button on.click={session.stop_watching()}><Icon name={icons.undo_2}/>"Result"</button>
      } else {
        <Drastic on.click={session.restart()}><Icon name={icons.rotate_ccw}/>"Restart"</Drastic>
      }
    </div>
    <div class="buttons minor">
      if not @is_replay {
        <button class="ghost" on.click={session.show_menu()}>
          <Icon name={icons.orbit}/>"Rings"
        </button>
      }
      <button class="ghost" aria-pressed={turning.is_riding} on.click={turning.toggle_riding()}>
        <Icon name={icons.locate_fixed}/>
        "Follow"
      </button>
      <button class="ghost" aria-pressed={not sound.is_muted} on.click={sound.toggle()}>
        <Icon name={if sound.is_muted { icons.volume_x } else { icons.volume_2 }}/>
        "Sound"
      </button>
      <button class="ghost" on.click={help.open()}>
        <Icon name={icons.circle_question_mark}/>"Help"
      </button>
    </div>
  </section>
}

view Back() {
  if session.is_ending {
    // The button leaves a gap, so that a late press doesn't land on another.
    <span></span>
  } else {
    <Drastic
      on.click={session.go_back()}
      on.keydown.enter={if event.repeat { event.prevent_default() }}
    >
      <Icon name={icons.rewind}/>
      "Back 10 s"
    </Drastic>
  }
}

// A button that throws away some of the game. A pointer gives the focus to Pause in its place, so
// that Space and Enter press it only if it was reached by Tab.
view Drastic(children: view(), ...button) {
  <button on.mousedown.prevent={Window.focus("pause")} ...>children()</button>
}

view Orbit() {
  <div class="orbit">
    <span aria-hidden="true">"Inward"</span>
    <div class="track">
      <input
        type="range"
        aria-label="Moon's orbit"
        min={nearest_orbit}
        max={furthest_orbit}
        step="0.005"
        disabled={not session.can_steer}
        value={session.aim}
        on.input={session.steer_to(value)}
      />
      <Grip class="cover" orbit_under={orbit_along} is_cover/>
    </div>
    <span aria-hidden="true">"Outward"</span>
  </div>
}

fn orbit_along(event: PointerEvent) -> F64 {
  share = (event.x - thumb_pixels / 2.0) / (event.width - thumb_pixels)
  nearest_orbit + share * (furthest_orbit - nearest_orbit)
}
