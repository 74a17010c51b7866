// The buttons, the slider and the keys.
import icons { Icon }
import widgets/shortcuts
import ./help
import ./input/pointer { Grip }
import ./rules/game { furthest_orbit, nearest_orbit }
import ./session
import ./sound
import ./timeline { Timeline }
import ./turning

// The slider's thumb is this wide, and stops half of that short of each end.
const thumb_pixels = 16.0

pub type Action = pause | go_back | hurry | restart | leave | stop_watching | ride | mute | help

const game_commands: List<shortcuts.Command<Action>> = [
  shortcuts.Command { id: Action.pause, label: "Pause or resume", keys: "p" },
  shortcuts.Command { id: Action.go_back, label: "Go back ten seconds", keys: "b" },
  shortcuts.Command { id: Action.hurry, label: "Fast forward", keys: "f" },
  shortcuts.Command { id: Action.restart, label: "Start the ring again", keys: "shift+r" },
  shortcuts.Command { id: Action.leave, label: "Choose another ring", keys: "shift+q" },
  shortcuts.Command { id: Action.ride, label: "Follow the moon, or let it circle", keys: "v" },
  shortcuts.Command { id: Action.mute, label: "Sound on or off", keys: "m" },
  shortcuts.Command { id: Action.help, label: "How to play", keys: "?" },
]

const replay_commands = game_commands.filter(
  command => command.id is not :go_back | :restart | :leave
) + [shortcuts.Command { id: Action.stop_watching, label: "Back to the result", keys: "escape" }]

pub live commands = if session.screen == :replay { replay_commands } else { game_commands }

pub fn run(chosen: Action) {
  match chosen {
    :pause => session.toggle_pause()
    :go_back => session.go_back()
    :hurry => session.toggle_hurry()
    :restart => session.restart()
    :leave => session.show_menu()
    :stop_watching => session.stop_watching()
    :ride => turning.toggle_riding()
    :mute => sound.toggle()
    :help => help.open()
  }
}

pub view Controls() {
  live is_replay = session.screen == :replay

  <section class="controls" aria-label="Controls">
    if @is_replay { <Timeline/> } else { <Orbit/> }
    <div class="buttons" class.four={not @is_replay}>
      <button id="pause" autofocus={@is_replay} on.click={run(:pause)}>
        if session.is_paused {
          <Icon name={icons.play}/> "Play"
        } else {
          <Icon name={icons.pause}/> "Pause"
        }
      </button>
      if not @is_replay { <Back/> }
      <button aria-pressed={session.is_hurrying} on.click={run(:hurry)}>
        <Icon name={icons.fast_forward}/>
        "Fast"
      </button>
      if @is_replay {
        <button on.click={run(:stop_watching)}><Icon name={icons.undo_2}/>"Result"</button>
      } else {
        <Drastic on.click={run(:restart)}><Icon name={icons.rotate_ccw}/>"Restart"</Drastic>
      }
    </div>
    <div class="buttons minor">
      if not @is_replay {
        <button class="ghost" on.click={run(:leave)}><Icon name={icons.orbit}/>"Rings"</button>
      }
      <button class="ghost" aria-pressed={turning.is_riding} on.click={run(:ride)}>
        <Icon name={icons.locate_fixed}/>
        "Follow"
      </button>
      <button class="ghost" aria-pressed={not sound.is_muted} on.click={run(:mute)}>
        <Icon name={if sound.is_muted { icons.volume_x } else { icons.volume_2 }}/>
        "Sound"
      </button>
      <button class="ghost" on.click={run(:help)}>
        <Icon name={icons.circle_question_mark}/>"Help"
      </button>
    </div>
  </section>
}

view Back() {
  if session.is_ending {
    // The button leaves a gap, so that a late press doesn't land on another.
    <span></span>
  } else {
    <Drastic
      on.click={run(:go_back)}
      on.keydown.enter={if event.repeat { event.prevent_default() }}
    >
      <Icon name={icons.rewind}/>
      "Back 10 s"
    </Drastic>
  }
}

// A button that throws away some of the game. A pointer gives the focus to Pause in its place, so
// that Space and Enter press it only if it was reached by Tab.
view Drastic(children: view(), ...button) {
  <button on.mousedown.prevent={Window.focus("pause")} ...>children()</button>
}

view Orbit() {
  <div class="orbit">
    <span aria-hidden="true">"Inward"</span>
    <div class="track">
      <input
        type="range"
        aria-label="Moon's orbit"
        min={nearest_orbit}
        max={furthest_orbit}
        step="0.005"
        disabled={not session.can_steer}
        value={session.aim}
        on.input={session.steer_to(value)}
      />
      <Grip class="cover" orbit_under={orbit_along} is_cover/>
    </div>
    <span aria-hidden="true">"Outward"</span>
  </div>
}

fn orbit_along(event: PointerEvent) -> F64 {
  share = (event.x - thumb_pixels / 2.0) / (event.width - thumb_pixels)
  nearest_orbit + share * (furthest_orbit - nearest_orbit)
}
