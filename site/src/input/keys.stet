// What the keys do in a game and in a replay. Help lists the commands and the jumps.
import widgets/shortcuts
import ../attempt
import ../helm { Direction }
import ../help
import ../rules/clock { steps_until }
import ../session
import ../sound
import ../turning
import ./pointer

pub type Action = pause | go_back | hurry | restart | leave | stop_watching | ride | mute | help

const game_commands: List<shortcuts.Command<Action>> = [
  shortcuts.Command { id: Action.pause, label: "Pause or resume", keys: "p" },
  shortcuts.Command { id: Action.go_back, label: "Go back ten seconds", keys: "b" },
  shortcuts.Command { id: Action.hurry, label: "Fast forward", keys: "f" },
  shortcuts.Command { id: Action.restart, label: "Start the ring again", keys: "shift+r" },
  shortcuts.Command { id: Action.leave, label: "Choose another ring", keys: "shift+q" },
  shortcuts.Command { id: Action.ride, label: "Follow the moon, or let it circle", keys: "v" },
  shortcuts.Command { id: Action.mute, label: "Sound on or off", keys: "m" },
  shortcuts.Command { id: Action.help, label: "How to play", keys: "?" },
]

const replay_commands = game_commands.filter(
  command => command.id is not :go_back | :restart | :leave
) + [shortcuts.Command { id: Action.stop_watching, label: "Back to the result", keys: "escape" }]

pub live commands = if session.screen == :replay { replay_commands } else { game_commands }

// A jump by seconds lands on a whole second of the clock.
pub type Jump = seconds(F64) | steps(Int) | start | end

pub const jumps: List<shortcuts.Command<Jump>> = [
  shortcuts.Command { id: Jump.seconds(-1.0), label: "Back a second", keys: "left" },
  shortcuts.Command { id: Jump.seconds(1.0), label: "On a second", keys: "right" },
  shortcuts.Command { id: Jump.seconds(-10.0), label: "Back ten seconds", keys: "pagedown" },
  shortcuts.Command { id: Jump.seconds(10.0), label: "On ten seconds", keys: "pageup" },
  shortcuts.Command { id: Jump.steps(-1), label: "Back one step", keys: "shift+left" },
  shortcuts.Command { id: Jump.steps(1), label: "On one step", keys: "shift+right" },
  shortcuts.Command { id: Jump.start, label: "To the start", keys: "home" },
  shortcuts.Command { id: Jump.end, label: "To the end", keys: "end" },
]

// What a key is for in a game, before it's looked for among the commands.
type Role = steer(Direction) | pause

fn role_of(key: KeyEvent) -> Role? {
  match key.key.lower_ascii() {
    "arrowup" | "w" => Role.steer(:outward)
    "arrowdown" | "s" => Role.steer(:inward)
    " " | "enter" => Role.pause
    else => none
  }
}

var listener = shortcuts.Listener()

pub fn press(key: KeyEvent) {
  if key.ctrl or key.meta or key.alt or session.screen is not :play | :replay { return }
  pointer.note_key()
  if session.screen == :play { press_in_game(key) } else { press_in_replay(key) }
}

pub fn release(key: KeyEvent) {
  if role_of(key) is some(:steer(direction)) { attempt.release(direction) }
}

fn press_in_game(key: KeyEvent) {
  match role_of(key) {
    some(:steer(direction)) if session.can_steer => {
      key.prevent_default()
      attempt.press(direction)
    }
    // A button that has the focus gets Space and Enter instead. A click never leaves the focus on
    // one that throws away some of the game, which `Drastic` in controls.stet sees to.
    some(:pause) if Window.find("button:focus", "").is_empty() => {
      key.prevent_default()
      if not key.repeat { session.toggle_pause() }
    }
    else => press_command(key)
  }
}

// A held key goes on jumping.
fn press_in_replay(key: KeyEvent) {
  if @listener.press(key, jumps) is some(jump) { make(jump) } else { press_command(key) }
}

// A held key is one command.
fn press_command(key: KeyEvent) {
  if not key.repeat and @listener.press(key, @commands) is some(chosen) { run(chosen) }
}

fn run(chosen: Action) {
  match chosen {
    :pause => session.toggle_pause()
    :go_back => session.go_back()
    :hurry => session.toggle_hurry()
    :restart => session.restart()
    :leave => session.show_menu()
    :stop_watching => session.stop_watching()
    :ride => turning.toggle_riding()
    :mute => sound.toggle()
    :help => help.open()
  }
}

fn make(jump: Jump) {
  session.go_to(match jump {
    :seconds(by) => steps_until(session.game.seconds.floor() + by)
    :steps(by) => session.step + by
    :start => 0
    :end => session.last_step
  })
}
