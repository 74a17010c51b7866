import browser
import widgets/dialog
import widgets/shortcuts
import widgets/toasts
import ./attempt
import ./controls
import ./gallery { Gallery }
import ./helm
import ./help { Help }
import ./input/pointer
import ./menu { Menu }
import ./opening
import ./play { Play }
import ./result { Result }
import ./session
import ./records
import ./sound
import ./timeline
import ./unfinished
import ./worlds

// A world goes only after a yes, and nothing else that's kept is saved or deleted by another way.
claim before worlds.delete(_) { dialog.confirm returned true }

// Nor does it go before the page has tried to save its record.
claim before worlds.delete(key) {
  any records.rescue(world) returned _ { world.key == key }
}

claim never uses Storage.set except [
  worlds.save,
  worlds.move_to_file,
  worlds.delete,
  unfinished.save,
  unfinished.delete,
  records.save,
  sound.toggle,
]

// On a phone the page scrolls, and each screen should open at its top.
task open_at_top {
  restart on session.screen

  await next_draw()
  window.scroll_to(0, 0)
}

fn is_on_button() -> Bool { not Window.find("button:focus", "").is_empty() }

view Page() {
  var listener = shortcuts.Listener()

  fn press_key(key: KeyEvent) {
    if key.ctrl or key.meta or key.alt or session.screen is not :play | :replay { return }
    pointer.note_key()
    if helm.direction_of(key.key) is some(direction) and session.can_steer {
      key.prevent_default()
      attempt.press(direction)
    } else if session.screen == :play and key.key is " " | "Enter" and not is_on_button() {
      key.prevent_default()
      if not key.repeat { controls.run(:pause) }
    } else if session.screen == :replay and @listener.press(key, timeline.commands) is some(jump) {
      timeline.run(jump)
    } else if not key.repeat and @listener.press(key, controls.commands) is some(chosen) {
      controls.run(chosen)
    }
  }

  <main
    class="dark"
    class.settling={pointer.is_settling}
    on.keydown={press_key(event)}
    on.keyup={if helm.direction_of(event.key) is some(direction) { attempt.release(direction) }}
  >
    match session.screen {
      :menu => <Menu/>
      :worlds => <Gallery/>
      :play | :replay => <Play/>
      :result => <Result game={session.game} times_back={session.times_back}/>
    }
    if help.is_open { <Help/> }
    <opening.Dialogs/>
    <toasts.ToastList/>
  </main>
}
