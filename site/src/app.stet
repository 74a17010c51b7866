import browser
import widgets/dialog
import widgets/toasts
import ./gallery { Gallery }
import ./help { Help }
import ./input/keys
import ./input/pointer
import ./menu { Menu }
import ./opening
import ./play { Play }
import ./records
import ./result { Result }
import ./session
import ./sound
import ./unfinished
import ./worlds

// A world goes only after a yes, and nothing else that's kept is saved or deleted by another way.
claim before worlds.delete(_) { dialog.confirm returned true }

// Nor does it go before the page has tried to save its record.
claim before worlds.delete(key) {
  any records.rescue(world) returned _ { world.key == key }
}

claim never uses Storage.set except [
  worlds.save,
  worlds.move_to_file,
  worlds.delete,
  unfinished.save,
  unfinished.delete,
  records.save,
  sound.toggle,
]

// On a phone the page scrolls, and each screen should open at its top.
task open_at_top {
  restart on session.screen

  await next_draw()
  window.scroll_to(0, 0)
}

view Page() {
  <main
    class="dark"
    class.settling={pointer.is_settling}
    on.keydown={keys.press(event)}
    on.keyup={keys.release(event)}
  >
    match session.screen {
      :menu => <Menu/>
      :worlds => <Gallery/>
      :play | :replay => <Play/>
      :result => <Result game={session.game} times_back={session.times_back}/>
    }
    if help.is_open { <Help on.close={help.close()}/> }
    <opening.Dialogs/>
    <toasts.ToastList/>
  </main>
}
