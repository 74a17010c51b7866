import widgets/shortcuts
import ./controls
import ./helm
import ./panel
import ./session
import ./sky { Sky }

view Page() {
  var listener = shortcuts.Listener()

  fn press_key(key: KeyEvent) {
    if key.ctrl or key.meta or key.alt { return }
    if helm.direction_of(key.key) is some(direction) and session.phase == :playing {
      key.prevent_default()
      session.press(direction)
    } else if not key.repeat and @listener.press(key, controls.commands) is some(chosen) {
      controls.run(chosen)
    }
  }

  <main
    class="game dark"
    on.keydown={press_key(event)}
    on.keyup={if helm.direction_of(event.key) is some(direction) { session.release(direction) }}
  >
    <div class="stage">
      <Sky/>
      <panel.Coach/>
      if session.phase == :paused {
        <div class="paused">
          <h2>"Paused"</h2>
          <button class="primary" on.click={session.resume()}>"Resume"</button>
        </div>
      }
    </div>
    <aside class="panel">
      <hgroup>
        <p class="eyebrow">"Shepherd of the Dust"</p>
        <h1>{session.game.level.title}</h1>
        <p class="story">{session.game.level.story}</p>
      </hgroup>
      <panel.Progress/>
      <panel.Ledger/>
      <panel.Collisions/>
      <controls.Controls/>
    </aside>
  </main>
}
