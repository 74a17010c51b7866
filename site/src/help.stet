// How to play, and what the picture means.
import widgets/dialog
import widgets/shortcuts
import ./input/keys
import ./session

pub var is_open = false

pub fn open() {
  session.pause()
  @is_open = true
}

pub fn close() { @is_open = false }

pub view Help(on.close) {
  <dialog.Dialog class="help" aria-label="How to play" on.close={on.close()}>
    // The focus would otherwise start at the last button, and scroll the rules out of sight.
    <h2 tabindex="-1" autofocus>"How to play"</h2>
    <p>"Grow one body to the target size, before too much of the dust is lost."</p>
    <ol>
      <li>
        <strong>"Steer in and out. "</strong>
        "Press or drag on the sky, roll the wheel, or hold ↑ and ↓. You choose only the moon's orbit."
      </li>
      <li>
        <strong class="stuck">"Gold ripples gather. "</strong>
        "Dust that passes near the moon starts to swing, and grains that meet gently stick together."
      </li>
      <li>
        <strong class="shattered">"Red ripples shatter. "</strong>
        "Keep the dust just outside the red band. Fast collisions cost dust: "
        "each one grinds a grain away, as an orange ember, and undoes a clump's latest mergers."
      </li>
      <li>
        <strong>"Every pass herds. "</strong>
        "Dust ends up further from the moon's orbit, so follow the edge to crowd it together. "
        "Anything that crosses the inner or the outer dotted limit is lost."
      </li>
      <li>
        <strong>"A slip can be taken back. "</strong>
        "Back 10 s returns to ten seconds ago, and pauses there. You can still earn every medal."
      </li>
    </ol>
    <shortcuts.Sheet commands={keys.commands}/>
    if session.screen == :replay { <shortcuts.Sheet commands={keys.jumps}/> }
    <button class="primary" on.click={on.close()}>"Got it"</button>
  </dialog.Dialog>
}
