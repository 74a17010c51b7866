// The second half of a double click lands on whatever has taken the button's place, and could send
// the moon through the ring. So for a moment the page takes no presses. One that goes on to be a
// drag is left to grip.stet.
import browser

pub live is_settling = begin.running

// Whether the latest command came from a pointer, and not from a key.
var is_by_pointer = false

// A key has no second half to wait for.
pub action begin() {
  restart if running

  if @is_by_pointer { await sleep(400ms) }
}

pub fn note_key() { @is_by_pointer = false }

// A finger's tap goes to whatever is under it as it lifts, by when the page may have settled.
var was_pressed_early = false

// These hear each event before the control that it's for does.
task listen {
  window.on_pointerdown(event => {
    @was_pressed_early = @is_settling
    if @was_pressed_early { event.prevent_default() }
  }, capture: true)

  window.on_click(event => {
    @is_by_pointer = event.detail > 0
    if @is_by_pointer and @was_pressed_early { event.stop_propagation() }
  }, capture: true)

  await until false
}
