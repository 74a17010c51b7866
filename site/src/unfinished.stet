// The one unfinished game that's kept in the browser. With several tabs, it's the one saved last.
import json { Json }
import page
import storage
import widgets/toasts
import ./notices
import ./rules/kept { Kept }
import ./sealed

// This area is written at once, and outlasts a crash of the browser too.
const area = page.StorageArea.unsent
const key = "unfinished"

pub data Unfinished {
  // This stays the same from a game's start to its end, however often it's continued.
  id: Text,
  seconds: F64,
  // The moon may have been steered since the latest step.
  aim: F64,
  has_steered: Bool,
  game: Kept,
}

pub Unfinished is Json { is_saved = true }

pub var line = Storage.get(area, key)
var has_failed = false

// This is none if no game is kept, or if it's damaged.
pub live found = if @line is some(text) { sealed.read<Unfinished>(text) } else { none }

live other_tabs = storage.watch(key, on.outside_change: look_again())

pub fn look_again() { @line = Storage.get(area, key) }

// A routine save that fails like the one before it doesn't bring back a notice that was dismissed.
pub fn save(game: Unfinished, is_routine: Bool) {
  is_saved = Storage.set(area, key, sealed.write(game))
  if is_saved { warn.stop() } else if not (is_routine and @has_failed) { warn(game.game.ring) }
  @has_failed = not is_saved
  look_again()
}

// The notice goes when this is stopped.
action warn(ring: Text) {
  restart if running

  notice = notices.words_for("Your unfinished game of {ring}")
  _ = await toasts.show_with_button(notice, "OK", kind: :error, duration: 0s)
}

// Lets go of a game that has ended, unless another tab's has taken its place.
pub fn forget(id: Str) {
  warn.stop()
  look_again()
  if @line is some(text) and @found?.id == id { discard(text) }
}

// Deletes what was read as `seen`, unless something else has been saved since.
pub fn discard(seen: Str) {
  if Storage.get(area, key) == seen { _ = Storage.set(area, key, none) }
  look_again()
}
