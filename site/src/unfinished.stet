// The one unfinished game that's kept in the browser. With several tabs, it's the one saved last.
import json { Json }
import page
import storage
import widgets/toasts
import ./notices
import ./rules/kept { Kept }
import ./sealed

// This area is written at once, and outlasts a crash of the browser too.
const area = page.StorageArea.unsent
const key = "unfinished"

pub data Unfinished {
  // This stays the same from a game's start to its end, however often it's continued.
  id: Text,
  seconds: F64,
  // The moon may have been steered since the latest step.
  aim: F64,
  has_steered: Bool,
  game: Kept,
}

pub Unfinished is Json { is_saved = true }

// This is what's in storage, even if it's damaged.
pub var saved_text = Storage.get(area, key)

// This is none if nothing is saved, or if it's damaged.
pub live saved_game = if @saved_text is some(text) { sealed.read<Unfinished>(text) } else { none }

var has_failed = false

live other_tabs = storage.watch(key, on.outside_change: read_again())

pub fn read_again() { @saved_text = Storage.get(area, key) }

// A routine save that fails like the one before it doesn't bring back a notice that was dismissed.
pub fn save(game: Unfinished, is_routine: Bool) {
  is_saved = Storage.set(area, key, sealed.write(game))
  if is_saved {
    report_unsaved.stop()
  } else if not (is_routine and @has_failed) {
    report_unsaved(game.game.ring)
  }

  @has_failed = not is_saved
  read_again()
}

// The notice goes when this is stopped.
action report_unsaved(ring: Text) {
  restart if running

  notice = notices.words_for("Your unfinished game of {ring}")
  _ = await toasts.show_with_button(notice, "OK", kind: :error, duration: 0s)
}

// Deletes a game that has ended, unless another tab's has taken its place.
pub fn delete_ended(id: Str) {
  report_unsaved.stop()
  read_again()
  if @saved_text is some(text) and @saved_game?.id == id { delete(text) }
}

// Deletes what was read as `seen`, unless something else has been saved since.
pub fn delete(seen: Str) {
  if Storage.get(area, key) == seen { _ = Storage.set(area, key, none) }
  read_again()
}
