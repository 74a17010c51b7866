// What the page says when the browser's storage fails it.
import widgets/toasts

pub fn words_for(unsaved: Str) -> Text {
  "{unsaved} wasn't kept, because the browser wouldn't save it."
}

// This stays until it's dismissed, since the player may be busy with the game.
pub fn not_kept(unsaved: Str) { toasts.show(words_for(unsaved), kind: :error, duration: 0s) }

pub fn warn(text: Str) { toasts.show(text, kind: :error) }
