// The worlds that are kept in the browser. Each has a key of its own and is never rewritten, so no
// tab can lose another's.
import json { Json }
import page
import storage
import ./notices
import ./paint/portrait
import ./rules/family { family_of }
import ./rules/game { Game }
import ./rules/kept { Flaw, Kept, kept_of }
import ./rules/medals { Medal }
import ./rules/recording { Recording }
import ./sealed
import ./words

// A key goes on with the time of the birth, so even a damaged world has its date.
const prefix = "world/"

// Each read can take a whole frame while a ring is being drawn, so many go together.
const reads_at_once = 50

// What the list shows of a world, without playing its game again.
pub data Card {
  name: Text,
  ring: Text,
  size: Int,
  seconds: F64,
  medals: List<Medal>,
  portrait: List<u8>,
}

pub Card is Json { is_saved = true }

// A world that's too damaged to name has no card.
pub data World { key: Text, born: Moment?, card: Card? }

// This goes up whenever any tab saves or deletes a world.
pub var changes = 0

live other_tabs = storage.watch(prefix, on.outside_change: @changes += 1)

pub fn name_of(game: Game) -> Text {
  words.world_name(game.dust.largest_size() + game.dust.history.mergers.size)
}

// A world is saved as two lines, which are its card and its game.
pub fn text_of(recording: Recording) -> Text {
  game = recording.game
  world = game.dust.largest() else panic("a game that's won has a body")
  card = Card {
    name: name_of(game),
    ring: game.level.title,
    size: world.size(),
    seconds: game.seconds,
    medals: medals.earned(game),
    portrait: portrait.miniature(family_of(game.dust.history, world.lineage)),
  }

  "{sealed.write(card)}\n{sealed.write(kept_of(recording))}"
}

// Files have room for any number of worlds, but take a moment to write. So a world is first saved
// as text, which is written at once, in case the tab is closed just as it's born.
pub action save(recording: Recording) {
  overlap if running

  key = "{prefix}{Clock.now().ms()}-{page.uuid()}"
  text = text_of(recording)
  is_in_text = Storage.set(:local, key, text)
  is_in_file = await move_to_file(key, text)
  if not (is_in_text or is_in_file) { notices.not_kept("The world {name_of(recording.game)}") }
  @changes += 1
}

fn move_to_file(key: Str, text: Str) -> Bool {
  is_in_file = await Storage.set_file(key, Files.from_bytes("world", "text/plain", text))
  if is_in_file { _ = Storage.set(:local, key, none) }
  is_in_file
}

fn keys_in_text() -> List<Text> { Storage.keys(:local).filter(key => key.starts_with(prefix)) }

task move_leftovers {
  for key in keys_in_text() {
    if Storage.get(:local, key) is some(text) { _ = await move_to_file(key, text) }
  }
}

// A browser may refuse the page its files. Worlds then stay as text, for as long as they fit.
pub data Listing { worlds: List<World>, has_files: Bool }

pub fn list() -> Listing {
  // Text is read first, so that a world that's being moved meanwhile is in one or the other.
  var worlds = Map.of(keys_in_text(), key => (key, world_of(key, Storage.get(:local, key))))
  files = await Storage.files(prefix)
  for batch in (files else []).chunks(reads_at_once) {
    texts = await all_of(batch, ((_, file)) => await Files.read_text(file))
    for at, (key, _) in batch { worlds[key] = world_of(key, texts[at]) }
  }

  Listing { worlds: worlds.values(), has_files: files is not none }
}

fn world_of(key: Str, text: Str?) -> World {
  born = key[prefix.size..].cut('-').0.to_int()
  World {
    key,
    born: if born is some(ms) { Moment.checked_from_ms(ms) } else { none },
    card: if text is some(lines) { sealed.read<Card>(lines.cut('\n').0) } else { none },
  }
}

// Gives none if the world has gone, or the browser can't read it just now. Neither is damage.
pub fn read_game(key: Str) -> Kept? fails Flaw {
  text = Storage.get(:local, key) else {
    :found(file) = await Storage.get_file(key) else return none
    (try await Files.read_bytes(file)).utf8_lossy()
  }

  (card, some(game)) = text.cut('\n') else fail Flaw.damaged
  if sealed.read<Card>(card) is none { fail Flaw.damaged }
  sealed.read<Kept>(game) else fail Flaw.damaged
}

pub fn delete(key: Str) {
  was_in_text = Storage.get(:local, key) is not none and Storage.set(:local, key, none)
  was_in_file = await Storage.set_file(key, none)
  if not (was_in_text or was_in_file) { notices.warn("The browser wouldn't delete that world.") }

  @changes += 1
}
