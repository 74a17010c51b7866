// The best time and the medals for each ring, which are kept in the browser.
import json { Json }
import storage
import ./notices
import ./rules/game { Game }
import ./rules/medals { Medal }
import ./sealed
import ./worlds { World }

pub data Record { best_seconds: Int, medals: List<Medal> }
Record is Json

// The rings go by their titles.
pub data Records { rings: Map<Text, Record> = Map() }
Records is Json

// A record can be in three places, and the menu shows the best of them all.

// Text is written at once, in case the tab is closed just after a win. But a crash can lose it.
live in_text = storage.slot("records", Records {}, shows_notice: false)

// A file takes a moment to write, but outlasts a crash.
var in_files = Records {}

// A kept world shows its own win, which counts even if the browser has no room for either of those.
var in_worlds = Records {}

live all_known = @in_text.value.joined(@in_files).joined(@in_worlds)

// A file's key goes on with all that's in the file, so no tab can spoil another's.
const prefix = "record/"

pub fn record_for(title: Str) -> Record? { @all_known.rings.get(title) }

pub action save_win(game: Game) {
  overlap if running

  title = game.level.title
  if not await save(title, record_of(game.seconds, medals.earned(game))) { report_unsaved(title) }
}

// A world may be the only place that has its record, so that's saved before the world goes.
pub fn rescue_and_delete(world: World) {
  _ = await rescue(world)
  await worlds.delete(world.key)

  // If there was no room for the record, there may be now.
  if world.card is some(card) and not await rescue(world) { report_unsaved(card.ring) }
}

// Saves a world's record, if it has one. Gives false if the browser wouldn't.
fn rescue(world: World) -> Bool {
  card = world.card else return true
  await save(card.ring, record_of(card.seconds, card.medals))
}

fn report_unsaved(title: Str) {
  notices.not_kept("Your record of time and medals for {title}")
}

// Gives false if the browser would save it neither as text nor as a file.
fn save(title: Str, record: Record) -> Bool {
  var news = Records {}
  news.add(title, record)
  if @in_files.joined(news) == @in_files { return true }

  @in_text.change(it => it.add(title, record))
  is_in_text = not @in_text.has_failed
  key = "{prefix}{title}/{record.best_seconds}/{record.medals.map(medal => medal.name).join("+")}"
  file = Files.from_bytes("record", "text/plain", sealed.write(news))
  is_in_file = await Storage.set_file(key, file)
  if is_in_file { @in_files.add(title, record) }
  is_in_text or is_in_file
}

// Reads the files and the worlds, and saves any record that only a world has.
task catch_up {
  restart on worlds.changes

  // The menu needn't wait for the worlds to have these.
  @in_files = await read_files()
  var earned = Records {}
  for world in (await worlds.list()).worlds {
    if world.card is some(card) { earned.add(card.ring, record_of(card.seconds, card.medals)) }
  }

  @in_worlds = earned
  for title, record in earned.rings { _ = await save(title, record) }
}

fn read_files() -> Records {
  files = (await Storage.files(prefix)) else []
  var union = Records {}
  for text in await all_of(files, ((_, file)) => await Files.read_text(file)) {
    if sealed.read<Records>(text else "") is some(found) { union = union.joined(found) }
  }

  union
}

fn record_of(seconds: F64, earned: List<Medal>) -> Record {
  Record { best_seconds: seconds.floor().to_int_clamped(0), medals: earned }
}

fn Records.joined(self, other: Records) -> Records {
  var both = copy self
  for title, record in other.rings { both.add(title, record) }
  both
}

fn Records.add(edit self, title: Str, record: Record) {
  @rings[title] = best_of(@rings.get(title) else record, record)
}

// Medals add up over several games, so they needn't all be earned in one.
fn best_of(earlier: Record, latest: Record) -> Record {
  // Neither record is made worse, and nothing is made up.
  claim result.best_seconds <= earlier.best_seconds and result.best_seconds <= latest.best_seconds
  claim result.best_seconds == earlier.best_seconds or result.best_seconds == latest.best_seconds
  claim every medal: Medal {
    result.medals.has(medal) == (earlier.medals.has(medal) or latest.medals.has(medal))
  }

  Record {
    best_seconds: min(earlier.best_seconds, latest.best_seconds),
    medals: Medal.all.filter(medal => earlier.medals.has(medal) or latest.medals.has(medal)),
  }
}

test "a record keeps the better time and every medal" {
  slow = Record { best_seconds: 90, medals: [:thrifty] }
  quick = Record { best_seconds: 60, medals: [:swift] }
  best = Record { best_seconds: 60, medals: [:swift, :thrifty] }
  expect best_of(slow, quick) == best and best_of(quick, slow) == best
}
