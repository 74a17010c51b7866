// The best time and the medals for each ring, which are kept in the browser.
import json { Json }
import storage
import ./notices
import ./rules/game { Game }
import ./rules/medals { Medal }
import ./sealed
import ./worlds { World }

pub data Record { best_seconds: Int, medals: List<Medal> }
Record is Json

// The rings go by their titles.
pub data Records { rings: Map<Text, Record> = Map() }
Records is Json

// A record is kept as its world is. It's held as text, which is written at once, and it's filed,
// which outlasts a crash. A file's key says all that's in it, so no tab can spoil another's.
const prefix = "record/"

live held = storage.slot("records", Records {}, shows_notice: false)
var filed = Records {}

// These count even if the browser has no room to save them.
var of_worlds = Records {}

live all_known = @held.value.joined(@filed).joined(@of_worlds)

pub fn record_for(title: Str) -> Record? { @all_known.rings.get(title) }

pub action remember(game: Game) {
  overlap if running

  if game.status() != :grown { return }
  title = game.level.title
  if not await keep(title, record_of(game.seconds, medals.earned(game))) { report_unkept(title) }
}

// Gives false if the world has a record that would go with it.
pub fn keep_apart(world: World) -> Bool {
  card = world.card else return true
  await keep(card.ring, record_of(card.seconds, card.medals))
}

pub fn report_unkept(title: Str) {
  notices.not_kept("Your record of time and medals for {title}")
}

// Gives false if the browser would neither hold it nor file it.
fn keep(title: Str, record: Record) -> Bool {
  var news = Records {}
  news.add(title, record)
  if @filed.joined(news) == @filed { return true }

  @held.change(it => it.add(title, record))
  is_held = not @held.has_failed
  key = "{prefix}{title}/{record.best_seconds}/{record.medals.map(medal => medal.name).join("+")}"
  file = Files.from_bytes("record", "text/plain", sealed.write(news))
  is_filed = await Storage.set_file(key, file)
  if is_filed { @filed.add(title, record) }
  is_held or is_filed
}

// Reads what's filed, and keeps any record that only a world has.
task catch_up {
  restart on worlds.changes

  // The menu needn't wait for the worlds to have these.
  @filed = await read_filed()
  var earned = Records {}
  for world in (await worlds.list()).worlds {
    if world.card is some(card) { earned.add(card.ring, record_of(card.seconds, card.medals)) }
  }

  @of_worlds = earned
  for title, record in earned.rings { _ = await keep(title, record) }
}

fn read_filed() -> Records {
  files = (await Storage.files(prefix)) else []
  var union = Records {}
  for text in await all_of(files, ((_, file)) => await Files.read_text(file)) {
    if sealed.read<Records>(text else "") is some(found) { union = union.joined(found) }
  }

  union
}

fn record_of(seconds: F64, earned: List<Medal>) -> Record {
  Record { best_seconds: seconds.floor().to_int_clamped(0), medals: earned }
}

fn Records.joined(self, other: Records) -> Records {
  var both = copy self
  for title, record in other.rings { both.add(title, record) }
  both
}

fn Records.add(edit self, title: Str, record: Record) {
  @rings[title] = best_of(@rings.get(title) else record, record)
}

// Medals add up over several games, so they needn't all be earned in one.
fn best_of(earlier: Record, latest: Record) -> Record {
  // Neither record is made worse, and nothing is made up.
  claim result.best_seconds <= earlier.best_seconds and result.best_seconds <= latest.best_seconds
  claim result.best_seconds == earlier.best_seconds or result.best_seconds == latest.best_seconds
  claim every medal: Medal {
    result.medals.has(medal) == (earlier.medals.has(medal) or latest.medals.has(medal))
  }

  Record {
    best_seconds: min(earlier.best_seconds, latest.best_seconds),
    medals: Medal.all.filter(medal => earlier.medals.has(medal) or latest.medals.has(medal)),
  }
}

test "a record keeps the better time and every medal" {
  slow = Record { best_seconds: 90, medals: [:thrifty] }
  quick = Record { best_seconds: 60, medals: [:swift] }
  best = Record { best_seconds: 60, medals: [:swift, :thrifty] }
  expect best_of(slow, quick) == best and best_of(quick, slow) == best
}
