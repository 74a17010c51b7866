// The best time and the medals for each ring, which are kept in the browser.
import json { Json }
import storage
import ./notices
import ./rules/game { Game }
import ./rules/medals { Medal }

pub data Record { best_seconds: Int, medals: List<Medal> }
Record is Json

// The rings go by their titles.
pub data Records { rings: Map<Text, Record> = Map() }
Records is Json

live saved = storage.slot("records", Records {}, shows_notice: false)

pub fn record_for(title: Str) -> Record? { @saved.value.rings.get(title) }

pub fn remember(game: Game) {
  if game.status() != :grown { return }
  title = game.level.title
  latest = Record {
    best_seconds: game.seconds.floor().to_int_clamped(0),
    medals: medals.earned(game),
  }

  @saved.change(it => it.rings[title] = best_of(it.rings.get(title) else latest, latest))
  if @saved.has_failed {
    notices.not_kept("Your record of time and medals for {title}")
  }
}

// Medals add up over several games, so they needn't all be earned in one.
fn best_of(earlier: Record, latest: Record) -> Record {
  Record {
    best_seconds: min(earlier.best_seconds, latest.best_seconds),
    medals: Medal.all.filter(medal => earlier.medals.has(medal) or latest.medals.has(medal)),
  }
}

test "a record keeps the better time and every medal" {
  slow = Record { best_seconds: 90, medals: [:thrifty] }
  quick = Record { best_seconds: 60, medals: [:swift] }
  best = Record { best_seconds: 60, medals: [:swift, :thrifty] }
  expect best_of(slow, quick) == best and best_of(quick, slow) == best
}
