import random
import test_tabs { BrowserTab, css, role, wait }
import ./helpers { delete_row, key_of, open_menu, show_worlds, win_game, won_game }
import ./rules/levels { levels }
import ./rules/medals
import ./sealed
import ./words
import ./worlds { Card }

with test_tabs

// A ring's time on the menu, and then its medals.
fn shown(tab: BrowserTab, ring: Int = 0) -> List<Text> {
  row = ".rings li:nth-child({ring + 1})"
  tab.texts(css("{row} time")) + tab.texts(css("{row} .earned"))
}

fn reload(tab: BrowserTab) {
  tab.reload()
  wait(1s)
}

// A browser that's killed loses the last minute's text, but not its files. test/crash.py kills one.
fn crash(tab: BrowserTab) {
  for key in tab.stored_keys(:local) { tab.store(:local, key, none, is_heard: false) }
  reload(tab)
}

// A world that can be listed, but has no game to open.
fn world_with(ring: Str, seconds: F64, earned: List<Medal>) -> Text {
  sealed.write(Card { name: "Staged", ring, size: 950, seconds, medals: earned, portrait: [] })
}

fn delete_newest(tab: BrowserTab) {
  show_worlds(tab)
  delete_row(tab, 1, "Delete it")
  tab.press_in("All rings", "enter")
}

test "a win's time and medals outlast a crash, even if its world was deleted" {
  set_time_limit(120s)
  tab = open_menu()
  win_game(tab, 1)
  if each(false, true) {
    wait(3s)
    delete_newest(tab)
  }

  crash(tab)
  game = won_game(1).game
  expect shown(tab) == [words.clock(game.seconds)] + medals.earned(game).map(it => "{it.title}")
}

test "a world whose record was lost gives it back for good, and spoils no better one" {
  set_time_limit(120s)
  better = `{"rings":{"First Light":{"best_seconds":80,"medals":["swift","gentle"]}}}`
  tab = open_menu()
  has_better = each(false, true)
  if has_better { tab.store(:local, "records", better) }
  expected: List<Text> = if has_better { ["1:20", "Swift", "Gentle"] } else { ["1:25", "Swift"] }
  tab.store_file(key_of(0), world_with("First Light", 85.9, [:swift]).bytes)
  reload(tab)
  expect shown(tab) == expected
  delete_newest(tab)
  reload(tab)
  expect tab.stored_file(key_of(0)) is none and shown(tab) == expected
}

// This file is just as the game wrote it before its code was tidied, and is all that a crash left.
test "an earlier version's record of a win with no medal still shows, without its world" {
  tab = open_menu()
  text = `686843187 {"rings":{"First Light":{"best_seconds":98,"medals":[]}}}`
  tab.store_file("record/First Light/98/", text.bytes)
  crash(tab)
  expect shown(tab) == ["1:38"] and tab.is_visible(role(:img, "0 of 3 medals"))
  show_worlds(tab)
  expect tab.has_text(css(".empty"), "This list is empty")
}

test "a world that's too damaged to be named gives no record" {
  tab = open_menu()
  whole = world_with("First Light", 85.9, [:swift])
  tab.store_file(key_of(0), whole.replace("85.9", "15.9").bytes)
  tab.store_file(key_of(1), whole[..whole.size - 1].bytes)
  reload(tab)
  expect shown(tab) == []
  tab.store_file(key_of(2), whole.bytes)
  reload(tab)
  expect shown(tab) == ["1:25", "Swift"]
}

test "with storage full, a world's record shows, and the page says so if it goes with the world" {
  set_time_limit(120s)
  tab = open_menu()
  tab.store_file(key_of(0), world_with("First Light", 85.9, [:swift]).bytes)
  reload(tab)
  tab.store_file("record/First Light/85/swift", none)
  tab.set_storage_full(true)
  crash(tab)
  expect shown(tab) == ["1:25", "Swift"] and tab.count(css(".toast")) == 0

  has_room = each(false, true)
  tab.set_storage_full(not has_room)
  delete_newest(tab)
  notice = "Your record of time and medals for First Light wasn't kept"
  expect tab.count(css(".toast"), showing: notice) == (if has_room { 0 } else { 1 })
  crash(tab)
  expect tab.stored_file(key_of(0)) is none and shown(tab).size == (if has_room { 2 } else { 0 })
}

data Win { ring: Int, seconds: F64, medals: List<Medal> }

// What the menu should show for a ring, after these wins.
fn deserved(wins: [Win], ring: Int) -> List<Text> {
  here = wins.filter(win => win.ring == ring)
  quickest = here.min_by(win => win.seconds) else return []
  earned = Medal.all.filter(medal => here.any(win => win.medals.has(medal)))
  [words.clock(quickest.seconds)] + earned.map(medal => "{medal.title}")
}

test "through any worlds, deletions and crashes, each tab's menu has just the best that was earned" {
  set_time_limit(240s)
  var rng = random.new(each(1, 2))
  tabs = [open_menu(frame_rate: 1), open_menu(frame_rate: 1)]
  var wins = List<Win>(), kept = 0
  for day in 0..25 {
    tab = tabs[rng.below(2)]
    match rng.below(5) {
      0 | 1 if kept > 0 => {
        delete_newest(tab)
        kept -= 1
      }
      2 => crash(tab)
      else => {
        bits = rng.below(8) & rng.below(8)
        earned = Medal.all.filter(medal => (bits >> Int(medal)) % 2 == 1)
        win = Win { ring: rng.below(3), seconds: 50.0 + 100.0 * rng.float(), medals: earned }
        tab.store_file(key_of(day), world_with(levels[win.ring].title, win.seconds, earned).bytes)
        wins.push(win)
        kept += 1
      }
    }

    wait(1s)
    for it in tabs {
      for ring in 0..3 { expect shown(it, ring: ring) == deserved(wins, ring) }
    }
  }
}
