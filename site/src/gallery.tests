import test_tabs { BrowserTab, TestColor, becomes_true, css, role, wait }
import ./helpers {
  answer, canvas, delete_row, figures, figures_of, finish_on_fast, first_light_at, key_of,
  number_in, offered, open_by, open_menu, show_worlds, store_nearly_won, store_unfinished,
  store_world, win_game, won_game,
}
import ./rules/family { family_of }
import ./rules/kept { parked }
import ./rules/levels { Level, levels }
import ./rules/medals
import ./tree/story

with test_tabs

fn names(tab: BrowserTab) -> List<Text> { tab.texts(css(".named")) }

fn name_of(layout: Int) -> Text { worlds.name_of(won_game(layout).game) }

// The result's words and figures, with samples of its portrait and of its tree's streams.
fn result_of(tab: BrowserTab) -> (List<Text>, List<TestColor>, List<Text?>) {
  (
    tab.texts(css(".result")),
    List.filled_by(8, at => tab.color_at(css(".portrait"), 40.0 + 10.0 * F64(at), 80.0)),
    List.filled_by(
      8,
      at => tab.attribute(css(".family-tree path:nth-of-type({1 + 250 * at})"), "d"),
    ),
  )
}

test "a world is kept at birth, listed newest first, opens as it was, and goes only when that's confirmed" {
  set_time_limit(180s)
  tab = open_menu()
  win_game(tab, 1)
  tab.reload()
  expect offered(tab) == []
  show_worlds(tab)
  expect names(tab) == [name_of(1)]

  tab.click("All rings")
  win_game(tab, 2)
  expect becomes_true(10s, () => tab.is_visible("A world is born"))
  wait(1s)
  born = result_of(tab)
  tab.reload()
  record = tab.texts(css(".best"))
  show_worlds(tab)
  expect name_of(1) != name_of(2) and names(tab) == [name_of(2), name_of(1)]
  open_by(tab, "Open {name_of(2)}")
  wait(1s)
  expect result_of(tab) == born
  show_worlds(tab)

  delete_row(tab, 1, "Keep it")
  expect names(tab).size == 2
  delete_row(tab, 1, "Delete it")
  expect names(tab) == [name_of(1)]
  delete_row(tab, 1, "Delete it")
  expect tab.has_text(css(".empty"), "This list is empty")
  tab.reload()
  expect record.size == 1 and tab.texts(css(".best")) == record
  show_worlds(tab)
  expect names(tab) == []
}

test "a row has the world's portrait, name, ring, size, time, medals and date, and fits a phone" {
  set_time_limit(120s)
  tab = open_menu()
  world = won_game(1)
  store_world(tab, 2, world)
  tab.store_file(key_of(1), "nonsense".bytes)
  show_worlds(tab)
  size = world.game.dust.largest()?.lineage.size else 0
  cells = tab.texts(css("tbody tr:first-child td, tbody tr:first-child th"))
  expect cells[..4]
    == [name_of(1), "First Light", size.with_commas(), words.clock(world.game.seconds)]
  expect cells[5].starts_with("Feb 3, 2027")
  expect tab.texts(css(".stars .earned")) == medals.earned(world.game).map(it => "{it.title}")
  expect tab.color_at(css("tbody tr:first-child canvas"), 28.0, 28.0).a == 255
  expect names(tab)[1] == "Damaged world"

  tab.resize(320, 640)
  wait(500ms)
  expect not tab.overflows_horizontally(css("html, .gallery, .in-pane"))
}

// Each row's name, grains and time, with samples of its portrait.
fn rows(tab: BrowserTab) -> List<(List<Text>, List<TestColor>)> {
  List.filled_by(names(tab).size, at => {
    row = "tbody tr:nth-child({at + 1})"
    cells = tab.texts(css("{row} td, {row} th"))
    dabs = List.filled_by(8, x => tab.color_at(css("{row} canvas"), 14.0 + 4.0 * F64(x), 28.0))
    ([cells[0], cells[2], cells[3]], dabs)
  })
}

test "sorting keeps each portrait with its world, and Delete asks about the row that it's in" {
  set_time_limit(120s)
  tab = open_menu()
  for layout in 1..=3 { store_world(tab, layout, won_game(layout)) }
  show_worlds(tab)
  [brephia, dovane, vesvane] = rows(tab)[..] else panic("there are three")
  expect brephia.0 == ["Brephia", "955", "1:24"]
  expect dovane.0 == ["Dovane", "952", "1:13"]
  expect vesvane.0 == ["Vesvane", "982", "1:24"]
  expect brephia.1 != dovane.1 and dovane.1 != vesvane.1 and vesvane.1 != brephia.1

  tab.click(role(:button, "Time"))
  expect rows(tab) == [dovane, brephia, vesvane]
  tab.click(role(:button, "Time"))
  expect rows(tab) == [vesvane, brephia, dovane]
  tab.click(role(:button, "Grains"))
  expect rows(tab) == [dovane, brephia, vesvane]

  tab.click(css("tbody tr:first-child .delete"))
  expect tab.has_text(css("dialog"), "Delete Dovane?")
  expect tab.has_text(css("dialog"), "It was born on Feb 3, 2027")
}

test "a world that was held as text when its tab closed is filed at the next visit, and listed once" {
  set_time_limit(120s)
  tab = open_menu()
  text = worlds.text_of(won_game(1))
  tab.store(:local, key_of(0), text)
  tab.store_file(key_of(0), each(none, some(text.bytes)))
  show_worlds(tab)
  expect names(tab) == [name_of(1)]
  tab.reload()
  show_worlds(tab)
  expect names(tab) == [name_of(1)] and tab.stored(:local, key_of(0)) is none
  expect tab.stored_file(key_of(0))?.text() == text
}

test "two tabs that win one game in the same frame keep two worlds, which a third tab sees come" {
  set_time_limit(120s)
  (first, second, third) = (open_menu(), open_menu(), open_menu())
  show_worlds(third)
  store_nearly_won(first, 1)
  for tab in [first, second] { open_by(tab, "Continue") }
  for tab in [first, second] { tab.press("p") }
  expect becomes_true(3s, () => names(third) == [name_of(1), name_of(1)])
}

test "a hundred worlds are listed a page at a time" {
  set_time_limit(120s)
  tab = open_menu()
  texts = [1, 2].map(layout => worlds.text_of(won_game(layout)))
  for day in 0..100 {
    tab.store_file(key_of(day), texts[if day == 99 { 1 } else { 0 }].bytes)
  }

  show_worlds(tab)
  expect names(tab) == [name_of(2)] + List.filled(24, name_of(1))
  expect tab.has_text(css(".gallery"), "of 100")
  tab.resize(320, 640)
  wait(500ms)
  expect not tab.overflows_horizontally(css("html"))
}

// All the text that's stored, and the one world's file.
fn all_stored(tab: BrowserTab) -> List<Text?> {
  local = tab.stored_keys(:local).map(key => tab.stored(:local, key))
  local + [tab.stored(:unsent, "unfinished"), tab.stored_file(key_of(0))?.text()]
}

test "watching a kept world's merger at 0:55 changes no world, record or unfinished game" {
  set_time_limit(180s)
  tab = open_menu()
  world = won_game(2)
  store_world(tab, 0, world)
  store_unfinished(tab, parked(levels[2], 1, 1.4, 20.01))
  show_worlds(tab)
  stored = all_stored(tab)
  open_by(tab, "Open {name_of(2)}")

  largest = world.game.dust.largest() else panic("there's a world")
  family = family_of(world.game.dust.history, largest.lineage)
  rows = story.outline(family)
  row = rows.find_where(it => it.detail == "0:55") else panic("the world took in a body at 0:55")
  tab.press_in(css("[role=tree]"), "home")
  for _ in 0..row { tab.press("down") }
  tab.press("enter")
  merger = story.merger_at(family, number_in(rows[row].id)) else panic("a row is a merger")
  (smaller, larger) = (story.name_of(merger.smaller), story.name_of(merger.larger))
  expect tab.has_text(css(".told"), "At 0:55")
    and tab.has_text(css(".told"), "{smaller} met a {larger}")
  tab.press_in("Watch this merger", "enter")
  expect figures(tab) == figures_of(first_light_at(2, merger.seconds - 3.01).game)
  expect figures(tab).0 == ["0:52"]

  tab.type("Timeline", (merger.seconds - 0.03).to_fixed(2))
  expect tab.texts(css(".partners p")) == [larger, smaller].map(name => story.capitalized(name))
  tab.resize(320, 640)
  tab.press("shift+right")
  expect figures(tab).0 == ["0:55"] and tab.count(css(".partners p")) == 0

  for key in ["f", "p"] { tab.press(key) }
  expect becomes_true(20s, () => tab.is_visible("Play"))
  expect figures(tab) == figures_of(world.game)
  wait(3s)
  tab.click("Result")
  expect tab.is_visible("Watch this merger") and not tab.overflows_horizontally(css("html"))
  show_worlds(tab)
  expect names(tab) == [name_of(2)] and all_stored(tab) == stored
  tab.click("All rings")
  expect offered(tab) == ["Snow Line at 0:20"]
  expect tab.texts(css(".best time")) == [words.clock(world.game.seconds)]
}

test "Same layout grows the same world again, which is listed and deleted by itself" {
  set_time_limit(180s)
  tab = open_menu(frame_rate: 10)
  store_world(tab, 0, won_game(1))
  store_unfinished(tab, parked(levels[2], 1, 1.4, 1.0))
  show_worlds(tab)
  open_by(tab, "Open {name_of(1)}")
  wait(1s)
  first = result_of(tab)

  tab.click("Same layout")
  answer(tab, "Start new game")
  tab.type("Moon's orbit", "1.3")
  finish_on_fast(tab)
  expect result_of(tab) == first
  show_worlds(tab)
  expect names(tab) == [name_of(1), name_of(1)]
  delete_row(tab, 2, "Delete it")
  expect names(tab) == [name_of(1)] and tab.stored_file(key_of(0)) is none
  open_by(tab, "Open {name_of(1)}")
  tab.click("All rings")
  expect tab.texts(css(".best time")) == [words.clock(won_game(1).game.seconds)]
}

test "a world that's cut short or from a retuned ring isn't opened, and the others still are" {
  set_time_limit(180s)
  tab = open_menu()
  (cut, good) = (worlds.text_of(won_game(2)), worlds.text_of(won_game(1)))
  retuned = parked(Level { ..levels[0], sticking_speed: 40.0 }, 3, 1.3, 300.0)
  expect retuned.game.status() == :grown
  texts = [good, worlds.text_of(retuned), cut[..cut.size - 20], cut[..100]]
  for day, text in texts { tab.store_file(key_of(day), text.bytes) }
  show_worlds(tab)

  for left, reason in ["damaged", "damaged", "no longer plays out"] {
    for reply in ["Keep it", "Delete it"] {
      expect names(tab).size == 4 - left
      open_by(tab, css("tbody tr:first-child .named"))
      expect tab.has_text(css("dialog"), "This world can't be opened")
      expect tab.has_text(css("dialog"), reason) and tab.count(css(".result")) == 0
      tab.click(reply)
      wait(1s)
    }
  }

  expect names(tab) == [name_of(1)]
  open_by(tab, "Open {name_of(1)}")
  expect tab.texts(css("h1")) == [name_of(1)]
}

test "with storage full, a world is shown and watched, isn't kept, and takes no other's place" {
  set_time_limit(120s)
  tab = open_menu()
  store_world(tab, 0, won_game(1))
  store_nearly_won(tab, 2)
  tab.set_storage_full(true)
  open_by(tab, "Continue")
  tab.press("p")
  expect becomes_true(10s, () => tab.is_visible("A world is born"))
  wait(30s)
  expect tab.has_text(css(".toasts"), "The world {name_of(2)} wasn't kept")
  expect tab.has_text(css(".toasts"), "time and medals for First Light wasn't kept")
  tab.click("Watch")
  tab.press("end")
  expect figures(tab) == figures_of(won_game(2).game)

  tab.press("escape")
  show_worlds(tab)
  expect names(tab) == [name_of(1)]
  tab.reload()
  expect offered(tab) == []
  show_worlds(tab)
  delete_row(tab, 1, "Delete it")
  expect names(tab) == []
}
