import test_tabs { BrowserTab, becomes_true, css, open_tab, wait }
import ./helpers { answer, offered, open_by, saved_game, settle, show_worlds, win_game, won_game }
import ./rules/medals

with test_tabs

fn open_menu() -> BrowserTab {
  tab = open_tab("/")
  tab.set_frame_rate(4)
  tab.resize(1100, 600)
  tab
}

fn names(tab: BrowserTab) -> List<Text> { tab.texts(css(".named")) }

fn name_of(layout: Int) -> Text { worlds.name_of(won_game(layout).game) }

// The key of a world that was born this many days after noon on February 1, 2027.
fn key_of(day: Int) -> Text { "world/{1_801_483_200_000 + day * 86_400_000}-staged" }

fn delete_row(tab: BrowserTab, row: Int, reply: Str) {
  settle()
  tab.press_in(css("tbody tr:nth-child({row}) .delete"), "enter")
  answer(tab, reply)
  wait(1s)
}

test "a world is kept at birth, listed newest first, and goes only when that's confirmed" {
  set_time_limit(180s)
  tab = open_menu()
  win_game(tab, 1)
  tab.reload()
  expect offered(tab) == []
  show_worlds(tab)
  expect names(tab) == [name_of(1)]

  tab.click("All rings")
  win_game(tab, 2)
  wait(3s)
  tab.reload()
  record = tab.texts(css(".best"))
  show_worlds(tab)
  expect name_of(1) != name_of(2) and names(tab) == [name_of(2), name_of(1)]

  delete_row(tab, 1, "Keep it")
  expect names(tab).size == 2
  delete_row(tab, 1, "Delete it")
  expect names(tab) == [name_of(1)]
  delete_row(tab, 1, "Delete it")
  expect tab.has_text(css(".empty"), "This list is empty")
  tab.reload()
  expect record.size == 1 and tab.texts(css(".best")) == record
  show_worlds(tab)
  expect names(tab) == []
}

test "a row has the world's portrait, name, ring, size, time, medals and date, and fits a phone" {
  set_time_limit(120s)
  tab = open_menu()
  world = won_game(1)
  tab.store_file(key_of(2), worlds.text_of(world).bytes)
  tab.store_file(key_of(1), "nonsense".bytes)
  show_worlds(tab)
  size = world.game.dust.largest()?.lineage.size else 0
  cells = tab.texts(css("tbody tr:first-child td, tbody tr:first-child th"))
  expect cells[..4]
    == [name_of(1), "First Light", size.with_commas(), words.clock(world.game.seconds)]
  expect cells[5].starts_with("Feb 3, 2027")
  expect tab.texts(css(".stars .earned")) == medals.earned(world.game).map(it => "{it.title}")
  expect tab.color_at(css("tbody tr:first-child canvas"), 28.0, 28.0).a == 255
  expect names(tab)[1] == "Damaged world"

  tab.resize(320, 640)
  wait(500ms)
  expect not tab.overflows_horizontally(css("html, .gallery, .in-pane"))
}

test "a world that was held as text when its tab closed is filed at the next visit, and listed once" {
  set_time_limit(120s)
  tab = open_menu()
  text = worlds.text_of(won_game(1))
  tab.store(:local, key_of(0), text)
  tab.store_file(key_of(0), each(none, some(text.bytes)))
  show_worlds(tab)
  expect names(tab) == [name_of(1)]
  tab.reload()
  show_worlds(tab)
  expect names(tab) == [name_of(1)] and tab.stored(:local, key_of(0)) is none
  expect tab.stored_file(key_of(0))?.text() == text
}

test "two tabs that win one game in the same frame keep two worlds, which a third tab sees come" {
  set_time_limit(120s)
  (first, second, third) = (open_menu(), open_menu(), open_menu())
  show_worlds(third)
  nearly_won = won_game(1, seconds: won_game(1).game.seconds - 0.5)
  first.store(:unsent, "unfinished", saved_game(nearly_won))
  for tab in [first, second] { open_by(tab, "Continue") }
  for tab in [first, second] { tab.press("p") }
  expect becomes_true(3s, () => names(third) == [name_of(1), name_of(1)])
}

test "a hundred worlds are listed a page at a time" {
  set_time_limit(120s)
  tab = open_menu()
  texts = [1, 2].map(layout => worlds.text_of(won_game(layout)))
  for day in 0..100 {
    tab.store_file(key_of(day), texts[if day == 99 { 1 } else { 0 }].bytes)
  }

  show_worlds(tab)
  expect names(tab) == [name_of(2)] + List.filled(24, name_of(1))
  expect tab.has_text(css(".gallery"), "of 100")
  tab.resize(320, 640)
  wait(500ms)
  expect not tab.overflows_horizontally(css("html"))
}
