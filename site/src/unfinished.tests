import test_tabs { BrowserTab, becomes_true, css, wait }
import ./helpers {
  answer, clock, figures, finish_on_fast, offered, open_by, open_page, panel, press_orbit, settle,
  start_game, store_unfinished, unfinished_text,
}
import ./rules/kept { parked }
import ./rules/levels { Level, levels }

with test_tabs

// Herds The Divide with the pointer and a held key, partly on Fast, and pauses at 0:40.
fn herd_and_pause(tab: BrowserTab) {
  press_orbit(tab, 1.38)
  wait(3s)
  tab.press("f")
  tab.key_down("down")
  wait(200ms)
  tab.key_up("down")
  expect becomes_true(20s, () => clock(tab) == "0:39")
  tab.press("f")
  expect becomes_true(2s, () => clock(tab) == "0:40")

  // No step is taken with this aim before the pause.
  tab.type("Moon's orbit", "1.1")
  tab.press("p")
}

test "a paused game comes back as it was after a reload, and ends as the unbroken one does" {
  set_time_limit(300s)
  tab = start_game(ring: "The Divide", size: (900, 600))
  herd_and_pause(tab)
  paused = (panel(tab), tab.texts(css(".controls")))

  // A second tab stands for the reload, so that the first can go on with the unbroken game.
  other = open_page(size: (900, 600))
  other.reload()
  expect offered(other) == ["The Divide at 0:40"]
  open_by(other, "Continue")
  expect other.is_visible("Paused") and (panel(other), other.texts(css(".controls"))) == paused

  endings = [other, tab].map(it => {
    it.press("p")
    expect it.count(css(".hint")) == 0
    finish_on_fast(it)
    paths = [1, 10, 30].map(nth => it.attribute(css(".family-tree path:nth-of-type({nth})"), "d"))
    (it.texts(css(".result")), paths)
  })

  expect endings[0] == endings[1]
  tab.reload()
  expect offered(tab) == []
}

test "a running game is at most five seconds behind, and is replaced only after a yes" {
  set_time_limit(120s)
  tab = start_game(size: (900, 600))
  tab.press("f")
  expect becomes_true(20s, () => clock(tab) == "0:30")
  tab.reload()
  first_light = offered(tab)
  expect [25, 26, 27, 28, 29, 30].any(second => first_light == ["First Light at 0:{second}"])

  tab.click("Play Snow Line")
  expect tab.has_text(css("dialog"), "Your unfinished game of First Light")
  answer(tab, "Keep it")
  tab.reload()
  expect offered(tab) == first_light
  open_by(tab, "Continue")
  expect ["First Light at {clock(tab)}"] == first_light

  tab.click("Rings")
  settle()
  tab.click("Play Snow Line")
  answer(tab, "Start new game")
  wait(2500ms)
  left = figures(tab)
  tab.click("Rings")
  expect offered(tab) == ["Snow Line at 0:02"]
  open_by(tab, "Continue")
  expect figures(tab) == left and tab.is_visible("30 m/s")
}

test "at no frame is the saved game five seconds behind, even on Fast" {
  set_time_limit(120s)
  tab = start_game(size: (500, 400))
  tab.press("f")
  for frame in 1..=50 {
    wait(100ms)
    saved = sealed.read<Unfinished>(tab.stored(:unsent, key) else "") else panic("it's saved")
    expect 0.3 * F64(frame) - saved.seconds < 5.0
  }
}

test "Restart replaces the game without asking, and the menu's own ring is never kept" {
  set_time_limit(120s)
  tab = open_page()
  wait(6s)
  tab.hide()
  tab.show()
  tab.reload()
  expect offered(tab) == [] and tab.stored(:unsent, key) is none

  tab.click("Play The Hearth")
  wait(5s)
  tab.click("Restart")
  expect tab.count(css("dialog")) == 0
  tab.reload()
  wait(6s)
  expect offered(tab) == ["The Hearth at 0:00"]
}

test "a game that's damaged or from a retuned ring isn't opened, and can be deleted" {
  whole = unfinished_text(parked(levels[0], 1, 1.3, 3.0))
  retuned = unfinished_text(parked(Level { ..levels[0], sticking_speed: 20.0 }, 1, 1.3, 3.0))
  (text, reason) = each(
    (whole[..whole.size - 9], "damaged"),
    (whole.replace("1.3", "1.2"), "damaged"),
    (retuned, "no longer plays out"),
  )

  tab = open_page(frame_rate: 1)
  tab.store(:unsent, key, text)
  for button in ["Keep it", "Delete it"] {
    open_by(tab, "Continue")
    expect tab.has_text(css("dialog"), "This game can't be opened")
    expect tab.has_text(css("dialog"), reason) and tab.count(css(".game")) == 0
    tab.click(button)
  }

  expect offered(tab) == [] and tab.stored(:unsent, key) is none
}

test "a game that's too damaged to name is still offered, and replaced only after a yes" {
  tab = open_page(frame_rate: 1)
  tab.store(:unsent, key, "nonsense")
  expect offered(tab) == ["A damaged game"]
  tab.click("Play Snow Line")
  expect tab.has_text(css("dialog"), "Your unfinished game will be gone.")
  answer(tab, "Start new game")
  expect tab.texts(css("h1")) == ["Snow Line"] and clock(tab) == "0:00"
}

test "with two tabs, the game saved last is kept, and the other's ending leaves it alone" {
  set_time_limit(120s)
  (first, second) = (open_page(), open_page())
  store_unfinished(first, parked(levels[0], 1, 1.0, 13.0))
  open_by(first, "Continue")
  second.click("Play Snow Line")
  answer(second, "Start new game")
  second.press("shift+q")
  expect offered(second) == ["Snow Line at 0:00"]

  // The first game is lost before it's next saved.
  first.press("p")
  finish_on_fast(first)
  expect offered(second) == ["Snow Line at 0:00"]

  first.click("Play it again")
  answer(first, "Start new game")
  wait(100ms)
  expect offered(second) == ["First Light at 0:00"]
}

test "if the browser won't save, play goes on, and the page says so until it will again" {
  set_time_limit(120s)
  tab = start_game(size: (900, 500))
  wait(4500ms)
  tab.set_storage_full(true)
  wait(8s)
  notice = "Your unfinished game of First Light wasn't kept"
  expect clock(tab) == "0:12" and tab.count(css(".toast")) == 1
  expect tab.has_text(css(".toast"), notice)

  // Once it's dismissed, only a pause or Rings brings it back.
  tab.click("OK")
  wait(4s)
  expect tab.count(css(".toast")) == 0
  tab.press("shift+q")
  wait(1s)
  expect tab.has_text(css(".toast"), notice) and offered(tab) == ["First Light at 0:04"]

  tab.set_storage_full(false)
  open_by(tab, "Continue")
  for _ in 0..2 { tab.press("p") }
  wait(1s)
  expect tab.count(css(".toast")) == 0
}

test "opening a game can be canceled, and it still opens afterward" {
  set_time_limit(120s)
  tab = open_page(frame_rate: 1)
  store_unfinished(tab, parked(levels[0], 1, 1.4, 60.01))
  tab.press_in("Continue", "enter")
  expect tab.count(css(".opening")) == 1
  tab.press("escape")
  wait(1s)
  expect tab.count(css("dialog, .game")) == 0
  open_by(tab, "Continue")
  expect tab.is_visible("Paused") and clock(tab) == "1:00"
}
