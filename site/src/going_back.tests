import test_tabs { BrowserTab, becomes_true, css, wait }
import ./helpers {
  clock, continue_parked, figures, figures_of, finish_on_fast, first_layout, offered, open_by,
  open_page, panel, show_worlds, shows_moon, start_game, start_parked, won_game,
}
import ./rules/kept { parked }
import ./rules/levels { levels }
import ./words
import ./worlds

with test_tabs

const back = "Back 10 s"

fn went_back(tab: BrowserTab) -> List<Text> { tab.texts(css(".went-back")) }

test "each press goes back ten seconds more, to the figures that the game had then" {
  set_time_limit(120s)
  tab = start_parked("1.3")
  [at_5, at_15, _] = ["0:05", "0:15", "0:25"].map(time => {
    expect becomes_true(11s, () => clock(tab) == time)
    panel(tab)
  })[..] else panic("there are three")

  // The second press comes at once, and the game stays where it landed.
  tab.click(back)
  expect tab.is_visible("Paused") and panel(tab) == at_15
  tab.click(back)
  wait(1s)
  expect tab.is_visible("Paused") and panel(tab) == at_5
}

test "within ten seconds of the start it goes to the start, where it does nothing and isn't counted" {
  set_time_limit(120s)
  tab = start_game()
  fresh = panel(tab)
  tab.press("b")
  expect not tab.is_visible("Paused")
  tab.type("Moon's orbit", "1.3")
  expect becomes_true(7s, () => clock(tab) == "0:06")
  for _ in 0..2 {
    tab.press("b")
    expect tab.is_visible("Paused") and panel(tab) == fresh
    expect figures(tab) == (["0:00"], [1, 1400, 0, 0, 0, 0]) and tab.value("Moon's orbit") == "1.5"
  }

  wait(200ms)
  expect shows_moon(tab, 0.0, 1.5) and not shows_moon(tab, 0.0, 1.3)
  tab.click("Resume")
  tab.type("Moon's orbit", "1.0")
  finish_on_fast(tab)
  expect tab.is_visible("The ring is spent") and went_back(tab) == ["Went back once"]

  tab.click("Same layout")
  tab.type("Moon's orbit", "1.0")
  finish_on_fast(tab)
  expect tab.is_visible("The ring is spent") and went_back(tab) == []
}

test "a slip is taken back with its aim, and Fast stays on" {
  set_time_limit(120s)
  tab = start_parked("1.3")
  tab.press("f")
  expect becomes_true(11s, () => clock(tab) == "0:30")
  tab.type("Moon's orbit", "1.0")
  tab.key_down("down")
  expect becomes_true(2s, () => clock(tab) == "0:33")
  tab.press("b")
  expect tab.is_visible("Paused") and clock(tab) == "0:23" and tab.value("Moon's orbit") == "1.3"
  expect tab.attribute("Fast", "aria-pressed") == "true"
  expect tab.attribute("Follow", "aria-pressed") == "true"

  // The key that was held has been let go, so the game goes on as if the moon had never left.
  tab.press("p")
  wait(4s)
  expect figures(tab) == figures_of(parked(levels[0], first_layout, 1.3, 35.29).game)
}

test "with Follow off it stays off, and the moon goes back around the star" {
  set_time_limit(120s)
  tab = start_parked("1.5")
  tab.press("v")
  expect becomes_true(16s, () => clock(tab) == "0:15")

  // The first frame that read 0:05 came at 5.1 seconds, when it had gone 1.02 radians.
  for (right, up) in [(-1.278, 0.785), (0.0, 1.5)] {
    expect not shows_moon(tab, right, up)
    tab.press("b")
    wait(200ms)
    expect shows_moon(tab, right, up) and tab.attribute("Follow", "aria-pressed") == "false"
  }
}

test "a held key is one press, and even the first instant of 0:45 goes back to 0:35" {
  set_time_limit(120s)
  tab = continue_parked(1, 1.4, 45.0)
  expect clock(tab) == "0:45"
  for (key, time) in [("b", "0:35"), ("enter", "0:25")] {
    tab.focus(back)
    tab.key_down(key)
    for _ in 0..10 {
      wait(200ms)
      tab.key_repeat(key)
    }

    tab.key_up(key)
    expect tab.is_visible("Paused") and clock(tab) == time
  }
}

test "going back is saved at once, and the game is saved as often afterward" {
  set_time_limit(120s)
  tab = continue_parked(0, 1.3, 25.5)
  tab.press("b")
  landed = panel(tab)
  other = open_page(size: (900, 600))
  expect offered(other) == ["First Light at 0:15"]
  open_by(other, "Continue")
  expect panel(other) == landed
  other.close()

  tab.press("p")
  wait(4300ms)
  expect clock(tab) == "0:19"
  tab.reload()
  expect offered(tab) == ["First Light at 0:19"]
}

test "a world that went back twice earns its medals and time, and says so whenever it's opened" {
  set_time_limit(180s)
  world = won_game(1).game
  tab = continue_parked(0, 1.3, world.seconds - 2.0)
  tab.press("p")
  tab.type("Moon's orbit", "1.0")
  wait(500ms)
  tab.press("b")

  // The count outlasts a reload.
  tab.reload()
  open_by(tab, "Continue")
  tab.press("b")
  tab.press("p")
  finish_on_fast(tab)
  expect went_back(tab) == ["Went back 2 times"] and tab.texts(css(".earned strong")).has("Swift")
  summary = tab.texts(css(".summary"))

  // Its replay has only the steps that were kept.
  tab.click("Watch")
  tab.press("end")
  expect figures(tab) == figures_of(world)

  tab.reload()
  expect tab.texts(css(".best time")) == [words.clock(world.seconds)]
  show_worlds(tab)
  open_by(tab, "Open {worlds.name_of(world)}")
  expect tab.texts(css(".summary")) == summary
}

test "Restart begins the count again" {
  set_time_limit(180s)
  tab = continue_parked(0, 1.3, 12.0)
  tab.press("b")
  tab.click("Restart")
  tab.type("Moon's orbit", "1.3")
  finish_on_fast(tab)
  expect tab.is_visible("A world is born") and not tab.has_text(css(".result"), "Went back")
}

test "it's offered neither as a game ends, nor at its result, nor in its replay" {
  set_time_limit(120s)
  (orbit, ending) = each((1.3, "A world is born"), (1.0, "The ring is spent"))
  whole = parked(levels[0], 1, orbit, 300.0).game
  tab = continue_parked(0, orbit, whole.seconds - 0.5)
  places = ["Fast", "Restart"].map(button => tab.bounding_box(button).x)
  tab.press("p")
  expect becomes_true(1s, () => not tab.is_visible(back))
  tab.press("b")
  expect figures(tab) == figures_of(whole) and not tab.is_visible("Paused")
  expect ["Fast", "Restart"].map(button => tab.bounding_box(button).x) == places

  expect becomes_true(3s, () => tab.is_visible(ending))
  summary = tab.texts(css(".summary"))
  tab.press("b")
  expect tab.texts(css(".summary")) == summary and not tab.is_visible(back) and went_back(tab) == []

  tab.click("Watch")
  tab.press("end")
  tab.press("b")
  expect figures(tab) == figures_of(whole) and not tab.is_visible(back)
  tab.press("?")
  expect not tab.has_text(css(".help"), "Go back ten seconds")
}

test "in a small window every control can be read and pressed, and the help lists B" {
  set_time_limit(120s)
  (width, height) = each((320, 640), (740, 360))
  tab = start_game(size: (width, height))
  wait(1s)
  expect not tab.overflows_horizontally(css("html, .panel, .buttons, .buttons button"))
  boxes = tab.bounding_boxes(css(".buttons button"))
  expect boxes.size == 8
  for at, box in boxes {
    expect box.width >= 40.0 and 40.0 <= box.height < 60.0
    expect box.x + box.width <= F64(width) and box.y + box.height <= F64(height)
    expect not boxes[..at].any(other => other.overlaps(box))
  }

  tab.click(back)
  expect tab.is_visible("Paused") and clock(tab) == "0:00"
  tab.click("Help")
  expect tab.has_text(css(".help ol"), back)
    and tab.has_text(css(".help dl"), "Go back ten seconds")
  expect tab.texts(css(".help kbd")).has("B")
}
