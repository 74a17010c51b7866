import test_tabs { BrowserTab, css, open_blank_tab, role, wait }
import ./helpers {
  aim, answer, canvas, clock, numbers, press_orbit, settle, shows_moon, start_game,
}

with test_tabs

test "the slider and the wheel steer too" {
  tab = start_game()
  tab.type("Moon's orbit", "1.4")
  settle()
  tab.scroll_by(canvas, 0.0, 100.0)
  wait(1s)
  expect aim(tab) == 1.38 and shows_moon(tab, 0.0, 1.38)
}

test "a pause stops the clock and the steering, and forgets a held key" {
  tab = start_game()
  wait(1500ms)
  tab.key_down("down")
  tab.press("p")
  tab.press("up")
  wait(2s)
  expect tab.is_visible("Paused") and clock(tab) == "0:01" and aim(tab) == 1.49
  tab.click("Resume")
  wait(1400ms)
  expect not tab.is_visible("Paused") and clock(tab) == "0:02" and aim(tab) == 1.49
}

test "leaving the window pauses the game" {
  tab = start_game()
  tab.hide()
  tab.show()
  expect tab.is_visible("Paused")
}

test "fast forward runs the clock three times as fast" {
  tab = start_game()
  settle()
  tab.click("Fast")
  wait(2300ms)
  expect clock(tab) == "0:07" and tab.attribute("Fast", "aria-pressed") == "true"
  tab.press("f")
  wait(2s)
  expect clock(tab) == "0:09"
}

test "a restart brings back every grain, even from a pause" {
  tab = start_game()
  press_orbit(tab, 1.0)
  wait(3s)
  expect numbers(tab, ".ledger dd")[0] < 1400
  tab.click("Pause")
  tab.click("Restart")
  expect numbers(tab, ".ledger dd") == [1400, 0, 0] and clock(tab) == "0:00" and aim(tab) == 1.5
  expect tab.count(css(".paused")) == 0
}

test "the help pauses the game, and keeps the game's keys from it" {
  tab = start_game()
  tab.press("?")
  for key in ["p", "down"] { tab.press(key) }
  wait(2s)
  expect tab.is_visible(role(:dialog, "How to play")) and clock(tab) == "0:00"
  tab.press("escape")
  expect tab.count(role(:dialog)) == 0 and tab.is_visible("Paused") and aim(tab) == 1.5
}

test "without Follow the moon circles the star, and with it the moon comes back to the top" {
  tab = start_game()
  settle()
  tab.click("Follow")
  wait(5s)

  // That's a radian, counterclockwise.
  expect shows_moon(tab, -1.262, 0.81) and not shows_moon(tab, 0.0, 1.5)
  tab.press("v")
  wait(3s)
  expect shows_moon(tab, 0.0, 1.5)
}

test "the choice to have no sound outlasts a reload" {
  tab = start_game()
  expect tab.attribute("Sound", "aria-pressed") == "true"
  tab.press("m")
  tab.reload()
  tab.click("Play First Light")
  answer(tab, "Start new game")
  expect tab.attribute("Sound", "aria-pressed") == "false"
  settle()
  tab.click("Sound")
  expect tab.attribute("Sound", "aria-pressed") == "true"
}

test "with storage full, M still turns the sound off, and the page says that it wasn't kept" {
  tab = start_game()
  expect tab.attribute("Sound", "aria-pressed") == "true"
  tab.set_storage_full(true)
  tab.press("m")
  notice = "Your choice of sound wasn't kept, because the browser wouldn't save it."
  expect tab.attribute("Sound", "aria-pressed") == "false" and tab.has_text(css(".toast"), notice)
}

test "the page says how to steer until the moon has been steered" {
  tab = start_game()
  expect tab.has_text(css(".coach"), "to steer the moon")
  tab.press("down")
  expect not tab.has_text(css(".coach"), "to steer the moon")
}

test "the hint names the arrow keys only where there are likely to be some" {
  (is_touched, width) = each((false, 1000), (true, 1000), (false, 320))
  tab = open_blank_tab()
  if is_touched { tab.add_touch_screen() }
  tab.resize(width, 640)
  tab.visit("/")
  tab.click("Play First Light")
  keys = if is_touched or width == 320 { "" } else { ", or hold ↑ and ↓," }
  expect tab.texts(css(".hint")) == ["Drag on the sky{keys} to steer the moon."]
}

test "the hint stays away when the moon is steered back to where it began" {
  tab = start_game()
  for key in ["down", "up"] { tab.press(key) }
  expect aim(tab) == 1.5 and not tab.has_text(css(".coach"), "to steer the moon")
}

type Control = keys | slider | wheel

fn nudge(tab: BrowserTab, control: Control, is_outward: Bool) {
  sign = if is_outward { 1.0 } else { -1.0 }
  match control {
    :keys => tab.press(if is_outward { "up" } else { "down" })
    :slider => tab.type("Moon's orbit", (aim(tab) + 0.01 * sign).to_fixed(2))
    :wheel => tab.scroll_by(canvas, 0.0, -50.0 * sign)
  }
}

test "the hint shows just until a game's first steering, whichever controls follow" {
  set_time_limit(120s)
  tab = start_game(ring: each("First Light", "Waking Star"))
  for first in Control.all {
    for second in Control.all {
      settle()
      expect tab.count(css(".hint")) == 1
      for (control, is_outward) in [
        (first, false),
        (second, true),
        (first, true),
        (second, false),
      ] {
        nudge(tab, control, is_outward)
        expect tab.count(css(".hint")) == 0
      }

      tab.press("shift+r")
    }
  }
}
