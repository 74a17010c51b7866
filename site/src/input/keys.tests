import test_tabs { BrowserTab, becomes_true, wait }
import ../helpers {
  aim, canvas, clock, continue_parked, drop_unfinished, figures, press_orbit, settle, shows_moon,
  start_game, start_parked,
}

with test_tabs

const back = "Back 10 s"

test "each tap of a key moves the moon one notch" {
  tab = start_game()
  for key in ["down", "down", "s", "up", "s", "w", "down"] { tab.press(key) }
  expect aim(tab) == 1.47
}

test "a held key moves the moon until it's let go" {
  tab = start_game()
  tab.key_down("down")
  wait(800ms)
  tab.key_up("down")
  stopped_at = aim(tab)
  wait(1s)
  expect 1.25 < stopped_at < 1.4 and aim(tab) == stopped_at and shows_moon(tab, 0.0, stopped_at)
}

test "a key that's held for 0.9 seconds of the game goes as far with Fast on as off" {
  aims = [false, true].map(is_fast => {
    tab = start_game()
    if is_fast { tab.press("f") }
    wait(550ms)
    tab.key_down("down")
    wait(if is_fast { 300ms } else { 900ms })
    tab.key_up("down")
    stopped_at = aim(tab)
    drop_unfinished(tab)
    tab.close()
    stopped_at
  })

  expect aims[0] < 1.4 and aims[1] == aims[0]
}

test "after a click on Back 10 s or Restart, Space and Enter pause or resume" {
  set_time_limit(120s)
  tab = continue_parked(0, 1.3, 34.01)
  tab.click(back)
  tab.press("space")
  wait(1500ms)
  expect not tab.is_visible("Paused") and clock(tab) == "0:25"

  tab.click("Restart")
  tab.press("down")
  expect becomes_true(7s, () => clock(tab) == "0:06")
  tab.press("enter")
  expect tab.is_visible("Paused") and clock(tab) == "0:06"
}

test "Back 10 s and Restart can be reached by Tab, and pressed by Space or Enter again and again" {
  set_time_limit(120s)
  key = each("space", "enter")
  tab = continue_parked(0, 1.3, 34.01)
  tab.focus("Play")
  tab.press("tab")
  for _ in 0..2 { tab.press(key) }
  expect tab.is_visible("Paused") and clock(tab) == "0:14"

  for _ in 0..2 { tab.press("tab") }
  for _ in 0..2 {
    tab.press(key)
    expect not tab.is_visible("Paused") and clock(tab) == "0:00"
    wait(1500ms)
  }
}

type Gesture =
  | click
  | tap
  | double_click
  | slide_off
  | after_tab
  | after_fast
  | then_sky
  | then_slider

fn make_gesture(tab: BrowserTab, gesture: Gesture, button: Str) {
  if gesture == :after_tab { tab.focus(button) }
  if gesture == :after_fast { tab.click("Fast") }
  match gesture {
    :tap => tab.tap(button)
    :double_click => tab.double_click(button)
    :slide_off => {
      tab.hover(button)
      tab.pointer_down()
      tab.point_at(canvas, 5.0, 5.0)
      tab.pointer_up()
    }
    else => tab.click(button)
  }

  settle()
  if gesture is :then_sky | :then_slider and tab.is_visible("Paused") { tab.click("Resume") }
  if gesture == :then_sky { press_orbit(tab, 1.45) }
  if gesture == :then_slider {
    settle()
    tab.click("Moon's orbit")
  }
}

test "however a pointer has pressed either button, Space and Enter just pause or resume" {
  set_time_limit(180s)
  tab = start_parked("1.5")
  button = each(back, "Restart")
  for gesture in Gesture.all {
    wait(1s)
    make_gesture(tab, gesture, button)
    for key in ["space", "enter", "enter", "space"] {
      (was_paused, before) = (tab.is_visible("Paused"), figures(tab))
      tab.key_down(key)
      tab.key_repeat(key)
      tab.key_up(key)
      expect (gesture, tab.is_visible("Paused"), figures(tab)) == (gesture, not was_paused, before)
    }

    tab.press("shift+r")
  }
}
