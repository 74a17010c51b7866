import test_tabs { BrowserTab, css, open_blank_tab, wait }
import ../helpers {
  aim, answer, canvas, drop_unfinished, open_page, pixel_at, point_at, point_at_middle,
  press_pointer, settle, start_game, start_parked, store_unfinished,
}
import ../rules/kept { parked }
import ../rules/levels { levels }

with test_tabs

test "the pointer steers only while it's pressed" {
  tab = start_game()
  settle()
  point_at(tab, 1.0, 0.0)
  expect aim(tab) == 1.5
  tab.pointer_down()
  point_at(tab, -0.84, -1.12)
  tab.pointer_up()
  point_at(tab, 0.7, 0.0)
  expect aim(tab) == 1.4
}

test "the latest finger steers, and a touch that's canceled stops steering" {
  tab = open_blank_tab()
  tab.add_touch_screen()
  tab.visit("/")
  tab.click("Play First Light")
  settle()
  (x, first) = pixel_at(tab, 0.0, 1.4)
  (_, second) = pixel_at(tab, 0.0, -1.3)
  (_, third) = pixel_at(tab, 0.0, -1.35)
  tab.finger_down(canvas, x, first)
  expect aim(tab) == 1.4
  tab.finger_down(canvas, x, second, finger: 2)
  tab.finger_move(canvas, x, first + 50.0)
  expect aim(tab) == 1.3
  tab.finger_up()
  tab.finger_move(canvas, x, third, finger: 2)
  expect aim(tab) == 1.35
  tab.cancel_touch()
  point_at(tab, 1.0, 0.0)
  expect aim(tab) == 1.35
}

test "a double click on a button doesn't send the moon through the ring" {
  tab = start_game()
  wait(1s)
  tab.click("Pause")
  tab.hover("Resume")
  for _ in 0..2 {
    press_pointer(tab)
    wait(150ms)
  }

  expect not tab.is_visible("Paused") and aim(tab) == 1.5
}

test "a double tap on a ring doesn't land on the slider that takes its place" {
  tab = open_blank_tab()
  tab.add_touch_screen()
  tab.resize(390, 800)
  tab.visit("/")
  tab.set_frame_rate(10)
  for _ in 0..2 {
    tab.finger_down(css("main"), 200.0, 590.0)
    tab.finger_up()
    wait(150ms)
  }

  slider = tab.bounding_box("Moon's orbit")
  expect tab.texts(css("h1")) == ["Snow Line"] and slider.y < 590.0 < slider.y + slider.height
  expect aim(tab) == 1.5
}

// Presses once or twice at a point of a button, given as shares of its width and height. Returns
// what's then on the page, with the state of each control.
fn after_pressing(tab: BrowserTab, button: Str, point: (F64, F64), times: Int) -> List<Text> {
  drop_unfinished(tab)
  box = tab.bounding_box(button)
  tab.point_at(button, point.0 * box.width, point.1 * box.height)
  for _ in 0..times {
    press_pointer(tab)
    wait(200ms)
  }

  settle()
  controls = tab.screen().lines().filter(line => line.has('[') or line.has('<'))
  tab.texts(css("h1")) + controls.map(line => "{line}")
}

test "wherever a button that changes the screen is pressed, twice does the same as once" {
  set_time_limit(180s)
  tab = open_page(frame_rate: 1, size: each((390, 800), (800, 700)))
  for ring in ["First Light", "The Divide", "Snow Line", "The Hearth", "Waking Star"] {
    buttons = ["Play {ring}", "Rings"]
    once = buttons.map(button => after_pressing(tab, button, (0.5, 0.5), 1))
    for point in [(0.15, 0.5), (0.5, 0.1), (0.85, 0.85)] {
      for at, button in buttons { expect after_pressing(tab, button, point, 2) == once[at] }
    }
  }
}

test "a double click on a ring doesn't answer the question that it raises" {
  tab = open_page(frame_rate: 1, size: (320, 1200))
  store_unfinished(tab, parked(levels[1], 1, 1.4, 3.0))
  tab.press_in("Play First Light", "enter")
  yes = tab.bounding_box("Start new game")
  expect not tab.overflows_horizontally(css("html, dialog"))
  answer(tab, "Keep it")
  settle()

  // There's a ring just where the yes will be, and the third press is slow enough to count.
  point_at_middle(tab, yes)
  dialogs = [150ms, 400ms, 0ms].map(pause => {
    press_pointer(tab)
    wait(pause)
    tab.count(css("dialog"))
  })

  expect dialogs == [1, 1, 0] and tab.count(css(".game")) == 1
}

type Pointer = mouse | finger

// A pixel of the window.
type Spot = (F64, F64)

fn on_sky(tab: BrowserTab, orbit: F64) -> Spot {
  (box, (x, y)) = (tab.bounding_box(canvas), pixel_at(tab, orbit, 0.0))
  (box.x + x, box.y + y)
}

fn middle_of(tab: BrowserTab, target: Str) -> Spot {
  box = tab.bounding_box(target)
  (box.x + box.width / 2.0, box.y + box.height / 2.0)
}

fn Pointer.press(self, tab: BrowserTab, at: Spot) {
  if self == :finger { return tab.finger_down(css("main"), at.0, at.1) }
  tab.point_at(css("main"), at.0, at.1)
  tab.pointer_down()
}

fn Pointer.slide(self, tab: BrowserTab, to: Spot) {
  match self {
    :mouse => tab.point_at(css("main"), to.0, to.1)
    :finger => tab.finger_move(css("main"), to.0, to.1)
  }
}

fn Pointer.lift(self, tab: BrowserTab) {
  if self == :finger { tab.finger_up() } else { tab.pointer_up() }
}

fn Pointer.click(self, tab: BrowserTab, at: Spot) {
  @press(tab, at)
  @lift(tab)
}

fn paused_game(orbit: Str) -> BrowserTab {
  tab = start_parked(orbit)
  settle()
  tab.press("p")
  tab
}

test "a tenth of a second after P, a click on the sky steers" {
  tab = paused_game("1.5")
  tab.press("p")
  wait(100ms)
  Pointer.mouse.click(tab, on_sky(tab, 1.4))
  expect aim(tab) == 1.4
}

test "a drag that begins a quarter of a second after Resume or Restart steers" {
  set_time_limit(120s)
  (pointer, button) = (each(Pointer.mouse, Pointer.finger), each("Resume", "Restart"))
  tab = paused_game("1.5")
  pointer.click(tab, middle_of(tab, button))
  wait(250ms)
  pointer.press(tab, on_sky(tab, 1.45))
  for part in 1..=10 {
    wait(200ms)
    pointer.slide(tab, on_sky(tab, 1.45 - 0.01 * F64(part)))
  }

  pointer.lift(tab)
  expect aim(tab) == 1.35
}

test "a second press on Resume that's held for a second, and drifts two pixels, doesn't steer" {
  pointer = each(Pointer.mouse, Pointer.finger)
  tab = paused_game("1.45")
  spot = middle_of(tab, "Resume")
  pointer.click(tab, spot)
  wait(250ms)
  pointer.press(tab, spot)
  wait(1s)
  pointer.slide(tab, (spot.0 + 2.0, spot.1))
  pointer.lift(tab)
  expect not tab.is_visible("Paused") and aim(tab) == 1.45
}

type Opener = p | space | shift_r | enter_on_resume | enter_on_ring | resume | play | restart | ring

// Sets a paused game going, or starts another.
fn Opener.use(self, tab: BrowserTab, pointer: Pointer) {
  if self is :enter_on_ring | :ring {
    tab.press("shift+q")
    settle()
    tab.press_in("Play First Light", "enter")
    settle()
  }

  match self {
    :p | :space => tab.press(@name)
    :shift_r => tab.press("shift+r")
    :enter_on_resume => tab.press_in("Resume", "enter")
    :enter_on_ring => tab.press_in("Start new game", "enter")
    :resume => pointer.click(tab, middle_of(tab, "Resume"))
    :play => pointer.click(tab, middle_of(tab, "Play"))
    :restart => pointer.click(tab, middle_of(tab, "Restart"))
    :ring => if pointer == :finger {
      tab.tap("Start new game")
    } else {
      tab.click("Start new game")
    }
  }
}

// Each begins at the orbit 1.3, and those that move go to 1.1. A flick is over within the 0.4
// seconds.
type Stroke = click | hold | flick | move_then_hold | hold_then_move

// The slider's thumb is 16 pixels wide.
fn on_slider(tab: BrowserTab, orbit: F64) -> Spot {
  box = tab.bounding_box("Moon's orbit")
  (box.x + 8.0 + (box.width - 16.0) * (orbit - 0.25) / 1.3, box.y + box.height / 2.0)
}

fn Stroke.make(self, tab: BrowserTab, pointer: Pointer, from: Spot, to: Spot) {
  pointer.press(tab, from)
  if self is :flick | :move_then_hold { pointer.slide(tab, to) }
  if self is not :click | :flick { wait(500ms) }
  if self == :hold { pointer.slide(tab, (from.0, from.1 + 4.0)) }
  if self == :hold_then_move { pointer.slide(tab, to) }
  pointer.lift(tab)
}

// Makes the stroke a tenth of a second after the opener, and leaves a new game paused.
fn expect_what_was_meant(
  tab: BrowserTab,
  pointer: Pointer,
  opener: Opener,
  stroke: Stroke,
  spots: (Spot, Spot),
) {
  opener.use(tab, pointer)
  wait(100ms)
  stroke.make(tab, pointer, spots.0, spots.1)
  settle()
  is_key = opener is not :resume | :play | :restart | :ring
  meant = match stroke {
    :click | :hold => if is_key { 1.3 } else { 1.5 }
    :flick => if is_key { 1.1 } else { 1.5 }
    :move_then_hold | :hold_then_move => 1.1
  }

  // A pixel of the slider is nearly 0.01.
  expect "{opener.name} {stroke.name} {aim(tab).to_fixed(1)}"
    == "{opener.name} {stroke.name} {meant.to_fixed(1)}"
  expect aim(tab).is_near(meant, 0.011)
  for key in ["shift+r", "p"] { tab.press(key) }
}

test "any early press steers after a key, and after a button just a drag that outlasts the wait" {
  set_time_limit(180s)
  (pointer, is_slider) = (each(Pointer.mouse, Pointer.finger), each(false, true))
  tab = paused_game("1.5")
  spots = if is_slider {
    (on_slider(tab, 1.3), on_slider(tab, 1.1))
  } else {
    (on_sky(tab, 1.3), on_sky(tab, 1.1))
  }

  tab.set_frame_rate(1)
  for opener in [Opener.p, Opener.restart] {
    for stroke in Stroke.all { expect_what_was_meant(tab, pointer, opener, stroke, spots) }
  }
}

test "that goes for every key and every button that sets a game going" {
  set_time_limit(180s)
  pointer = each(Pointer.mouse, Pointer.finger)
  tab = paused_game("1.5")
  spots = (on_sky(tab, 1.3), on_sky(tab, 1.1))
  tab.set_frame_rate(1)
  for opener in Opener.all {
    for stroke in [Stroke.click, Stroke.hold_then_move] {
      expect_what_was_meant(tab, pointer, opener, stroke, spots)
    }
  }
}

test "neither a drag nor the wheel steers before the 0.4 seconds are over" {
  tab = paused_game("1.5")
  tab.click("Resume")
  Pointer.mouse.press(tab, on_sky(tab, 1.3))
  Pointer.mouse.slide(tab, on_sky(tab, 1.1))
  tab.scroll_by(css("main"), 0.0, 100.0)
  wait(390ms)
  expect aim(tab) == 1.5
  wait(20ms)
  expect aim(tab) == 1.1
}

test "an early press on a button does nothing, however late it's let go" {
  pointer = each(Pointer.mouse, Pointer.finger)
  tab = paused_game("1.45")
  spot = middle_of(tab, "Restart")
  pointer.click(tab, middle_of(tab, "Resume"))
  wait(250ms)
  pointer.press(tab, spot)
  wait(200ms)
  pointer.lift(tab)
  expect aim(tab) == 1.45
}
