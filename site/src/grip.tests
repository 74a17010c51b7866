import test_tabs { BrowserTab, css, open_tab, wait }
import ./helpers { canvas, pixel_at, point_at, settle, start_game }

with test_tabs

type Pointer = mouse | finger

// A pixel of the window.
type Spot = (F64, F64)

fn aim(tab: BrowserTab) -> F64 {
  tab.value("Moon's orbit").to_float() else panic("a slider's value is a number")
}

fn on_sky(tab: BrowserTab, orbit: F64) -> Spot {
  (box, (x, y)) = (tab.bounding_box(canvas), pixel_at(tab, orbit, 0.0))
  (box.x + x, box.y + y)
}

fn middle_of(tab: BrowserTab, target: Str) -> Spot {
  box = tab.bounding_box(target)
  (box.x + box.width / 2.0, box.y + box.height / 2.0)
}

fn Pointer.press(self, tab: BrowserTab, at: Spot) {
  if self == :finger { return tab.finger_down(css("main"), at.0, at.1) }
  tab.point_at(css("main"), at.0, at.1)
  tab.pointer_down()
}

fn Pointer.slide(self, tab: BrowserTab, to: Spot) {
  match self {
    :mouse => tab.point_at(css("main"), to.0, to.1)
    :finger => tab.finger_move(css("main"), to.0, to.1)
  }
}

fn Pointer.lift(self, tab: BrowserTab) {
  if self == :finger { tab.finger_up() } else { tab.pointer_up() }
}

fn Pointer.click(self, tab: BrowserTab, at: Spot) {
  @press(tab, at)
  @lift(tab)
}

fn paused_game(orbit: Str) -> BrowserTab {
  tab = start_game()
  tab.resize(900, 600)
  tab.type("Moon's orbit", orbit)
  settle()
  tab.press("p")
  tab
}

test "a tenth of a second after P, a click on the sky steers" {
  tab = paused_game("1.5")
  tab.press("p")
  wait(100ms)
  Pointer.mouse.click(tab, on_sky(tab, 1.4))
  expect aim(tab) == 1.4
}

test "a drag that begins a quarter of a second after Resume or Restart steers" {
  set_time_limit(120s)
  (pointer, button) = (each(Pointer.mouse, Pointer.finger), each("Resume", "Restart"))
  tab = paused_game("1.5")
  pointer.click(tab, middle_of(tab, button))
  wait(250ms)
  pointer.press(tab, on_sky(tab, 1.45))
  for part in 1..=10 {
    wait(200ms)
    pointer.slide(tab, on_sky(tab, 1.45 - 0.01 * F64(part)))
  }

  pointer.lift(tab)
  expect aim(tab) == 1.35
}

test "a second press on Resume that's held for a second, and drifts two pixels, doesn't steer" {
  pointer = each(Pointer.mouse, Pointer.finger)
  tab = paused_game("1.45")
  spot = middle_of(tab, "Resume")
  pointer.click(tab, spot)
  wait(250ms)
  pointer.press(tab, spot)
  wait(1s)
  pointer.slide(tab, (spot.0 + 2.0, spot.1))
  pointer.lift(tab)
  expect not tab.is_visible("Paused") and aim(tab) == 1.45
}
