import test_tabs { BrowserTab, TestColor, open_tab, role, wait }

with test_tabs

const canvas = role(:img, "The ring")

// The color of the canvas straight above the star, at a distance from it.
fn color_above_star(tab: BrowserTab, distance: F64) -> TestColor {
  box = tab.bounding_box(canvas)
  tab.color_at(
    canvas,
    box.width / 2.0,
    box.height / 2.0 - distance * min(box.width, box.height) / 3.24,
  )
}

fn is_moon(color: TestColor) -> Bool { color.a == 255 and color.r > 180 and color.b > 215 }

test "the moon is drawn on the orbit that the pointer presses" {
  tab = open_tab("/")
  wait(100ms)
  expect is_moon(color_above_star(tab, 1.5)) and not is_moon(color_above_star(tab, 1.35))

  box = tab.bounding_box(canvas)
  tab.point_at(canvas, box.width / 2.0 + 1.35 * box.height / 3.24, box.height / 2.0)
  tab.pointer_down()
  tab.pointer_up()
  wait(500ms)
  expect is_moon(color_above_star(tab, 1.35)) and not is_moon(color_above_star(tab, 1.5))
}
