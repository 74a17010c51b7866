import test_tabs { BrowserTab, TestColor, becomes_true, css, wait }
import ./helpers {
  canvas, clock, color_at, finish_on_fast, is_in_view, numbers, open_page, press_orbit, shows_moon,
  start_game,
}

with test_tabs

test "the moon is drawn on the orbit that the pointer presses" {
  tab = start_game()
  wait(200ms)
  expect shows_moon(tab, 0.0, 1.5) and not shows_moon(tab, 0.0, 1.35)
  press_orbit(tab, 1.35)
  wait(500ms)
  expect shows_moon(tab, 0.0, 1.35) and not shows_moon(tab, 0.0, 1.5)
}

test "a new ring is all loose grains" {
  tab = start_game()
  expect tab.texts(css(".headline")) == ["1 of 950 grains"]
  expect tab.texts(css(".ledger dd")) == ["1,400", "0", "0"]
  expect tab.is_visible("All 1,400 grains") and tab.is_visible("You can spare 450 more.")
  expect tab.is_visible("par 1:35") and tab.has_text(css(".coach"), "can barely feel you")
}

test "the README's first world grows as it says" {
  set_time_limit(120s)
  tab = start_game(size: (900, 600))
  for _ in 0..20 {
    wait(200ms)
    tab.press("down")
  }

  finish_on_fast(tab)
  expect tab.is_visible("A world is born") and numbers(tab, ".verdict")[0] >= 950
}

test "a gentle pass gathers clumps and loses nothing" {
  tab = start_game()
  press_orbit(tab, 1.39)
  wait(8s)
  expect tab.has_text(css(".coach"), "Gentle ripples") and clock(tab) == "0:08"
  [loose, clumped, lost] = numbers(tab, ".ledger dd")[..] else panic("the ledger has three figures")
  expect clumped > 50 and lost == 0 and loose + clumped == 1400
  largest = numbers(tab, ".headline strong")[0]
  expect 2 <= largest < clumped and tab.attribute(css("progress"), "max") == "950"
  expect tab.attribute(css("progress"), "value") == "{largest}"
}

test "plowing through the ring loses grains, and the ledger always adds up" {
  tab = start_game()
  press_orbit(tab, 0.9)
  for _ in 0..8 {
    wait(500ms)
    expect numbers(tab, ".ledger dd").sum() == 1400
  }

  lost = numbers(tab, ".ledger .lost dd")[0]
  expect lost > 0 and tab.is_visible("You can spare {450 - lost} more.")
  expect tab.has_text(css(".coach"), "Too close!")
}

// Looks for the color of a grain that's being ground away, in the wake of a moon at 1.1.
fn shows_ember(tab: BrowserTab) -> Bool {
  for across in 0..40 {
    for along in 0..30 {
      color = color_at(tab, -0.6 + 0.03 * F64(across), 0.8 + 0.015 * F64(along))
      if color == TestColor { r: 255, g: 128, b: 0, a: 255 } { return true }
    }
  }

  false
}

test "grains are seen to go as they're ground away, and the help says that they will" {
  set_time_limit(120s)
  tab = start_game()
  wait(500ms)
  expect not shows_ember(tab)
  press_orbit(tab, 1.1)
  wait(4s)
  expect shows_ember(tab)
  expect numbers(tab, ".ledger .lost dd")[0] >= numbers(tab, "span.shattered")[0] > 20
  tab.press("?")
  expect tab.has_text(css(".help"), "Fast collisions cost dust")
}

fn dots(tab: BrowserTab, outcome: Str) -> List<F64> {
  scale = tab.bounding_box(css(".collisions svg"))
  boxes = tab.bounding_boxes(css("circle.{outcome}"))
  boxes.map(box => (box.x + box.width / 2.0 - scale.x) / scale.width)
}

test "collisions that stuck are left of the sticking speed, and fast ones are right of it" {
  tab = start_game()
  expect tab.texts(css(".collisions p span")) == ["0 stuck", "35 m/s", "0 too fast"]
  press_orbit(tab, 1.2)
  expect becomes_true(5s, () => numbers(tab, "span.shattered")[0] >= 3)

  (stuck, shattered) = (dots(tab, "stuck"), dots(tab, "shattered"))
  expect stuck.size > 0 and stuck.all(place => place <= 0.5)
  expect shattered.size > 0 and shattered.all(place => place > 0.5)
  collisions = numbers(tab, "span.stuck")[0] + numbers(tab, "span.shattered")[0]
  expect stuck.size + shattered.size == min(collisions, 60)
}

test "on a phone, a game opens with the ring and its controls in view" {
  tab = open_page(size: (360, 640))
  expect not tab.overflows_horizontally(css("html"))
  tab.click("Play Waking Star")
  wait(200ms)
  expect not tab.overflows_horizontally(css("html")) and tab.bounding_box(canvas).y == 0.0
  pause = tab.bounding_box("Pause")
  expect pause.y + pause.height <= 640.0
}

test "on a phone, the help opens at its first words" {
  tab = start_game(size: (360, 640))
  tab.press("?")
  wait(500ms)
  expect is_in_view(tab.bounding_box(css(".help h2")), 640)
}

test "in any window, each screen and the help open with their heading in view" {
  set_time_limit(120s)
  (width, height) = each((740, 360), (360, 560), (1280, 560))
  tab = open_page(size: (width, height))
  var hidden = List<Text>()
  if not is_in_view(tab.bounding_box(css("h1")), height) { hidden.push("menu") }
  if tab.bounding_box("How to play").height < 10.0 { hidden.push("the help's button") }

  tab.press_in("How to play", "enter")
  wait(500ms)
  if not is_in_view(tab.bounding_box(css(".help h2")), height) { hidden.push("help") }

  tab.press("escape")
  tab.click("Play The Hearth")
  press_orbit(tab, 0.9)
  if not is_in_view(tab.bounding_box(canvas), height) { hidden.push("game") }

  tab.click("Fast")
  expect becomes_true(30s, () => tab.count(css(".result")) == 1)
  wait(1s)
  if not is_in_view(tab.bounding_box(css(".summary hgroup")), height) { hidden.push("result") }
  expect hidden == []
}

test "nothing that's pressed at random makes the page panic" {
  set_time_limit(120s)
  tab = start_game(size: (700, 500))
  tab.run_random_steps(60)
  expect tab.count(css("h1")) == 1
}

// How much blue is painted along a short arc at this distance, below the star and far from the
// moon.
fn paint_at(tab: BrowserTab, distance: F64) -> Int {
  [-0.3, -0.2, -0.1, 0.0, 0.1, 0.2, 0.3].sum(angle => {
    color = color_at(tab, distance * angle.sin(), -distance * angle.cos())
    color.b * color.a
  })
}

test "the dust is drawn in its bands, and the red band ends at the rough gap" {
  tab = start_game(ring: "The Divide")
  wait(200ms)
  expect paint_at(tab, 0.8) > 2 * paint_at(tab, 0.95)
    and paint_at(tab, 1.1) > 2 * paint_at(tab, 0.95)
  expect paint_at(tab, 1.1) > 2 * paint_at(tab, 1.25)

  // The moon is at 1.5, and the gap for this ring is a little over 0.18.
  (inside, outside) = (color_at(tab, 0.0, 1.335), color_at(tab, 0.0, 1.3))
  expect inside.r > 2 * inside.g and outside.r <= 2 * outside.g
}

test "at 144 frames a second, the dust and a moving moon are drawn anew in every frame" {
  set_time_limit(120s)
  tab = start_game()
  press_orbit(tab, 1.3)
  tab.set_frame_rate(144)
  wait(100ms)

  // Only dust passes the first row of pixels, and the moon's edge crosses the second.
  var frames = List<(List<TestColor>, List<TestColor>)>()
  for _ in 0..8 {
    dust = List.filled_by(25, at => color_at(tab, 0.0, -0.8 - 0.005 * F64(at)))
    moon = List.filled_by(25, at => color_at(tab, 0.0, 1.48 - 0.005 * F64(at)))
    frames.push((dust, moon))
    wait(7ms)
  }

  for at in 1..frames.size {
    expect frames[at].0 != frames[at - 1].0 and frames[at].1 != frames[at - 1].1
  }
}

// Whether the paint comes and goes along a short arc below the star, as a dotted line's does.
fn is_dotted(tab: BrowserTab, distance: F64) -> Bool {
  opacities = List
    .filled_by(12, step => {
      angle = F64(step) * 0.004 / distance
      color_at(tab, distance * angle.sin(), -distance * angle.cos()).a
    })
    .sorted()

  opacities[11] - opacities[0] > 12
}

test "the dotted limits are drawn where the ring's own limits are" {
  (ring, limit, other) = each(("First Light", 0.5, 0.68), ("The Hearth", 0.68, 0.5))
  tab = start_game(ring: ring)
  wait(200ms)
  expect is_dotted(tab, limit) and not is_dotted(tab, other)
  expect is_dotted(tab, 1.48) and not is_dotted(tab, 1.45)
}
