import test_tabs { BrowserTab, becomes_true, css, wait }
import ./helpers {
  canvas, clock, color_at, figures, figures_of, first_layout, lose_game, numbers, offered,
  press_orbit, press_pointer, settle, show_worlds, shows_moon,
}
import ./rules/body { Body }
import ./rules/levels { levels }
import ./rules/pilot
import ./tree/story
import ./paint/partners

with test_tabs

// The game that `lose_game` plays, as it was at this time.
fn lost_game_at(seconds: F64) -> Game { pilot.parked(levels[0], first_layout, 1.0, seconds) }

test "each moment of a lost game is as it was, whatever is pressed on the sky" {
  set_time_limit(120s)
  tab = lose_game()
  result = tab.texts(css(".summary"))
  [largest, elsewhere, lost, ..] =
    numbers(tab, ".figures div:nth-child(n + 3) dd")[..] else panic("the result has its figures")
  tab.click("Watch")
  expect tab.is_visible(css(".replay-mark")) and figures(tab) == figures_of(lost_game_at(0.0))

  for seconds in [10.0, 300.0, 5.0] {
    if seconds == 300.0 { tab.press("end") } else { tab.type("Timeline", "{seconds}") }
    press_orbit(tab, 1.4)
    wait(500ms)
    expect figures(tab) == figures_of(lost_game_at(seconds)) and shows_moon(tab, 0.0, 1.0)
    expect tab.count(css(".collisions circle")) == 60
  }

  tab.press("end")
  [shown_largest, loose, clumped, shown_lost, ..] = figures(tab).1[..] else panic("there are six")
  expect (shown_largest, loose + clumped, shown_lost) == (largest, largest + elsewhere, lost)
  tab.click("Result")
  expect tab.texts(css(".summary")) == result and tab.count(css(".replay-mark")) == 0

  // Nothing is left of a lost game once its result has been left.
  settle()
  tab.click("All rings")
  expect offered(tab) == [] and tab.count(css(".best")) == 0
  show_worlds(tab)
  expect tab.has_text(css(".empty"), "This list is empty")
}

test "a replay has Pause, Fast and Follow, takes no steering, and stops at the end" {
  set_time_limit(120s)
  tab = lose_game()
  tab.click("Watch")
  for key in ["up", "w", "shift+r", "shift+q"] { tab.press(key) }
  press_orbit(tab, 1.4)
  wait(2s)
  tab.click("Pause")
  wait(1s)
  expect clock(tab) == "0:02" and shows_moon(tab, 0.0, 1.0) and tab.count(css(".hint")) == 0

  for button in ["Fast", "Follow", "Play"] { tab.click(button) }
  wait(1s)
  expect clock(tab) == "0:05" and not shows_moon(tab, 0.0, 1.0)

  expect becomes_true(10s, () => tab.is_visible("Play"))
  wait(3s)
  expect figures(tab) == figures_of(lost_game_at(300.0))
  tab.press("p")
  expect clock(tab) == "0:00"
  tab.press("escape")
  expect tab.is_visible("The ring is spent") and tab.stored(:unsent, "unfinished") is none
}

test "keys and the pointer move along the timeline, which marks the losses and fits a phone" {
  set_time_limit(120s)
  tab = lose_game()
  whole = lost_game_at(300.0)
  tab.resize(320, 640)
  tab.press_in("Watch", "enter")
  for (key, seconds) in [("pageup", 10.0), ("left", 9.0), ("home", 0.0), ("right", 1.0)] {
    tab.press(key)
    expect figures(tab) == figures_of(lost_game_at(seconds))
  }

  for key in ["right", "shift+left", "shift+left", "shift+right"] { tab.press_in("Timeline", key) }
  expect figures(tab) == figures_of(lost_game_at(1.97))
  tab.key_down("right")
  for _ in 0..2 { tab.key_repeat("right") }
  tab.key_up("right")
  expect figures(tab) == figures_of(lost_game_at(4.0))

  settle()
  slider = tab.bounding_box("Timeline")
  tab.point_at("Timeline", slider.width / 2.0, slider.height / 2.0)
  press_pointer(tab)
  middle = tab.value("Timeline").to_float() else panic("a slider's value is a number")
  expect middle.is_near(whole.seconds / 2.0, 0.2)
  expect figures(tab) == figures_of(lost_game_at(middle - 0.01))

  // Nothing is lost until the moon has reached the dust, and the last loss ends the game.
  marks = tab.bounding_boxes(css(".timeline rect"))
  strip = tab.bounding_box(css(".timeline svg"))
  shares = marks.map(mark => (mark.x - strip.x) / strip.width)
  expect shares[0].is_near(whole.dust.lost[0].seconds / whole.seconds, 0.01) and shares[0] > 0.02
  expect shares[shares.size - 1] > 0.99
  expect tab.has_text(css("#losses"), "to {words.clock(whole.seconds)}")
  expect not tab.overflows_horizontally(css("html")) and slider.y + slider.height < 640.0
}

// Whether the sky has a green circle round the place where this body is.
fn is_circled(tab: BrowserTab, body: Body) -> Bool {
  box = tab.bounding_box(canvas)
  reach = body.radius + partners.clearance * 3.2 / min(box.width, box.height)
  (distance, angle) = (body.motion.distance, body.motion.angle)
  [-reach, reach].all(side => {
    color = color_at(tab, side - distance * angle.sin(), distance * angle.cos())
    color.g > 220 and color.g > color.r + 80 and color.g > color.b + 50
  })
}

test "a picked merger is watched from three seconds before, with its bodies circled until they join" {
  set_time_limit(120s)
  tab = lose_game()
  whole = lost_game_at(300.0)
  largest = whole.dust.largest() else panic("a clump is left")
  merger = whole.dust.history.merger_of(largest.lineage) else panic("a merger made it")
  expect tab.count("Watch this merger") == 0
  tab.click(css("[role=treeitem][aria-level='1'][aria-posinset='1']"))
  told = tab.texts(css(".told"))
  tab.press_in("Watch this merger", "enter")
  expect figures(tab) == figures_of(lost_game_at(merger.seconds - 3.01))

  tab.type("Timeline", (merger.seconds - 0.03).to_fixed(2))
  wait(200ms)
  before = lost_game_at(merger.seconds - 0.03)
  bodies = [merger.larger, merger.smaller].filter_map(it => before.dust.body_of(it))
  names = bodies.map(body => story.capitalized(story.name_of(body.lineage)))
  expect bodies.size == 2 and bodies.all(body => is_circled(tab, body))
  expect tab.texts(css(".partners p")) == names

  tab.press("shift+right")
  wait(200ms)
  expect tab.count(css(".partners p")) == 0 and not bodies.any(body => is_circled(tab, body))

  // At the start there are only grains.
  tab.press("home")
  expect tab.texts(css(".partners p")) == names.filter(name => name.starts_with("Grain"))
  tab.press("escape")
  expect tab.texts(css(".told")) == told
  tab.press_in("Watch", "enter")
  expect tab.count(css(".partners")) == 0 and clock(tab) == "0:00"
}
