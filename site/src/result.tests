import test_tabs { BrowserTab, becomes_true, css, wait }
import ./helpers {
  clock, continue_parked, finish_on_fast, first_layout, lose_game, number_in, numbers, open_world,
  play_gently, press_orbit, settle, start_game,
}
import ./rules/forecast
import ./rules/levels { levels }
import ./rules/pilot
import ./rules/recording { Recording }

with test_tabs

// The size of a body that's named in a sentence or a row, such as "a clump of 12" or "Grain #7".
fn size_named(name: Str) -> Int {
  if name.has('#') { 1 } else { number_in(name) }
}

// Reads "At 0:31, a clump of 13 met a clump of 21 at 17.5 m/s, and they became a clump of 34."
fn told_merger(tab: BrowserTab) -> (Int, Int, F64, Int) {
  told = tab.texts(css(".told")).join("").strip_suffix(".") else panic("it isn't a sentence")
  [_, meeting, outcome] = told.split_text(", ").list()[..] else panic("it has three parts")
  [bodies, speed] = meeting.split_text(" at ").list()[..] else panic("it has a speed")
  [smaller, larger] = bodies.split_text(" met ").list()[..] else panic("it has two bodies")
  meters = speed.replace(" m/s", "").to_float() else panic("the speed is a number")
  (size_named(smaller), size_named(larger), meters, size_named(outcome))
}

fn expect_summary(tab: BrowserTab, size: Int) {
  expect size >= 950 and tab.is_visible("A world is born")
  expect tab.texts(css(".verdict"))
    == ["{size.with_commas()} grains, joined by {(size - 1).with_commas()} mergers"]
  expect numbers(tab, ".figures div:nth-child(n + 3) dd") == [size, 1400 - size, 0, 0, 0, 0, 1400]
  expect tab.count(css(".peak, .lesson")) == 0
  expect tab.texts(css(".earned strong")) == ["Swift", "Gentle", "Thrifty"]
  expect tab.color_at(css(".portrait"), 100.0, 100.0).a == 255
}

fn expect_tree(tab: BrowserTab, size: Int) {
  // There's a thread for each grain, and a stream for each clump but the world itself.
  expect tab.count(css(".family-tree path.grain")) == size
  expect tab.count(css(".family-tree path")) == 2 * size - 2

  // The first row is the merger that made the world, and picking it lights that branch alone.
  tab.click(css("[role=treeitem][aria-level='1'][aria-posinset='1']"))
  (smaller, larger, speed, made) = told_merger(tab)
  expect made == size and smaller + larger == size and smaller <= larger and speed <= 35.0
  expect tab.count(css("path.grain:not(.dim)")) == smaller

  // Each dot is labeled with the size that its merger made, and picks that merger in the list.
  expect numbers(tab, ".landmark text")[0] == size
  for at, label in tab.texts(css(".landmark text")) {
    tab.click(css(".landmark:nth-of-type({at + 1})"))
    (first, second, impact, clump) = told_merger(tab)
    expect clump == number_in(label) and first + second == clump and impact <= 35.0
    row = if first == 1 { "Grain #" } else { "Clump of {first}" }
    expect tab.has_text(css("[role=treeitem][aria-selected=true]"), row)
  }

  tab.click("Whole tree")
  expect tab.count(css("path.dim")) == 0
}

// The picture's times run from x = 22 to the world at x = 846, y = 383.
fn expect_streams_to_join(tab: BrowserTab, size: Int, time: Str) {
  expect tab.count(css("path[d$='846 383']")) == 2
  for nth in 1..2 * size - 3 by 97 {
    path = tab.attribute(css(".family-tree path:nth-of-type({nth})"), "d") else ""
    [y, x, ..] = path.replace("L", " ").words().list().reversed()[..] else panic("it has an end")
    expect tab.count(css("path[d^='M{x} {y}']")) >= 1
  }

  [minutes, seconds] = time.split(':').list()[..] else panic("a time has two parts")
  age = F64(60 * number_in(minutes) + number_in(seconds))
  tick = (tab.attribute(css("text.time", text: "0:30"), "x") else "").to_float() else 0.0
  expect 30.0 / (age + 1.0) <= (tick - 22.0) / 824.0 <= 30.01 / age
}

// A label of 12 pixels has a box that's at least 13 high.
fn expect_legible_tree(tab: BrowserTab) {
  picture = tab.bounding_box(css(".family-tree"))
  labels = tab.bounding_boxes(css(".family-tree text"))
  expect labels.size >= 5
  for at, label in labels {
    expect label.height >= 13.0 and not labels[..at].any(other => other.overlaps(label))
    expect picture.x <= label.x and label.x + label.width <= picture.x + picture.width
    expect picture.y <= label.y
  }

  expect not tab.bounding_box(css(".zoomable-buttons")).overlaps(tab.bounding_box(css(".chart")))
}

test "on a phone, the tree's labels can be read, and the zoom buttons are clear of it" {
  set_time_limit(180s)
  tab = start_game(size: (320, 640))
  tab.type("Moon's orbit", "1.3")
  tab.press("f")
  expect becomes_true(60s, () => tab.is_visible("A world is born"))
  for (width, height) in [(320, 640), (390, 800), (740, 360)] {
    tab.resize(width, height)
    wait(1s)
    expect_legible_tree(tab)
  }
}

test "following the page's advice grows a world, whose family tree adds up" {
  set_time_limit(180s)
  tab = start_game()
  size = play_gently(tab)
  wait(1s)
  time = tab.texts(css(".figures div:first-child dd"))
  expect_summary(tab, size)
  expect_tree(tab, size)
  expect_streams_to_join(tab, size, time[0])

  // The game's keys do nothing here.
  tab.press("shift+r")
  tab.click("Next ring: The Divide")
  expect tab.texts(css("h1")) == ["The Divide"]
  expect numbers(tab, ".ledger dd") == [1200, 0, 0] and clock(tab) == "0:00"
  expect tab.attribute("Fast", "aria-pressed") == "false"

  tab.reload()
  expect tab.texts(css(".best time")) == time and tab.count(css(".stars .earned")) == 3
}

test "a late world misses its medal, and doesn't spoil an earlier record" {
  set_time_limit(180s)
  tab = start_game(size: (900, 500))
  tab.store(:local, "records", `{"rings":{"First Light":{"best_seconds":70,"medals":["swift"]}}}`)
  settle()
  tab.click("Fast")
  wait(26s)
  tab.click("Fast")
  _ = play_gently(tab)
  expect tab.texts(css(".earned strong")) == ["Gentle", "Thrifty"]
  expect tab.has_text(css(".medals li:not(.earned)"), "not earned")

  tab.click("All rings")
  expect tab.texts(css(".best time")) == ["1:10"] and tab.count(css(".stars .earned")) == 3
}

test "a ring that's left to the heat is spent, and can be tried again" {
  set_time_limit(180s)
  tab = start_game(ring: "Waking Star", size: (900, 500))
  settle()
  tab.click("Fast")
  expect becomes_true(20s, () => tab.has_text(css(".coach"), "close to the fire"))
  expect numbers(tab, ".ledger .lost dd") == [0]
  expect becomes_true(40s, () => tab.is_visible("The ring is spent"))

  [largest, elsewhere, lost, heat, dark, ground, total] = numbers(
    tab,
    ".figures div:nth-child(n + 3) dd",
  )[..] else panic("there are seven figures of grains")
  expect lost > 450 and largest + elsewhere + lost == total and total == 1400
  expect tab.is_visible("A world needs 950 grains, and the ring is down to {1400 - lost}.")
  expect tab.texts(css(".cause dt")) == ["To the heat", "To the dark", "To collisions"]
  expect heat + dark + ground == lost and heat > dark + ground
  expect tab.has_text(css(".lesson"), "The heat took the most. Herd the dust outward")

  // The clump that the moon gathered at the inner edge was the first to go.
  expect numbers(tab, ".peak")[0] > largest
  expect tab.count(css(".medals")) == 0 and not tab.has_text(css(".next"), "Next ring")

  tab.click("Play it again")
  expect tab.texts(css("h1")) == ["Waking Star"] and numbers(tab, ".ledger dd") == [1400, 0, 0]
  settle()
  tab.click("Rings")
  expect tab.count(css(".best")) == 0
}

test "a ring that's spent with no clump left has no family tree" {
  set_time_limit(120s)
  tab = continue_parked(4, 0.25, 82.0)
  tab.press("p")
  finish_on_fast(tab)
  expect tab.is_visible("A world needs 950 grains, and the ring is down to 900.")
  expect tab.texts(css(".figures div:first-child dd")) == ["1:23"]
  expect numbers(tab, ".cause dd") == [500, 0, 0]
  expect tab.is_visible("The largest body there ever was had 8 grains.")
  expect tab.is_visible("No clump is left, so there's no family tree.")
  expect tab.texts(css(".result button")) == ["Play it again", "Watch", "Same layout", "All rings"]
}

// Herds the last ring from its inner edge, looking five times a second.
fn herded_waking_star() -> Recording {
  var recording = Recording(Game(levels[4], 1))
  gap = forecast.rough_gap(levels[4].sticking_speed) + 0.02
  while recording.game.status() == :growing {
    orbit = pilot.along_edge(recording.game, :inside, gap)
    for _ in 0..10 { _ = recording.advance(orbit) }
  }

  recording
}

test "a world of the last ring offers no next one, and its replay says that it lost no grain" {
  set_time_limit(120s)
  tab = open_world(herded_waking_star())
  expect tab.is_visible("A world is born") and numbers(tab, ".cause dd") == [0, 0, 0]
  expect tab.texts(css(".next button"))
    == ["Play it again", "Watch", "Same layout", "Worlds", "All rings"]
  tab.click("Watch")
  expect tab.texts(css("#losses")) == ["No grain was lost"]
    and tab.count(css(".timeline rect")) == 0
}

test "a moon that's parked in the dust grinds the ring away, and the result says so" {
  set_time_limit(180s)
  tab = start_game(size: (900, 500))
  press_orbit(tab, 1.0)
  tab.click("Fast")
  expect becomes_true(40s, () => tab.is_visible("The ring is spent"))

  [fast, _, _, lost, heat, dark, ground, _] = numbers(tab, ".figures div:nth-child(n + 2) dd")[..]
    else panic("there are eight figures after the time")
  expect ground == fast and heat + dark + ground == lost and ground > heat + dark
  expect tab.has_text(css(".lesson"), "Fast collisions took the most")
}

test "the page plays the rules' own game at any frame rate, on Fast and through a pause" {
  set_time_limit(180s)
  (rate, is_fast) = each((12, false), (29, true))
  tab = start_game()
  tab.type("Moon's orbit", "1.0")
  tab.resize(900, 500)
  tab.set_frame_rate(rate)
  if is_fast {
    tab.press("f")
    wait(2s)
    tab.press("p")
    wait(1s)
    tab.press("p")
  }

  expect becomes_true(60s, () => tab.is_visible("The ring is spent"))
  game = pilot.parked(levels[0], first_layout, 1.0, 300.0)
  toll = game.dust.toll()
  expect tab.texts(css(".figures div:first-child dd")) == [words.clock(game.seconds)]
  expect numbers(tab, ".cause dd") == [toll.heat, toll.dark, toll.collision]
  expect numbers(tab, ".peak") == [game.dust.largest_ever()]
}

test "Same layout plays the same game again, and Play it again draws another" {
  set_time_limit(120s)
  tab = lose_game()
  first = tab.texts(css(".result"))
  repeats = ["Same layout", "Play it again"].map(button => {
    tab.click(button)
    tab.type("Moon's orbit", "1.0")
    finish_on_fast(tab)
    tab.texts(css(".result")) == first
  })

  expect repeats == [true, false]
}
