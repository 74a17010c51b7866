import test_tabs { css, open_blank_tab, open_tab, role, wait }
import ./helpers { clock, numbers, open_page, press_orbit, settle, shows_moon, start_game }

with test_tabs

test "the menu lists each ring with its target" {
  tab = open_tab("/")
  expect tab.texts(css(".rings strong"))
    == ["First Light", "The Divide", "Snow Line", "The Hearth", "Waking Star"]
  expect tab.texts(css(".rings small")) == [
    "Gather 950 of 1,400 grains",
    "Gather 860 of 1,200 grains",
    "Gather 1,180 of 1,400 grains",
    "Gather 1,250 of 1,600 grains",
    "Gather 950 of 1,400 grains",
  ]
}

test "nothing of the pilot's game, or of presses on the menu, carries into the player's" {
  tab = open_page()
  press_orbit(tab, 1.0)
  for key in ["f", "p", "down"] { tab.press(key) }
  wait(3s)
  tab.click("Play First Light")
  expect tab.texts(css("h1")) == ["First Light"] and clock(tab) == "0:00"
  expect numbers(tab, ".ledger dd") == [1400, 0, 0] and tab.count(css(".collisions circle")) == 0
  expect tab.value("Moon's orbit") == "1.5" and tab.attribute("Fast", "aria-pressed") == "false"
}

test "a ring has its own sticking speed, and is still the chosen one back at the menu" {
  tab = start_game(ring: "Snow Line")
  expect tab.is_visible("30 m/s") and tab.is_visible("All 1,400 grains")
  settle()
  tab.click("Rings")
  expect tab.is_focused("Play Snow Line")
}

test "a saved record shows beside its ring, and one that can't be read is passed over" {
  tab = open_tab("/")
  tab.store(:local, "records", `{"rings":{"Snow Line":{"best_seconds":125,"medals":["gentle"]}}}`)
  expect tab.texts(css(".rings li:nth-child(3) time")) == ["2:05"]
  expect tab.count(css(".best")) == 1 and tab.texts(css(".earned")) == ["Gentle"]
  expect tab.is_visible(role(:img, "1 of 3 medals"))

  tab.store(:local, "records", "[[")
  tab.reload()
  expect tab.count(css(".rings li")) == 5 and tab.count(css(".best")) == 0
}

test "a record from a ring that had another target and par still shows" {
  tab = open_tab("/")
  record = `{"rings":{"First Light":{"best_seconds":44,"medals":["swift","thrifty"]}}}`
  tab.store(:local, "records", record)
  tab.reload()
  expect tab.texts(css(".rings li:first-child time")) == ["0:44"]
  expect tab.texts(css(".rings li:first-child .earned")) == ["Swift", "Thrifty"]
}

test "a ring's medal is named without a mouse" {
  tab = open_tab("/")
  tab.store(:local, "records", `{"rings":{"Snow Line":{"best_seconds":125,"medals":["gentle"]}}}`)
  tab.focus("Play Snow Line")
  expect tab.has_text(css(".rings li:nth-child(3)"), "Gentle")
}

test "any record shows each medal by name, fits a phone, and leaves nothing to a tooltip" {
  tab = open_page(frame_rate: 1, size: (320, 640))
  names: List<Text> = ["Swift", "Gentle", "Thrifty"]
  for bits in 0..8 {
    earned = [0, 1, 2].filter(at => (bits >> at) % 2 == 1).map(at => names[at])
    medals = earned.map(name => "\"{name.lower_ascii()}\"").join(",")
    record = `{"rings":{"The Hearth":{"best_seconds":90,"medals":[` + medals + "]}}}"
    tab.store(:local, "records", record)
    expect tab.texts(css(".stars > span")) == names and tab.texts(css(".stars .earned")) == earned
    expect tab.count(css("main [title]")) == 0
    expect not tab.overflows_horizontally(css("html, .rings button"))
  }
}

test "the pilot's moon circles behind the menu, unless less motion is asked for" {
  is_reduced = each(false, true)
  tab = open_blank_tab()
  tab.set_reduced_motion(is_reduced)
  tab.visit("/")
  tab.set_frame_rate(10)
  wait(2s)
  expect shows_moon(tab, 0.0, 1.36) == is_reduced
}
