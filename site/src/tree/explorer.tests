import random
import test_tabs { BrowserTab, css, wait }
import ../helpers { is_in_view, number_in, open_world, point_at_middle, press_pointer, won_game }

with test_tabs

const sentence = css(".told")

// Scrolls until the sentence is this far below the top of the window, or as near as it goes.
fn scroll_sentence_to(tab: BrowserTab, top: F64) {
  tab.hover(sentence)
  tab.scroll_by(sentence, 0.0, (tab.bounding_box(sentence).y - top).floor())
  wait(1s)
}

// Picks each dot that's in view, and expects its story, with nothing moved.
fn pick_each_dot(tab: BrowserTab, window_height: Int) {
  dots = tab.bounding_boxes(css(".landmark circle:not(.reach)"))
  place = tab.bounding_box(sentence)
  expect dots.any(dot => is_in_view(dot, window_height))
  for at, dot in dots {
    if not is_in_view(dot, window_height) { continue }
    point_at_middle(tab, dot)
    press_pointer(tab)
    wait(1s)
    expect tab.bounding_boxes(css(".landmark circle:not(.reach)")) == dots
    expect tab.bounding_box(sentence) == place

    told = tab.texts(sentence).join("")
    expect told.ends_with("became a clump of {tab.texts(css(".landmark text"))[at]}.")
    taken_in = number_in(told.cut_text(" met ").0.replace("#", ""))
    expect tab.texts(css("[role=treeitem][aria-selected=true]"))
        .map(it => number_in(it.replace("#", "")))
      == [taken_in]
  }
}

test "in a small window, a dot's story can be read where it's picked" {
  set_time_limit(180s)
  tab = open_world(won_game(1))
  for (width, height) in [(844, 390), (1080, 600), (1024, 768), (320, 568)] {
    tab.resize(width, height)
    wait(1s)
    scroll_sentence_to(tab, 0.0)
    pick_each_dot(tab, height)
    expect is_in_view(tab.bounding_box(sentence), height)
  }
}

test "in any window, however it's scrolled, picking a dot moves nothing" {
  set_time_limit(240s)
  tab = open_world(won_game(1))
  var rng = random.new(1)
  for narrowest in 320..1300 by 70 {
    (width, height) = (narrowest + rng.below(70), 320 + rng.below(500))
    tab.resize(width, height)
    wait(1s)
    scroll_sentence_to(tab, 150.0 * rng.float() - 50.0)
    pick_each_dot(tab, height)

    // The first pick also takes the place of the words that invite it.
    tab.click("Whole tree")
  }
}

test "Enter picks the dot that has the focus" {
  set_time_limit(120s)
  tab = open_world(won_game(1))
  tab.focus("The merger that made 982 at 1:24")
  tab.press("enter")
  told = tab.texts(sentence).join("")
  expect told.starts_with("At 1:24, ") and told.ends_with("and they became a clump of 982.")
}
