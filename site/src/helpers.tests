// What the page tests share.
import test_tabs { BrowserTab, TestColor, becomes_true, css, open_tab, role, wait }
import ./rules/game { Game }
import ./rules/kept { keep, parked }
import ./rules/levels { levels }
import ./rules/recording { Recording }
import ./sealed
import ./unfinished { Unfinished }
import ./words

pub const canvas = role(:img, "The ring")

// Random numbers are the same in every test, so this is the layout of each one's first game.
pub const first_layout = 639468

// Every frame has to be painted, so the tests get by with ten a second.
pub fn start_game(ring: Str = "First Light") -> BrowserTab {
  tab = open_tab("/")
  tab.set_frame_rate(10)
  tab.click("Play {ring}")
  tab
}

pub fn open_menu() -> BrowserTab {
  tab = open_tab("/")
  tab.set_frame_rate(4)
  tab.resize(1100, 600)
  tab
}

// The pixel that's this far to the right of the star and this far above it.
pub fn pixel_at(tab: BrowserTab, right: F64, up: F64) -> (F64, F64) {
  box = tab.bounding_box(canvas)
  unit = min(box.width, box.height) / 3.2
  (box.width / 2.0 + right * unit, box.height / 2.0 - up * unit)
}

pub fn point_at(tab: BrowserTab, right: F64, up: F64) {
  (x, y) = pixel_at(tab, right, up)
  tab.point_at(canvas, x, y)
}

// The page takes no presses for a moment after a button has changed the screen.
pub fn settle() { wait(400ms) }

pub fn press_orbit(tab: BrowserTab, orbit: F64) {
  settle()
  point_at(tab, orbit, 0.0)
  tab.pointer_down()
  tab.pointer_up()
}

pub fn color_at(tab: BrowserTab, right: F64, up: F64) -> TestColor {
  (x, y) = pixel_at(tab, right, up)
  tab.color_at(canvas, x, y)
}

pub fn shows_moon(tab: BrowserTab, right: F64, up: F64) -> Bool {
  color = color_at(tab, right, up)
  color.a == 255 and color.r > 180 and color.b > 215
}

pub fn number_in(text: Str) -> Int {
  digits = text.words().list().filter_map(word => word.replace(",", "").to_int())
  digits.first() else panic("there's no number in {text}")
}

pub fn numbers(tab: BrowserTab, selector: Str) -> List<Int> {
  tab.texts(css(selector)).map(text => number_in(text))
}

// What the panel says of the clock, the largest body, the grains and the collisions.
pub fn figures(tab: BrowserTab) -> (List<Text>, List<Int>) {
  (
    tab.texts(role(:timer)),
    numbers(tab, ".headline strong, .ledger dd, span.stuck, span.shattered"),
  )
}

// What it should say of this game.
pub fn figures_of(game: Game) -> (List<Text>, List<Int>) {
  census = game.dust.census()
  largest = game.dust.largest()?.lineage.size else 0
  (stuck, fast) = (game.dust.history.mergers.size, game.fast_collisions)
  ([words.clock(game.seconds)], [largest, census.loose, census.clumped, census.lost, stuck, fast])
}

// What the menu offers to continue, if anything.
pub fn offered(tab: BrowserTab) -> List<Text> { tab.texts(css(".continue span")) }

// The next game then starts with no question.
pub fn drop_unfinished(tab: BrowserTab) { tab.store(:unsent, "unfinished", none) }

// Presses a button that opens a kept game, and waits until it has opened or been refused.
pub fn open_by(tab: BrowserTab, button: Str) {
  settle()
  tab.click(button)
  expect becomes_true(10s, () => tab.count(css(".opening")) == 0)
  settle()
}

// Presses a button of the question that has just been asked.
pub fn answer(tab: BrowserTab, button: Str) {
  settle()
  tab.click(button)
}

// What the page would have saved of this game.
pub fn saved_game(recording: Recording) -> Text {
  (seconds, aim) = (recording.game.seconds, recording.aims.last() else recording.game.moon_orbit)
  sealed.write(Unfinished { id: "staged", seconds, aim, has_steered: true, game: keep(recording) })
}

// First Light, with the moon parked at 1.3 until it's won or `seconds` have passed.
pub fn won_game(layout: Int, seconds: F64 = 300.0) -> Recording {
  parked(levels[0], layout, 1.3, seconds)
}

// Continues such a game from just before its end, and returns in the frame of the world's birth.
pub fn win_game(tab: BrowserTab, layout: Int) {
  tab.store(
    :unsent,
    "unfinished",
    saved_game(won_game(layout, seconds: won_game(layout).game.seconds - 0.5)),
  )
  open_by(tab, "Continue")
  tab.press("p")
  expect becomes_true(2s, () => tab.has_text(css(".coach"), "A world is born!"))
}

pub fn show_worlds(tab: BrowserTab) {
  settle()
  tab.click("Worlds")
  expect becomes_true(10s, () => tab.count(css(".named, .gallery > .empty")) > 0)
  settle()
}

// The key of a world that was born this many days after noon on February 1, 2027.
pub fn key_of(day: Int) -> Text { "world/{1_801_483_200_000 + day * 86_400_000}-staged" }

pub fn delete_row(tab: BrowserTab, row: Int, reply: Str) {
  settle()
  tab.press_in(css("tbody tr:nth-child({row}) .delete"), "enter")
  answer(tab, reply)
  wait(1s)
}

pub fn finish_on_fast(tab: BrowserTab) {
  tab.press("f")
  expect becomes_true(60s, () => tab.count(css(".result")) == 1)
  wait(1s)
}

// Parks the moon in First Light's dust before the first step, and returns at the result.
pub fn lose_game() -> BrowserTab {
  tab = start_game()
  tab.type("Moon's orbit", "1.0")
  tab.resize(900, 600)
  finish_on_fast(tab)
  tab
}

// Plays the first ring to its end, by edging inward whenever the page doesn't warn against it.
// Returns the last size that the panel gave for the largest body.
pub fn play_gently(tab: BrowserTab) -> Int {
  settle()
  tab.click("Fast")
  var orbit = 1.4, largest = 0
  while tab.count(css(".result")) == 0 {
    if tab.count(css(".coach.rough")) == 0 { orbit -= 0.005 }
    if tab.is_enabled("Moon's orbit") { tab.type("Moon's orbit", orbit.to_fixed(3)) }
    largest = numbers(tab, ".headline strong")[0]
    wait(300ms)
  }

  largest
}
