// What the page tests share.
import test_tabs { BoundingBox, BrowserTab, TestColor, becomes_true, css, open_tab, role, wait }
import ./rules/game { Game }
import ./rules/kept { kept_of, parked }
import ./rules/levels { levels }
import ./rules/recording { Recording }
import ./sealed
import ./unfinished { Unfinished }
import ./words
import ./worlds

pub const canvas = role(:img, "The ring")

// Random numbers are the same in every test, so this is the layout of each one's first game.
pub const first_layout = 639468

// Every frame has to be painted, so the tests get by with few.
pub fn open_page(frame_rate: Int = 10, size: (Int, Int)? = none) -> BrowserTab {
  tab = open_tab("/")
  tab.set_frame_rate(frame_rate)
  if size is some((width, height)) { tab.resize(width, height) }
  tab
}

// This window has room for the list of worlds.
pub fn open_menu(frame_rate: Int = 4) -> BrowserTab {
  open_page(frame_rate: frame_rate, size: (1100, 600))
}

pub fn start_game(ring: Str = "First Light", size: (Int, Int)? = none) -> BrowserTab {
  tab = open_page(size: size)
  tab.click("Play {ring}")
  tab
}

// Parks the moon on First Light before the first step.
pub fn start_parked(orbit: Str) -> BrowserTab {
  tab = start_game(size: (900, 600))
  tab.type("Moon's orbit", orbit)
  tab
}

// The pixel that's this far to the right of the star and this far above it.
pub fn pixel_at(tab: BrowserTab, right: F64, up: F64) -> (F64, F64) {
  box = tab.bounding_box(canvas)
  unit = min(box.width, box.height) / 3.2
  (box.width / 2.0 + right * unit, box.height / 2.0 - up * unit)
}

pub fn point_at(tab: BrowserTab, right: F64, up: F64) {
  (x, y) = pixel_at(tab, right, up)
  tab.point_at(canvas, x, y)
}

pub fn point_at_middle(tab: BrowserTab, box: BoundingBox) {
  page_top = tab.bounding_box(css("main")).y
  tab.point_at(css("main"), box.x + box.width / 2.0, box.y + box.height / 2.0 - page_top)
}

// Clicks whatever is under the pointer, if anything is.
pub fn press_pointer(tab: BrowserTab) {
  tab.pointer_down()
  tab.pointer_up()
}

// The page takes no presses for a moment after a button has changed the screen.
pub fn settle() { wait(400ms) }

pub fn press_orbit(tab: BrowserTab, orbit: F64) {
  settle()
  point_at(tab, orbit, 0.0)
  press_pointer(tab)
}

pub fn is_in_view(box: BoundingBox, window_height: Int) -> Bool {
  box.y >= 0.0 and box.height > 0.0 and box.y + box.height <= F64(window_height)
}

pub fn color_at(tab: BrowserTab, right: F64, up: F64) -> TestColor {
  (x, y) = pixel_at(tab, right, up)
  tab.color_at(canvas, x, y)
}

pub fn shows_moon(tab: BrowserTab, right: F64, up: F64) -> Bool {
  color = color_at(tab, right, up)
  color.a == 255 and color.r > 180 and color.b > 215
}

pub fn number_in(text: Str) -> Int {
  digits = text.words().list().filter_map(word => word.replace(",", "").to_int())
  digits.first() else panic("there's no number in {text}")
}

pub fn numbers(tab: BrowserTab, selector: Str) -> List<Int> {
  tab.texts(css(selector)).map(text => number_in(text))
}

pub fn clock(tab: BrowserTab) -> Text { tab.texts(role(:timer)).join("") }

pub fn aim(tab: BrowserTab) -> F64 {
  tab.value("Moon's orbit").to_float() else panic("a slider's value is a number")
}

// Everything on the panel but its buttons, down to where each collision's dot is.
pub fn panel(tab: BrowserTab) -> List<Text> {
  dots = List.filled_by(tab.count(css(".collisions circle")), at => {
    dot = css(".collisions circle:nth-of-type({at + 1})")
    ["cx", "cy"].filter_map(name => tab.attribute(dot, name)).join(" ")
  })

  tab.texts(css(".panel > :not(.controls)")) + [tab.value("Moon's orbit")] + dots
}

// What the panel says of the clock, the largest body, the grains and the collisions.
pub fn figures(tab: BrowserTab) -> (List<Text>, List<Int>) {
  (
    tab.texts(role(:timer)),
    numbers(tab, ".headline strong, .ledger dd, span.stuck, span.shattered"),
  )
}

// What it should say of this game.
pub fn figures_of(game: Game) -> (List<Text>, List<Int>) {
  census = game.dust.census()
  largest = game.dust.largest()?.lineage.size else 0
  (stuck, fast) = (game.dust.history.mergers.size, game.fast_collisions)
  ([words.clock(game.seconds)], [largest, census.loose, census.clumped, census.lost, stuck, fast])
}

// What the menu offers to continue, if anything.
pub fn offered(tab: BrowserTab) -> List<Text> { tab.texts(css(".continue span")) }

// The next game then starts with no question.
pub fn drop_unfinished(tab: BrowserTab) { tab.store(:unsent, "unfinished", none) }

// Presses a button that opens a kept game, and waits until it has opened or been refused.
pub fn open_by(tab: BrowserTab, button: Str) {
  settle()
  tab.click(button)
  expect becomes_true(10s, () => tab.count(css(".opening")) == 0)
  settle()
}

// Presses a button of the question that has just been asked.
pub fn answer(tab: BrowserTab, button: Str) {
  settle()
  tab.click(button)
}

// What the page would have saved of this game.
pub fn unfinished_text(recording: Recording) -> Text {
  sealed.write(Unfinished {
    id: "staged",
    seconds: recording.game.seconds,
    aim: recording.aims.last() else recording.game.moon_orbit,
    has_steered: true,
    game: kept_of(recording),
  })
}

pub fn store_unfinished(tab: BrowserTab, recording: Recording) {
  tab.store(:unsent, "unfinished", unfinished_text(recording))
}

// Opens a game in which the moon was parked, paused at the first step that reached `seconds`.
pub fn continue_parked(ring: Int, orbit: F64, seconds: F64) -> BrowserTab {
  tab = open_page(size: (900, 600))
  store_unfinished(tab, parked(levels[ring], 1, orbit, seconds))
  open_by(tab, "Continue")
  tab
}

// First Light as it stands at this time, with the moon parked at 1.3.
pub fn first_light_at(layout: Int, seconds: F64) -> Recording {
  parked(levels[0], layout, 1.3, seconds)
}

// That game, played to its end.
pub fn won_game(layout: Int) -> Recording {
  recording = first_light_at(layout, 300.0)
  expect recording.game.status() == :grown
  recording
}

// Leaves that game to be continued, half a second from its end.
pub fn store_nearly_won(tab: BrowserTab, layout: Int) {
  store_unfinished(tab, first_light_at(layout, won_game(layout).game.seconds - 0.5))
}

// Returns in the frame of the world's birth.
pub fn win_game(tab: BrowserTab, layout: Int) {
  store_nearly_won(tab, layout)
  open_by(tab, "Continue")
  tab.press("p")
  expect becomes_true(2s, () => tab.has_text(css(".coach"), "A world is born!"))
}

pub fn show_worlds(tab: BrowserTab) {
  settle()
  tab.click("Worlds")
  expect becomes_true(10s, () => tab.count(css(".named, .gallery > .empty")) > 0)
  settle()
}

// The key of a world that was born this many days after noon on February 1, 2027.
pub fn key_of(day: Int) -> Text { "world/{1_801_483_200_000 + day * 86_400_000}-staged" }

pub fn store_world(tab: BrowserTab, day: Int, recording: Recording) {
  tab.store_file(key_of(day), worlds.text_of(recording).bytes)
}

// Keeps this game's world, and returns at its result.
pub fn open_world(recording: Recording) -> BrowserTab {
  tab = open_menu()
  store_world(tab, 0, recording)
  show_worlds(tab)
  open_by(tab, css(".named"))
  wait(1s)
  tab
}

pub fn delete_row(tab: BrowserTab, row: Int, reply: Str) {
  settle()
  tab.press_in(css("tbody tr:nth-child({row}) .delete"), "enter")
  answer(tab, reply)
  wait(1s)
}

pub fn finish_on_fast(tab: BrowserTab) {
  tab.press("f")
  expect becomes_true(60s, () => tab.count(css(".result")) == 1)
  wait(1s)
}

// Parks the moon in First Light's dust before the first step, and returns at the result.
pub fn lose_game() -> BrowserTab {
  tab = start_parked("1.0")
  finish_on_fast(tab)
  tab
}

// Plays the first ring to its end, by edging inward whenever the page doesn't warn against it.
// Returns the last size that the panel gave for the largest body.
pub fn play_gently(tab: BrowserTab) -> Int {
  settle()
  tab.click("Fast")
  var orbit = 1.4, largest = 0
  while tab.count(css(".result")) == 0 {
    if tab.count(css(".coach.rough")) == 0 { orbit -= 0.005 }
    if tab.is_enabled("Moon's orbit") { tab.type("Moon's orbit", orbit.to_fixed(3)) }
    largest = numbers(tab, ".headline strong")[0]
    wait(300ms)
  }

  largest
}
