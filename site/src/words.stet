// How numbers are put into words.

// A time as minutes and whole seconds, such as 1:05.
pub fn clock(seconds: F64) -> Text {
  whole = seconds.floor().to_int_clamped(0)
  "{whole / 60}:{(whole % 60).zero_pad(2)}"
}

expect clock(0.0) == "0:00" and clock(59.9) == "0:59" and clock(605.0) == "10:05"

pub fn how_often(times: Int) -> Text {
  if times == 1 { "once" } else { "{times.with_commas()} times" }
}

expect how_often(1) == "once" and how_often(2) == "2 times" and how_often(1000) == "1,000 times"

const name_starts = [
  "Al", "Bre", "Cal", "Do", "El", "Fen", "Is", "Ka", "Lu", "Mer", "Or", "Sel", "Tha", "Ves",
]

const name_ends = [
  "dara", "lion", "mora", "neth", "phia", "ris", "sana", "tine", "vane", "wen", "xis",
]

pub fn world_name(seed: Int) -> Text {
  "{name_starts[seed.floor_mod(name_starts.size)]}{name_ends[seed.floor_mod(name_ends.size)]}"
}
