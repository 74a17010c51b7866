// The colors that the canvas and the family tree share.
import colors

pub data Color { red: F64, green: F64, blue: F64 }

pub const white = Color { red: 255.0, green: 255.0, blue: 255.0 }
pub const night = Color { red: 8.0, green: 9.0, blue: 22.0 }
pub const gentle = Color { red: 255.0, green: 214.0, blue: 120.0 }
pub const rough = Color { red: 255.0, green: 84.0, blue: 96.0 }
pub const ember = Color { red: 255.0, green: 128.0, blue: 0.0 }
pub const pointer = Color { red: 110.0, green: 255.0, blue: 150.0 }
pub const moonlight = Color { red: 214.0, green: 226.0, blue: 255.0 }

const inner_dust = Color { red: 214.0, green: 140.0, blue: 232.0 }
const middle_dust = Color { red: 128.0, green: 156.0, blue: 255.0 }
const outer_dust = Color { red: 96.0, green: 226.0, blue: 222.0 }

pub fn Color.toward(self, other: Color, share: F64) -> Color {
  part = share.clamp(0.0, 1.0)
  Color {
    red: @red + (other.red - @red) * part,
    green: @green + (other.green - @green) * part,
    blue: @blue + (other.blue - @blue) * part,
  }
}

pub fn Color.css(self, opacity: F64 = 1.0) -> Text {
  "rgb({@red.round()} {@green.round()} {@blue.round()} / {opacity.clamp(0.0, 1.0).round_to(3)})"
}

// Markup takes a color only as this type, and not as the text that a canvas takes.
pub fn Color.for_markup(self) -> colors.Color {
  colors.rgb(byte_of(@red), byte_of(@green), byte_of(@blue))
}

fn byte_of(channel: F64) -> u8 { u8(channel.round().to_int_clamped(0, 255)) }

expect "{Color { red: 0.4, green: 127.5, blue: 255.0 }.for_markup()}" == "#0080ff"

// Dust takes its color from the orbit that it began on, so a world shows what it was made of.
pub fn of_dust(birth_orbit: F64) -> Color {
  if birth_orbit < 0.93 {
    inner_dust.toward(middle_dust, (birth_orbit - 0.72) / 0.21)
  } else {
    middle_dust.toward(outer_dust, (birth_orbit - 0.93) / 0.21)
  }
}
