// The far stars, the young star, and the limits beyond which dust is lost.
import browser
import math { tau }
import random
import ../rules/game { outer_limit }
import ./camera { Camera }
import ./colors { Color }
import ./shapes { Pen }

const starlight = Color { red: 255.0, green: 196.0, blue: 120.0 }
const fire = Color { red: 255.0, green: 112.0, blue: 56.0 }

// `reach` is a share of the way from the middle of the canvas to its corner.
data FarStar { reach: F64, angle: F64, brightness: F64 }

const far_stars = scatter_stars()

fn scatter_stars() -> List<FarStar> {
  var rng = random.new(7)
  List.filled_by(260, _ => {
    FarStar { reach: rng.float().sqrt(), angle: tau * rng.float(), brightness: rng.float().powi(3) }
  })
}

pub fn paint_far_stars(pen: Pen, camera: Camera) {
  corner = camera.width.hypot(camera.height) / 2.0 / camera.pixels(1.0)
  pen.fill_style = colors.moonlight.css()
  for star in far_stars {
    distance = star.reach * corner
    point = camera.point(distance, star.angle)

    // Stars that showed through the ring would be taken for grains.
    pen.global_alpha = (0.18 + 0.6 * star.brightness) * (distance - 1.3).clamp(0.0, 0.4) / 0.4
    size = 1.0 + star.brightness
    pen.fill_rect(point.x, point.y, size, size)
  }

  pen.global_alpha = 1
}

pub fn paint_star(pen: Pen, camera: Camera, heat: F64, seconds: F64) {
  center = camera.center()
  flicker = 1.0 + 0.03 * (seconds * 1.7).sin() + 0.02 * (seconds * 4.3).sin()
  shapes.glow(pen, center, camera.pixels(1.6), fire.toward(colors.of_dust(0.7), 0.6), 0.3)
  shapes.disc(pen, center, camera.pixels(heat), fire.css(opacity: 0.07))
  shapes.glow(pen, center, camera.pixels(heat * 1.25), fire, 0.7)
  shapes.glow(pen, center, camera.pixels(0.36) * flicker, starlight, 1.0)
  shapes.glow(pen, center, camera.pixels(0.2), colors.white, 1.0)
  shapes.disc(pen, center, camera.pixels(0.075), "#fff8e6")
}

pub fn paint_limits(pen: Pen, camera: Camera, heat: F64) {
  center = camera.center()
  shapes.circle(pen, center, camera.pixels(heat), fire.css(opacity: 0.55), dashes: [2.0, 5.0])
  edge = colors.moonlight.css(opacity: 0.22)
  shapes.circle(pen, center, camera.pixels(outer_limit), edge, dashes: [2.0, 5.0])
}
