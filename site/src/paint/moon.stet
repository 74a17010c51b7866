// The moon, its orbit, and the orbit that it's heading for.
import browser
import ../rules/game { moon_radius }
import ./camera { Camera, Point }
import ./colors
import ./shapes { Pen }

pub fn paint_moon(pen: Pen, camera: Camera, moon_orbit: F64, aim: F64) {
  center = camera.center()
  shapes.circle(pen, center, camera.pixels(moon_orbit), colors.moonlight.css(opacity: 0.28))
  if (aim - moon_orbit).abs() > 0.01 {
    ghost = colors.moonlight.css(opacity: 0.6)
    shapes.circle(pen, camera.point(aim, 0.0), camera.pixels(moon_radius), ghost, dashes: [
      3.0, 3.0,
    ])
  }

  point = camera.point(moon_orbit, 0.0)
  radius = camera.pixels(moon_radius)
  shapes.glow(pen, point, radius * 4.5, colors.moonlight, 0.55)
  shapes.disc(pen, point, radius, "#f4f6ff")
  for (x, y, size) in [(-0.3, 0.25, 0.26), (0.35, -0.1, 0.2), (0.1, 0.55, 0.14)] {
    crater = Point { x: point.x + x * radius, y: point.y + y * radius }
    shapes.disc(pen, crater, size * radius, "#b9c0dc")
  }
}
