// A gold ring for a merger, red rays and a burning grain for a shattering, and a glow for a stray.
import browser
import math { tau }
import ../afterglow { Spark }
import ../rules/body { radius_of }
import ../rules/motion { Motion }
import ./camera { Camera, Point }
import ./colors { Color }
import ./shapes { Pen }

pub fn paint_sparks(pen: Pen, camera: Camera, sparks: [Spark]) {
  for spark in sparks {
    point = camera.point(spark.event.at.distance, spark.event.at.angle)
    spread = 1.0 - (1.0 - spark.age).powi(3)
    radius = camera.pixels(radius_of(spark.event.size) + 0.022 * spread)
    opacity = 1.0 - spark.age
    match spark.event.what {
      :merged(_) => shapes.circle(pen, point, radius, colors.gentle.css(opacity: 0.7 * opacity))
      :shattered(_) => {
        paint_rays(pen, point, radius, colors.rough, opacity)
        paint_ground_grain(pen, camera, point, spark.age)
      }
      :scattered => paint_rays(pen, point, radius, colors.moonlight, opacity)
      :lost => shapes.glow(pen, point, 2.0 * radius, colors.rough, opacity)
    }
  }
}

// Light spreads from a finished world, as `share` runs from 0 to 1.
pub fn paint_birth(pen: Pen, camera: Camera, world: Motion, share: F64) {
  point = camera.point(world.distance, world.angle)
  shapes.glow(pen, point, camera.pixels(0.15 + 0.6 * share), colors.gentle, 0.8 * share.sqrt())
  for delay in [0.0, 0.12, 0.24] {
    if share <= delay { continue }
    radius = camera.pixels(1.2 * (share - delay).sqrt())
    shapes.circle(pen, point, radius, colors.gentle.css(opacity: 1.0 - share))
  }
}

// The grain that a fast collision cost flares up, lifts out of the ring and burns down to nothing.
fn paint_ground_grain(pen: Pen, camera: Camera, from: Point, age: F64) {
  point = Point { x: from.x, y: from.y - camera.pixels(0.09 * age) }
  radius = max(camera.pixels(0.014), 2.5) * (1.0 - age).sqrt()
  shapes.disc(pen, point, radius, colors.ember.css())
}

fn paint_rays(pen: Pen, center: Point, radius: F64, color: Color, opacity: F64) {
  pen.stroke_style = color.css(opacity: opacity)
  pen.line_width = 1.3
  pen.begin_path()
  for ray in 0..7 {
    (x, y) = ((F64(ray) * tau / 7.0).cos() * radius, (F64(ray) * tau / 7.0).sin() * radius)
    pen.move_to(center.x + 0.7 * x, center.y + 0.7 * y)
    pen.line_to(center.x + 1.3 * x, center.y + 1.3 * y)
  }

  pen.stroke()
}
