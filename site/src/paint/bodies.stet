// The grains and clumps.
import browser
import math { tau }
import ../rules/body { Body }
import ../rules/game { Game }
import ./camera { Camera }
import ./colors { Color }
import ./shapes { Pen }

// Smaller clumps are drawn as grains are, only larger.
const smallest_sphere = 6

// Grains are drawn in batches of one color, since changing the pen's color is slow.
const calm_shades = 6
const shade_count = calm_shades + 3

// How hard a body has been stirred. At 1, it would shatter on something that's lying still.
fn agitation(body: Body, game: Game) -> F64 {
  body.motion.ripple_speed() / game.dust.sticking_speed
}

fn shade_of(body: Body, game: Game) -> Int {
  stirred = agitation(body, game)
  if stirred > 1.0 { return calm_shades + 2 }
  if stirred > 0.4 { return calm_shades + 1 }
  if stirred > 0.22 { return calm_shades }
  ((body.lineage.birth_orbit - 0.68) / 0.08).to_int_clamped(0, calm_shades - 1)
}

fn color_of(shade: Int) -> Color {
  match shade - calm_shades {
    0 => colors.gentle.toward(colors.of_dust(1.1), 0.4)
    1 => colors.gentle
    2 => colors.rough
    else => colors.of_dust(0.72 + 0.08 * F64(shade))
  }
}

pub fn paint_dust(pen: Pen, camera: Camera, game: Game) {
  var batches = List.filled(shade_count, List<Int>())
  for index, body in game.dust.bodies { batches[shade_of(body, game)].push(index) }

  pen.global_composite_operation = :lighter
  for shade, batch in batches {
    pen.begin_path()
    for index in batch {
      trace_trail(pen, camera, game.dust.bodies[index], game.moon_orbit)
    }

    pen.stroke_style = color_of(shade).css(opacity: if shade < calm_shades { 0.2 } else { 0.34 })
    pen.line_width = max(camera.pixels(0.007), 1.0)
    pen.stroke()

    pen.begin_path()
    for index in batch { trace_grain(pen, camera, game.dust.bodies[index]) }
    pen.fill_style = color_of(shade).css(opacity: 0.9)
    pen.fill()
  }

  pen.global_composite_operation = :source_over
  for body in game.dust.bodies {
    if body.size() >= smallest_sphere { paint_clump(pen, camera, body, game) }
  }
}

// A trail is found by running a body's motion backward. Side by side, they show the ripples.
fn trace_trail(pen: Pen, camera: Camera, body: Body, moon_orbit: F64) {
  var motion = body.motion
  step = -0.045 / (1.0 + 4.0 * (moon_orbit - motion.orbit).abs() + motion.climb.abs())
  head = camera.point(motion.distance, motion.angle)
  pen.move_to(head.x, head.y)
  for _ in 0..3 {
    motion = motion.after(step * 1.5, moon_orbit, 0.0)
    point = camera.point(motion.distance, motion.angle)
    pen.line_to(point.x, point.y)
  }
}

fn trace_grain(pen: Pen, camera: Camera, body: Body) {
  if body.size() >= smallest_sphere { return }
  point = camera.point(body.motion.distance, body.motion.angle)
  radius = max(camera.pixels(body.radius), 0.9)
  pen.move_to(point.x + radius, point.y)
  pen.arc(point.x, point.y, radius, 0, tau)
}

fn paint_clump(pen: Pen, camera: Camera, body: Body, game: Game) {
  point = camera.point(body.motion.distance, body.motion.angle)
  radius = camera.pixels(body.radius)
  color = colors.of_dust(body.lineage.birth_orbit)
  shapes.glow(pen, point, radius * 3.0, color_of(shade_of(body, game)), 0.6)
  shapes.disc(pen, point, radius, color.css())
  shapes.shade(pen, point, radius, camera.center())
}
