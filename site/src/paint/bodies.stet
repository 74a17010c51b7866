// The grains and clumps.
import browser
import ../pace { Pace }
import ../rules/body { Body }
import ../rules/forecast { rough_share }
import ../rules/game { Game, outer_limit }
import ./camera { Camera }
import ./colors { Color }
import ./shapes { Pen }

// Smaller clumps are drawn as grains are, only larger.
const smallest_sphere = 6

// Grains are drawn in batches of one color, since changing the pen's color is slow.
const calm_shades = 6
const shade_count = calm_shades + 3

const haze_bands = 60

// How hard a body has been stirred. At 1, it would shatter on something that's lying still.
fn agitation(body: Body, game: Game) -> F64 {
  body.motion.ripple_speed() / game.dust.sticking_speed
}

fn shade_of(body: Body, game: Game) -> Int {
  stirred = agitation(body, game)
  if stirred > rough_share { return calm_shades + 2 }
  if stirred > 0.3 { return calm_shades + 1 }
  if stirred > 0.17 { return calm_shades }
  ((body.lineage.birth_orbit - 0.68) / 0.08).to_int_clamped(0, calm_shades - 1)
}

fn color_of(shade: Int) -> Color {
  match shade - calm_shades {
    0 => colors.gentle.toward(colors.of_dust(1.1), 0.4)
    1 => colors.gentle
    2 => colors.rough
    else => colors.of_dust(0.72 + 0.08 * F64(shade))
  }
}

pub fn paint_dust(pen: Pen, camera: Camera, game: Game, pace: Pace) {
  var batches = List.filled(shade_count, List<Int>())
  for index, body in game.dust.bodies { batches[shade_of(body, game)].push(index) }

  paint_haze(pen, camera, game.dust.bodies)
  pen.line_width = 1
  for shade, batch in batches {
    color = color_of(shade)
    pen.stroke_style = color.css(opacity: if shade < calm_shades { 0.4 } else { 0.6 })
    pen.fill_style = color.toward(colors.white, 0.25).css()
    for index in batch {
      paint_grain(pen, camera, game.dust.bodies[index], game, pace)
    }
  }

  for body in game.dust.bodies {
    if body.size() >= smallest_sphere { paint_clump(pen, camera, body, game, pace) }
  }
}

// The ring glows where its small bodies are thickest.
fn paint_haze(pen: Pen, camera: Camera, bodies: [Body]) {
  var grains = [0; haze_bands + 1]
  for body in bodies {
    band = (body.motion.orbit / outer_limit * F64(haze_bands)).round().to_int_clamped(0, haze_bands)
    grains[band] += min(body.size(), smallest_sphere)
  }

  (center, radius) = (camera.center(), camera.pixels(outer_limit))
  haze = pen.create_radial_gradient(center.x, center.y, 0, center.x, center.y, radius)
  for band in 1..haze_bands {
    place = F64(band) / F64(haze_bands)
    thickness = F64(grains[band - 1] + 2 * grains[band] + grains[band + 1]) / 2200.0
    haze.add_color_stop(
      place,
      colors.of_dust(place * outer_limit).css(opacity: min(thickness, 0.26)),
    )
  }

  pen.fill_style = haze
  shapes.trace_circle(pen, center, radius)
  pen.fill()
}

// A grain's trail is found by running its motion backward. Side by side, trails show the ripples.
fn paint_grain(pen: Pen, camera: Camera, body: Body, game: Game, pace: Pace) {
  moon_orbit = game.moon_orbit
  var motion = pace.shown(game, body.motion)
  step = -0.07 / (1.0 + 4.0 * (moon_orbit - motion.orbit).abs() + motion.climb.abs())
  head = camera.point(motion.distance, motion.angle)
  pen.begin_path()
  pen.move_to(head.x, head.y)
  for _ in 0..3 {
    motion = motion.after(step, moon_orbit, 0.0)
    point = camera.point(motion.distance, motion.angle)
    pen.line_to(point.x, point.y)
  }

  pen.stroke()
  shapes.trace_circle(pen, head, max(camera.pixels(body.radius), 0.9))
  pen.fill()
}

fn paint_clump(pen: Pen, camera: Camera, body: Body, game: Game, pace: Pace) {
  shown = pace.shown(game, body.motion)
  point = camera.point(shown.distance, shown.angle)
  radius = camera.pixels(body.radius)
  color = colors.of_dust(body.lineage.birth_orbit)
  shapes.glow(pen, point, radius * 3.0, color_of(shade_of(body, game)), 0.6)
  shapes.disc(pen, point, radius, color.css())
  shapes.shade(pen, point, radius, camera.center())
}
