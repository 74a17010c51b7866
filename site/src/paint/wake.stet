// The moon's wake, which shows how near is near enough.
import browser
import math { pi, tau }
import ../rules/forecast { Pass, lead, tail }
import ../rules/game { outer_limit }
import ./camera { Camera }
import ./colors
import ./shapes { Pen }

// The red band covers the orbits on which a pass is rough enough to break clumps.
pub fn paint_rough_band(pen: Pen, camera: Camera, moon_orbit: F64, rough_gap: F64) {
  center = camera.center()
  fade = pen.create_conic_gradient(pi / 2.0 - camera.turn, center.x, center.y)
  for (place, opacity) in [(0.36, 0.0), (0.45, 0.5), (0.5, 1.0), (0.55, 0.5), (0.64, 0.0)] {
    fade.add_color_stop(place, colors.rough.css(opacity: opacity))
  }

  pen.stroke_style = fade
  pen.global_alpha = 0.1
  trace_arc(pen, camera, moon_orbit, camera.pixels(2.0 * rough_gap))
  pen.global_alpha = 0.7
  for edge in [moon_orbit - rough_gap, moon_orbit + rough_gap] { trace_arc(pen, camera, edge, 1.0) }
  pen.global_alpha = 1
}

fn trace_arc(pen: Pen, camera: Camera, distance: F64, width: F64) {
  (center, top) = (camera.center(), -pi / 2.0 - camera.turn)
  pen.line_width = width
  pen.begin_path()
  pen.arc(center.x, center.y, camera.pixels(max(distance, 0.0)), top - 0.14 * tau, top + 0.14 * tau)
  pen.stroke()
}

// The gold lines are the paths of gentle passes, which show the ripples even where dust is thin.
pub fn paint_ripples(pen: Pen, camera: Camera, moon_orbit: F64, heat: F64, rough_gap: F64) {
  pen.stroke_style = colors.gentle.css()
  pen.line_width = 1
  for line in 0..8 {
    gap = rough_gap + 0.004 + 0.016 * F64(line)
    for orbit in [moon_orbit - gap, moon_orbit + gap] {
      if not heat < orbit < outer_limit - 0.1 { continue }
      paint_pass(pen, camera, forecast.pass(orbit, moon_orbit), 0.5 - 0.05 * F64(line))
    }
  }

  pen.global_alpha = 1
}

// A path is drawn in short pieces, so that it can fade away on both sides of the moon.
fn paint_pass(pen: Pen, camera: Camera, pass: Pass, opacity: F64) {
  forward = -pass.motions[0].angle.sign()
  for from in 0..pass.motions.size - 1 by 8 {
    piece = pass.motions[from..min(from + 9, pass.motions.size)]
    along = piece[0].angle * forward
    nearness = if along < 0.0 { 1.0 + along / lead } else { 1.0 - along / tail }
    pen.global_alpha = nearness.clamp(0.0, 1.0).pow(1.5) * opacity
    pen.begin_path()
    for motion in piece {
      point = camera.point(motion.distance, motion.angle)
      pen.line_to(point.x, point.y)
    }

    pen.stroke()
  }
}
